// One alien's stay: arriving, being parked, and leaving again.
import shading { Vec2, vec2 }
import ../rules/landing { Landing }
import ./autopilot { Autopilot, Temper }
import ./bays { Bay }
import ./erosion { Engine }
import ./lot { Lot, tick }
import ./pelting { Pelting }
import ./ship { Command, Ship }

// Ships come and go at this height, which is above the picture.
pub const sky_top: F32 = 30

// An arriving ship's center can't climb past this. It's just above where a ship waits, and 3 m
// below the top of the widest window.
const ceiling: F32 = 25

// An arrival is over once its landing has counted for this long, so that its dust can come down.
const settling_seconds: F32 = 2.5

// The autopilot takes back a ship that the player has left alone for this long.
const idle_seconds: F32 = 8

// A visitor that the autopilot can't land in this time gives up and leaves.
const patience_seconds: F32 = 50

const towing_delay: F32 = 2

// A ship that's leaving is kept for long enough to climb out of even a tall window's picture.
const shortest_departure: F32 = 11

// One that's still here after this many seconds is towed, whatever has held it up.
const longest_departure: F32 = 20

// A ship whose feet are more than this far up has a landing still to make.
const aloft_clearance: F32 = 1

// The neighbors forgive a blow that's no faster than this.
const forgiven_blow: F32 = 1

// What the player is doing: nothing, holding keys, or leading the ship's feet to a place.
pub type Input = idle | keys(Command) | toward(Vec2)

pub type Phase = arriving | parked | leaving | towed

// - `number` is unique, and also picks the visitor's name and looks.
// - `waited`, `settled` and `stranded` are the seconds that it has spent in this phase, landed and
//   wrecked.
// - `player_idle` is the seconds since the player's last input, or none if the autopilot is flying.
// - `was_flown_aloft` is whether the ship has been aloft since the player took it over.
// - `neighbor_hits` counts the grains that its arrival threw at parked ships.
// - `has_bumped` is whether its arrival has struck a parked ship hard enough to cost a star.
pub data Visitor {
  number: Int,
  ship: Ship,
  bay: Bay,
  pilot: Autopilot,
  phase: Phase = :arriving,
  landing: Landing = Landing(),
  waited: F32 = 0,
  settled: F32 = 0,
  stranded: F32 = 0,
  player_idle: F32? = none,
  was_flown_aloft: Bool = false,
  pelting: Pelting = Pelting(),
  neighbor_hits: Int = 0,
  has_bumped: Bool = false,
}

pub fn Visitor.begin(edit self, phase: Phase) { (@phase, @waited) = (phase, 0) }

pub fn Visitor.is_flown_by_player(self) -> Bool { @player_idle is not none }

// Whether the way that it comes down is the player's doing.
pub fn Visitor.is_players_landing(self) -> Bool { @is_flown_by_player() and @was_flown_aloft }

pub fn Visitor.take_blow(edit self, speed: F32) {
  @ship.bear_impact(speed)
  if speed > forgiven_blow { @has_bumped = true }
}

pub fn Visitor.engine(self) -> Engine {
  Engine { number: @number, nozzle: @ship.nozzle(), outflow: @ship.outflow() }
}

pub fn Visitor.is_gone(self) -> Bool {
  @ship.at.y > sky_top + 8
    and (@phase == :towed or (@phase == :leaving and @waited > shortest_departure))
}

// If its landing counts, its feet are on the surface of this lot.
pub spec fn Visitor.is_fairly_judged(self, lot: Lot) -> Bool {
  if @landing.counts() {
    landing.is_standing(@ship.stance(lot), lot.soil, lot.boulders) and @ship.is_on_its_feet(lot)
  } else {
    true
  }
}

spec fn Visitor.is_steady(self, lot: Lot) -> Bool {
  landing.is_standing(@ship.stance(lot), lot.soil, lot.boulders) and @ship.is_at_rest()
}

pub fn Visitor.step(edit self, input: Input, lot: Lot) {
  claim @is_fairly_judged(lot)

  // Only a landing that counts gets a ship parked, and so reviewed for stars.
  claim if @phase == :parked and old @phase != :parked { @landing.counts() }

  // A landing comes to count after 45 steps in a row that each end with the ship standing at rest.
  claim if not old @landing.counts() {
    @landing.steady_steps == if @is_steady(lot) { old @landing.steady_steps + 1 } else { 0 }
  }

  // Only input gives the player a ship, and its landing is theirs only once they've had it with
  // both feet more than 1 m up.
  claim if @is_flown_by_player() and not old @is_flown_by_player() { input is not :idle }
  spec is_aloft = (old @ship).has_feet_above(1, lot)
  claim if old @phase == :arriving {
    @is_players_landing() == (@is_flown_by_player() and (is_aloft or old @is_players_landing()))
  }

  // Any input takes an arriving ship over, and none gives up that has landed or is a wreck.
  claim if old @phase == :arriving and input is not :idle {
    @is_flown_by_player() and @phase != :leaving
  }

  claim if old @phase == :arriving and @phase == :leaving {
    not @landing.counts() and not @ship.is_broken()
  }

  claim @number == old @number and @has_bumped == old @has_bumped

  @waited += tick
  match @phase {
    :arriving => @arrive(input, lot)
    :parked => @ship.step(Command {}, lot)
    :leaving => @leave(lot)
    :towed => @ship.hoist(@waited)
  }

  // The landing is judged after the ship has moved, and before anything is made of it.
  @landing.watch(@ship.stance(lot), lot.soil, lot.boulders)
  if @phase == :arriving { @end_arrival_if_due() }
  @stranded = if @phase != :towed and @is_wrecked() { @stranded + tick } else { 0 }
  if @stranded > towing_delay { @begin(:towed) }
}

// A ship that's knocked over in the air may still right itself, so it has to be lying still.
fn Visitor.is_wrecked(self) -> Bool {
  @ship.is_broken() or (@ship.is_overturned() and @ship.velocity.length() < 0.5)
}

fn Visitor.arrive(edit self, input: Input, lot: Lot) {
  has_been_aloft = @is_players_landing() or @ship.clearance(lot) > aloft_clearance
  @notice_player(input)
  @was_flown_aloft = has_been_aloft and @is_flown_by_player()
  command = match input {
    :keys(held) => held
    :toward(goal) => autopilot.fly_to(@ship, goal + vec2(0, @ship.model.stature()))
    :idle if @is_flown_by_player() => Command {}
    :idle => @pilot.land(@ship, bays.middle_of(@bay), @landing.counts(), lot)
  }

  @ship.step(command, lot, ceiling: ceiling)
  @settled = if @landing.counts() and command.thrust == 0 { @settled + tick } else { 0 }
}

fn Visitor.end_arrival_if_due(edit self) {
  if @landing.counts() and @settled > settling_seconds {
    @begin(:parked)
  } else if @waited > patience_seconds and not (@landing.counts() or @is_wrecked()) {
    @begin(:leaving)
  }
}

fn Visitor.notice_player(edit self, input: Input) {
  if input is not :idle {
    (@player_idle, @waited) = (F32(0), 0)
    @pilot.start_over()
  } else if @player_idle is some(seconds) {
    @player_idle = if seconds < idle_seconds or @landing.counts() { seconds + tick } else { none }
  }
}

// It climbs straight up, faster and faster.
fn Visitor.leave(edit self, lot: Lot) {
  @ship.step(autopilot.match_velocity(@ship, vec2(0, min(1.2 + @waited * 1.5, 7))), lot)
  if @waited > longest_departure { @begin(:towed) }
}
