// Flies a ship whenever the player isn't. It has only the controls that the player has.
import shading { Vec2, sign, vec2 }
import ./lot { Lot, gravity, tick }
import ./ship { Command, Ship }
import ./terrain { ground_level }

// A ship at this height passes over the tallest of the parked ones.
const cruising_height: F32 = ground_level + 7

// From this height, no exhaust stirs the dust.
const waiting_height: F32 = ground_level + 18
const hovering_clearance: F32 = 1.3

// A pilot hovers for `dither` seconds, and cuts the engine at `cut_clearance` meters.
pub table Temper | dither: F32 | cut_clearance: F32 {
  careful        | 1.2         | 0.1
  nervous        | 5.5         | 0.05
  hasty          | 0           | 1.3
  reckless       | 0           | 5.5
}

// A pilot whose ship won't stand climbs away, and tries again.
type Stage = waiting | giving_way | approaching | hovering | sinking | dropping | climbing

// `offset` is how far from the middle of its bay the pilot means to land, and `failed`
// has the offsets where the ship wouldn't stand.
pub type Autopilot {
  temper: Temper,
  stage: Stage = :approaching,
  waited: F32 = 0,
  offset: F32 = 0,
  failed: List<F32> = [],
}

pub fn Autopilot.new(temper: Temper) -> Autopilot { Autopilot { temper } }

// Has the pilot hold the ship overhead for a while, in case the player wants to fly it.
pub fn Autopilot.wait_for_player(edit self) { @begin(:waiting) }

// Has the pilot come straight down at first, while a ship that's in its way climbs past.
pub fn Autopilot.give_way(edit self) { @begin(:giving_way) }

pub fn Autopilot.is_waiting(self) -> Bool { @stage == :waiting }

// The command that lands the ship near x. `has_landed` is whether its landing counts just now.
pub fn Autopilot.land(edit self, ship: Ship, x: F32, has_landed: Bool, lot: Lot) -> Command {
  if @stage is :approaching | :hovering { @seek_level_ground(ship, x, lot) }
  spot = x + @offset
  clearance = ship.clearance(lot)
  @waited += tick
  match @stage {
    :waiting => {
      if @waited > 10 { @begin(:approaching) }
      fly_to(ship, vec2(ship.at.x, waiting_height))
    }
    :giving_way => {
      if @waited > 4.5 { @begin(:approaching) }
      fly_to(ship, vec2(ship.at.x, cruising_height + 2))
    }
    :approaching => {
      is_above = (spot - ship.at.x).abs() < 1.2
      if is_above and @temper.dither == 0 { @begin(:sinking) }
      if is_above and clearance < hovering_clearance + 0.5 { @begin(:hovering) }
      if is_above { hover(ship, spot, clearance) } else { cross_to(ship, spot) }
    }
    :hovering => {
      if @waited >= @temper.dither { @begin(:sinking) }
      hover(ship, spot, clearance)
    }
    :sinking => {
      if clearance < @temper.cut_clearance or @waited > 15 { @begin(:dropping) }
      match_velocity(ship, vec2(spot - ship.at.x, -min(0.75 + clearance * 0.45, 3.2)))
    }
    :dropping => {
      if has_landed { @waited = 0 }
      if @waited > 6 {
        @failed.push(@offset)
        @begin(:climbing)
      }

      Command {}
    }
    :climbing => {
      if @waited > 2 { @begin(:approaching) }
      match_velocity(ship, vec2(0, 2))
    }
  }
}

// Earlier landings leave the ground uneven, so the pilot edges toward the best spot near x.
fn Autopilot.seek_level_ground(edit self, ship: Ship, x: F32, lot: Lot) {
  offsets = List.filled_by(9, k => F32(k - 4) * 0.45)
  best = offsets.min_by(offset => {
    failures = @failed.count(other => (other - offset).abs() < 1)
    ship.model.unevenness_at(x + offset, lot).abs() + offset.abs() * 0.3 + F32(failures) * 2
  })

  @offset += ((best else 0) - @offset) * (1.5 * tick)
}

fn Autopilot.begin(edit self, stage: Stage) { (@stage, @waited) = (stage, 0) }

// Starts the approach afresh, as it has to after the player has moved the ship.
pub fn Autopilot.start_over(edit self) { @begin(:approaching) }

fn hover(ship: Ship, x: F32, clearance: F32) -> Command {
  fly_to(ship, vec2(x, ship.at.y - clearance + hovering_clearance))
}

// A ship that's down among the others climbs before it moves across.
fn cross_to(ship: Ship, x: F32) -> Command {
  is_high = ship.at.y > cruising_height - 1.5
  fly_to(ship, vec2(if is_high { x } else { ship.at.x }, cruising_height))
}

pub fn fly_to(ship: Ship, goal: Vec2) -> Command {
  way = goal - ship.at
  match_velocity(ship, vec2(way.x.clamp(-5.5, 5.5), (way.y * 0.9).clamp(-3.8, 3.8)))
}

pub fn match_velocity(ship: Ship, wanted: Vec2) -> Command {
  lacking = wanted - ship.velocity
  Command {
    thrust: ((gravity + lacking.y * 3) / ship.model.power).clamp(0, 1),
    steer: (lacking.x * 0.8 + wanted.x * 0.1).clamp(-1, 1),
  }
}
