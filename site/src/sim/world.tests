import shading { vec2 }
import ./autopilot { Autopilot }
import ./bays
import ./job { Turn }
import ./lot { expect_no_cliffs, hollowed, sloping, steps_in, with_boulder }
import ./ship { Command, Model, Ship, standing }
import ./visitor { Phase }

// The first lot's ships, by number. Until one has gone, that's also its index in `visitors`. The
// camper and the runabout are parked to the left and the right of the bay that Zib arrives in.
const earliest = 0
pub const camper = 2
const hauler = 3
const runabout = 4
pub const zib = 5

fn run(edit world: World, input: Input, seconds: F32) {
  for _ in 0..steps_in(seconds) { world.step(input) }
}

// Steps until the arriving ship has been reviewed.
pub fn finish_arrival(edit world: World, input: Input) {
  reviewed = world.reviewed
  while world.reviewed == reviewed { world.step(input) }
}

fn numbered(world: World, number: Int) -> Visitor? {
  world.visitors.first_where(guest => guest.number == number)
}

// Takes the arriving ship over, and puts it `gap` above the ground, `offset` from the middle of its
// marked bay. Its legs keep their strain.
fn set_down(edit world: World, offset: F32 = 0, gap: F32 = 0.02) {
  world.step(:keys(Command {}))
  edit guest = world.visitors[world.visitors.size - 1]
  placed = standing(guest.ship.model, bays.middle_of(guest.bay) + offset, world.lot, gap: gap)
  guest.ship = Ship { ..placed, strain: guest.ship.strain }
}

// A world with this lot, and no ship but Zib's arriving one.
pub fn arriving_alone(ship: Ship, lot: Lot) -> World {
  var world = World { ..World(1), lot }
  world.visitors[zib].ship = ship
  world.visitors.remove_range(0, zib)
  world
}

test "left alone, ships keep coming and going, and the lot stays crowded" {
  set_time_limit(6m)
  var world = World(1), unsteady = 0
  run(edit world, :idle, 5)
  for _ in 0..60 {
    for _ in 0..4 * 60 {
      world.step(:idle)
      unsteady += world.visitors.count(
        guest => guest.phase == :parked and not guest.landing.counts()
      )
    }

    expect world.visitors.count(guest => guest.phase == :arriving) == 1
    expect 4 <= world.visitors.count(guest => guest.phase == :parked) <= 7
    expect_no_cliffs(world.lot)
  }

  // Now and then the soil is blown from under a parked ship, and it has to find its feet again.
  expect 0 < unsteady < 30 * 4 * 60
  expect world.reviewed >= 12 and numbered(world, earliest) is none
  expect world.lot.soil.gone.sum() > 0 and world.player_stars == 0
}

// Slopes once grew so steep that after five minutes most ships toppled over.
test "ships can still stand on the lot after ten minutes of craters" {
  set_time_limit(6m)
  var world = World(1), toppled = Set<Int>(), late_reviews = List<Review>()
  for second in 0..600 {
    reviewed = world.reviewed
    run(edit world, :idle, 1)
    if second >= 420 and world.reviewed > reviewed and world.latest_review is some(review) {
      late_reviews.push(review)
    }

    expect_no_cliffs(world.lot)
    for guest in world.visitors {
      if guest.ship.is_overturned() and not guest.ship.is_broken() { _ = toppled.add(guest.number) }
    }
  }

  expect world.reviewed > 34 and toppled.size <= 5
  expect 3 * late_reviews.count(review => review.outcome is :parked(_)) >= 2 * late_reviews.size > 0
}

test "the spray scuffs the neighbors on the sides that face it, and sets off their alarms" {
  var world = World(1)
  run(edit world, :idle, 6)
  (left, right, far) = (
    world.visitors[camper].pelting,
    world.visitors[runabout].pelting,
    world.visitors[hauler].pelting,
  )
  expect left.on_right > 3 * left.on_left and right.on_left > 3 * right.on_right
  expect left.is_alarm_ringing() and right.is_alarm_ringing() and not far.is_alarm_ringing()
  expect world.arriving().neighbor_hits == world.visitors.sum(guest => guest.pelting.scuffs.sum())

  run(edit world, :toward(vec2(28, 25)), 15)
  expect world.visitors.all(guest => guest.pelting.annoyance == 0)
}

test "an arrival isn't blamed for the spray of a ship that's taking off" {
  var world = World(1)
  finish_arrival(edit world, :idle)
  scuffs = world.visitors[runabout].pelting.scuffs.sum()
  run(edit world, :toward(vec2(world.arriving().ship.at.x, 26)), 10)
  expect (numbered(world, runabout)?.pelting.scuffs.sum() else 0) > scuffs + 100
  expect world.arriving().neighbor_hits == 0
}

test "a ship that waits in the sky isn't blamed for the last arrival's spray" {
  var world = World(1)
  run(edit world, :toward(vec2(28.5, 6)), 4)
  finish_arrival(edit world, :idle)
  run(edit world, :idle, 6)
  expect world.arriving().pilot.is_waiting() and world.arriving().neighbor_hits == 0
}

test "wherever it hovers high up, an arrival is blamed for none of a takeoff's spray" {
  above = vec2(F32(each(4, 20, 28, 32, 35, 38, 42, 60)), 28)
  var world = World(1)
  world.visitors[runabout].begin(:leaving)
  world.visitors[zib].ship.at = above
  run(edit world, :toward(above), 3)
  expect world.visitors.sum(guest => guest.pelting.scuffs.sum()) > 50
  expect world.arriving().neighbor_hits == 0
}

test "an arrival is blamed for all of its own spray, wherever another ship is climbing away" {
  var world = World(1)
  world.visitors[earliest].begin(:leaving)
  world.visitors[earliest].ship.at = vec2(F32(each(4, 20, 26, 28, 30, 35, 60)), 28)
  run(edit world, :idle, 4)
  scuffs = world.visitors.sum(guest => guest.pelting.scuffs.sum())
  expect scuffs > 50 and world.arriving().neighbor_hits == scuffs
}

test "a newcomer isn't blamed for what a towed ship's last gas blows loose" {
  var world = World(1)
  run(edit world, :idle, F32(each(2, 4, 6)))
  (world.visitors[zib].ship.strain, world.visitors[zib].stranded) = (1, 2)
  run(edit world, :idle, 2)
  expect world.arriving().number == zib + 1 and world.arriving().neighbor_hits == 0
}

test "the player can lead a ship to another bay and park it there" {
  var world = World(1)
  x = bays.middle_of(1)
  run(edit world, :toward(vec2(world.arriving().ship.at.x, 15)), 3)
  run(edit world, :toward(vec2(x, 15)), 6)
  run(edit world, :toward(vec2(x, 6.1)), 4)
  run(edit world, :idle, 7)
  parked = numbered(world, zib) else panic("it has gone")
  expect parked.phase == :parked and parked.is_flown_by_player()
  expect (parked.ship.at.x - x).abs() < 0.5 and world.arriving().number == zib + 1
  expect world.player_stars == 2

  // The next ship waits up in the sky for the player, and then comes down by itself.
  run(edit world, :idle, 5)
  expect world.arriving().pilot.is_waiting() and world.arriving().ship.at.y > 20
  run(edit world, :idle, 10)
  expect world.arriving().ship.at.y < 13
}

test "falling and then braking late earns all three stars, with nothing but the thrust key" {
  var world = World(1)
  while world.reviewed == 0 and world.steps < 1200 {
    ship = copy world.arriving().ship
    clearance = ship.clearance(world.lot)
    is_too_fast = clearance > 0.05 and -ship.velocity.y > (1.7 + 4 * clearance).sqrt()
    world.step(:keys(Command { thrust: if is_too_fast { 1 } else { 0 } }))
  }

  expect world.latest_review?.summary() == "★★★ Zib's runabout parked perfectly."
  expect world.player_stars == 3
}

test "a landing's stars are added to those that the player has, once" {
  var world = World(1)
  world.player_stars = 4
  set_down(edit world, gap: 0.2)
  run(edit world, :keys(Command {}), 7)
  expect world.reviewed == 1 and world.player_stars == 7
}

test "touching a key after the autopilot has landed earns nothing" {
  var world = World(1)
  while not world.arriving().landing.counts() { world.step(:idle) }
  run(edit world, :keys(Command {}), 3)
  expect world.latest_review?.stars() == 2 and world.player_stars == 0
}

test "nor does touching one just after the autopilot has touched down" {
  var world = World(1)
  while world.arriving().ship.clearance(world.lot) > 0 { world.step(:idle) }
  world.step(:keys(Command {}))
  run(edit world, :idle, 6)
  expect world.latest_review?.stars() == 2 and world.player_stars == 0
}

test "a ship that's dropped from high up is wrecked and towed away" {
  var world = World(1)
  run(edit world, :keys(Command { thrust: 1 }), 1.5)
  run(edit world, :idle, 7)
  expect world.arriving().ship.is_broken()
  run(edit world, :idle, 2)
  expect numbered(world, zib)?.phase == :towed
  expect world.latest_review?.outcome == :wrecked and world.player_stars == 0
  run(edit world, :idle, 8)
  expect numbered(world, zib) is none
}

test "a ship that's set down on a neighbor doesn't pass through it, or count as landed" {
  var world = World(1)
  x = bays.middle_of(2)
  run(edit world, :toward(vec2(world.arriving().ship.at.x, 14)), 2)
  run(edit world, :toward(vec2(x, 13)), 5)
  run(edit world, :toward(vec2(x, 8)), 3)
  run(edit world, :idle, 2)
  below = numbered(world, camper) else panic("it has gone")
  expect (world.arriving().ship.at - below.ship.at).length() > 1.4
  expect not world.arriving().landing.counts()
}

fn wild_input(edit rng: Rng) -> Input {
  match rng.below(4) {
    0 => :idle
    1 => :keys(Command { thrust: F32(rng.below(2)), steer: F32(rng.between(-1, 1)) })
    else => :toward(vec2(F32(rng.between(-5, 70)), F32(rng.between(0, 40) / rng.between(1, 4))))
  }
}

test "however wildly the player flies, every ship stays in reach and the dust comes down" {
  set_time_limit(6m)
  seed = each(0..6)
  var world = World(u32(seed)), rng = random.new(seed)
  for _ in 0..30 {
    run(edit world, wild_input(edit rng), F32(rng.between(1, 4)))
    expect world.arriving().phase == :arriving
    expect world.visitors.all(guest => 0 < guest.ship.at.x < 64 and 1 < guest.ship.at.y < 100)
    expect_no_cliffs(world.lot)
  }

  run(edit world, :toward(vec2(32, 28)), 45)
  expect world.lot.soil.airborne.is_empty()
}

test "a ship that's knocked off its feet in the step that would park it isn't parked" {
  var world = World(1)
  set_down(edit world, gap: 0.2)
  var before = copy world
  while world.reviewed == 0 {
    before = copy world
    world.step(:keys(Command {}))
  }

  expect world.player_stars == 3

  before.visitors[zib].ship.at.y += 0.5
  before.step(:keys(Command {}))
  expect before.arriving().number == zib and not before.arriving().landing.counts()
  expect before.player_stars == 0 and before.latest_review is none
}

// ## Leaving

// This keeps the arriving ship away from the middle of the lot.
const aside: Input = :toward(vec2(5, 22))

// A hollow with ships parked in it, which are numbered from 0 and have had time to settle. One
// that has no room is set down on the other.
fn parked_in_hollow(slope: F32, spots: [(Model, F32)]) -> World {
  var world = arriving_alone(Ship { model: :runabout, at: vec2(5, 23) }, hollowed(slope))
  for number, (model, x) in spots {
    var ship = standing(model, x, world.lot)
    while world.visitors.any(other => other.ship.touches(ship)) { ship.at.y += 0.02 }
    pilot = Autopilot(:careful)
    world.visitors.insert(number, Visitor { number, ship, bay: 3, pilot, phase: :parked })
  }

  run(edit world, aside, 6)
  world
}

// Sends the first ship away, and watches the others for twenty seconds.
fn expect_harmless_departure(edit world: World) {
  neighbors = world.visitors[1..].filter(guest => guest.phase == :parked)
  world.visitors[0].begin(:leaving)
  for _ in 0..20 * 60 {
    world.step(aside)
    for before in neighbors {
      now = numbered(world, before.number) else panic("a neighbor has gone")
      expect now.ship.at.y - before.ship.at.y <= 1
      expect now.phase == :parked and not now.ship.is_broken() and not now.ship.is_overturned()
    }
  }

  expect numbered(world, 0) is none
}

test "a scooter that leaves from under a hauler's rim doesn't take the hauler along" {
  var world = parked_in_hollow(0.29, [(:scooter, 32), (:hauler, 34.95)])
  apart = world.visitors[1].ship.at - world.visitors[0].ship.at
  expect apart.x.is_near(2.9, 0.05) and apart.y.is_near(0.9, 0.05)
  expect_harmless_departure(edit world)
  stayed = numbered(world, 1) else panic("it has gone")
  expect stayed.landing.counts() and stayed.ship.angle.abs() < 0.3
}

// How far apart two ships are, as a percentage of the distance at which their rims would just meet.
type Spacing = Int where 60 <= it <= 105
type SlopePercent = Int where 0 <= it <= 35

test "however two ships are parked together, one leaves the other standing" (
  lower: Model,
  upper: Model,
  spacing: Spacing,
  slope: SlopePercent,
  is_upper_on_left: Bool,
  does_upper_leave: Bool,
) {
  set_time_limit(6m)
  apart = (lower.radius + upper.radius) * F32(spacing) / 100
  var spots = [(lower, F32(32)), (upper, if is_upper_on_left { 32 - apart } else { 32 + apart })]
  if does_upper_leave { spots.reverse() }
  var world = parked_in_hollow(F32(slope) / 100, spots)
  expect_harmless_departure(edit world)
}

test "a ship that can slip past a neighbor's rim flies away, and one that can't is towed" {
  (hauler_x, ending) = each((F32(36.1), Phase.leaving), (F32(34.95), Phase.towed))
  var world = parked_in_hollow(0.29, [(:scooter, 32), (:hauler, hauler_x)]), has_touched = false
  world.visitors[0].begin(:leaving)
  while world.visitors[0].waited < 4.9 {
    world.step(aside)
    expect world.visitors[0].phase == :leaving
    if world.visitors[0].ship.touches(world.visitors[1].ship) { has_touched = true }
  }

  run(edit world, aside, 0.2)
  expect has_touched and world.visitors[0].phase == ending
}

type Percent = Int where -100 <= it <= 100
type Flier = autopilot | falling | climbing | ramming

// The leaving ship starts somewhere under the arriving one, and climbs into it. Both are too high
// to stir the soil.
test "wherever an arriving ship and a leaving one meet, each flies as it would alone" (
  models: (Model, Model),
  across: Percent,
  is_at_ceiling: Bool,
  flier: Flier,
) {
  set_time_limit(6m)
  at = vec2(32, if is_at_ceiling { 25 } else { 20 })
  var alone = arriving_alone(Ship { model: models.0, at }, hollowed(0.7))
  offset = vec2((models.0.radius + models.1.radius) * F32(across) / 100, -2)
  ship = Ship { model: models.1, at: at + offset, velocity: vec2(0, 3) }
  var leaver = Visitor { number: 0, ship, bay: 3, pilot: Autopilot(:careful), phase: :leaving }
  var world = copy alone
  world.visitors.insert(0, leaver)
  for _ in 0..120 {
    input: Input = match flier {
      :autopilot => :idle
      :falling => :keys(Command {})
      :climbing => :keys(Command { thrust: 1 })
      :ramming => :toward(leaver.ship.at)
    }

    world.step(input)
    alone.step(input)
    leaver.step(:idle, alone.lot)
    expect world.visitors.map(guest => guest.ship) == [leaver.ship, alone.arriving().ship]
  }
}

// ## Blows

// The first lot, just after its runabout has come straight down on the middle of the camper's roof.
pub fn struck_roof(speed: F32) -> World {
  var world = World(1)
  roof = world.visitors[camper].ship.at + vec2(0, 1.5)
  world.visitors[zib].ship = Ship {
    model: :runabout,
    at: roof + vec2(0, 0.585),
    velocity: vec2(0, -speed),
  }

  run(edit world, :keys(Command {}), 0.5)
  world
}

// Sets the arriving ship down gently in its own bay, and returns what's said of it.
fn park_gently(edit world: World) -> Text? {
  set_down(edit world)
  finish_arrival(edit world, :keys(Command {}))
  world.latest_review?.summary()
}

test "a touch on a neighbor's roof strains the legs a little, and costs no star" {
  var world = struck_roof(0.7)
  expect world.arriving().ship.strain.is_near(0.17, 0.01)
  expect park_gently(edit world) == "★★★ Zib's runabout parked perfectly."
}

test "a bump on a neighbor's roof costs the star for sparing the neighbors" {
  (hits, fault) = each((0, "bumped"), (1561, "bumped and sandblasted"))
  var world = struck_roof(1.5)
  world.visitors[zib].neighbor_hits = hits
  expect world.arriving().ship.strain.is_near(0.36, 0.01)
  expect park_gently(edit world) == "★★☆ Zib's runabout {fault} the neighbors."
  expect world.player_stars == 2
}

test "a fall onto a neighbor's roof breaks the legs" {
  var world = struck_roof(8)
  expect world.arriving().ship.is_broken()
  run(edit world, :idle, 2)
  expect numbered(world, zib)?.phase == :towed
  expect world.latest_review?.outcome == :wrecked and world.player_stars == 0
}

test "a blow counts from either side and whoever is flying, but only against a parked ship" {
  (side, speed) = (each(F32(-1), 1), each(F32(1), 1.01, 3))
  phase = each(Phase.parked, Phase.leaving, Phase.towed)
  var world = World(1)
  world.visitors[camper].begin(phase)
  at = world.visitors[camper].ship.at + vec2(side * 4.59, 0)
  world.visitors[zib].ship = Ship { model: :runabout, at, velocity: vec2(-side * speed, 0) }
  world.step(each(Input.idle, aside))
  expect world.arriving().has_bumped == (phase == :parked and speed > 1)
  expect world.arriving().ship.strain.is_near(if phase == :parked { speed / 4.2 } else { 0 }, 0.01)
}

test "a player who rams the camper and then parks is told so, and the next ship isn't blamed" {
  var world = World(1)
  run(edit world, :toward(vec2(28.5, 7)), 3)
  run(edit world, :toward(vec2(20, 7)), 2)
  world.visitors[zib].neighbor_hits = 0
  expect (park_gently(edit world) else "").contains("bumped the neighbors")
  expect not world.arriving().has_bumped
}

// ## Whose stars they are

// Leaves the arriving ship to its autopilot until its feet are this far up.
pub fn descend_to(edit world: World, clearance: F32) {
  while world.arriving().ship.clearance(world.lot) > clearance { world.step(:idle) }
}

test "a tap 15 cm up earns nothing from five landings, though each next ship waits" {
  set_time_limit(6m)
  var world = World(1), landings = 0
  while landings < 5 {
    descend_to(edit world, 0.15)
    world.step(:keys(Command {}))
    finish_arrival(edit world, :idle)
    expect world.player_stars == 0 and world.arriving().pilot.is_waiting()
    if world.latest_review?.outcome is some(:parked(_)) { landings += 1 }
  }
}

// ## The ceiling

test "full thrust at the ceiling stirs no dust" {
  var world = World(1)
  world.visitors[zib].ship = Ship { model: each(Model.all), at: vec2(28.5, 25) }
  run(edit world, :keys(Command { thrust: 1 }), 15)
  expect world.lot.soil.loosened == 0
}

// ## Boulders

// The player's runabout is `gap` above ground that slopes gently toward a boulder. That one's
// side is at x = 33.7, and stands 45 cm above the soil.
fn near_boulder(x: F32, gap: F32) -> World {
  bare = sloping(0.1)
  lot = with_boulder(bare, 34.255, radius: 0.6, rise: 0.18)
  var world = arriving_alone(standing(:runabout, x, bare, gap: gap), lot)
  world.step(:keys(Command {}))
  world
}

test "a landed foot that creeps against a boulder stays on the soil, and the review is on time" {
  var world = near_boulder(32.03, gap: 0)
  expect (world.lot.surface(33.75) - world.lot.surface(33.65)).is_near(0.45, 0.01)
  while not world.arriving().landing.counts() { world.step(:idle) }
  expect world.arriving().ship.foot(1, world.lot).x < 33.69
  for _ in 0..149 {
    world.step(:idle)
    guest = world.arriving()
    expect guest.landing.counts() and guest.ship.angle.abs() < 0.02
    expect guest.ship.foot(1, world.lot).y.is_near(5.84, 0.001)
  }

  expect world.arriving().ship.foot(1, world.lot).x > 33.69
  run(edit world, :idle, 0.04)
  expect world.latest_review?.outcome is some(:parked(_))
}

test "a foot that's lowered over the middle of a boulder rests on its top" {
  var world = near_boulder(32.61, gap: 1)
  finish_arrival(edit world, :idle)
  guest = numbered(world, zib) else panic("it has gone")
  expect guest.phase == :parked and guest.ship.foot(1, world.lot).y.is_near(6.56, 0.01)
}

// ## On the job

test "a job opens on the untouched first lot, with five ships parked and a scooter high above" {
  var world = World.for_job()
  expect world.lot.soil.columns == World(1).lot.soil.original
  expect world.arriving().ship.model == :scooter and world.arriving().ship.at.y > 28
  for _ in 0..9 {
    parked = world.visitors.filter(guest => guest.phase == :parked and guest.landing.counts())
    expect parked.map(guest => guest.bay) == [5, 0, 2, 7, 4]
    expect world.lot.soil.loosened == 0 and world.player_stars == 0
    expect world.arriving().pilot.is_waiting()
    run(edit world, :idle, 1)
  }
}

test "on a job each ship waits, though nobody flew the last, and then its autopilot goes on" {
  set_time_limit(6m)
  var world = World.for_job()
  for model in [Model.scooter, :runabout, :scooter, :runabout, :scooter, :runabout, :runabout] {
    guest = copy world.arriving()
    expect guest.ship.model == model and guest.ship.at.y > 28
    run(edit world, :idle, 9)
    expect world.arriving().pilot.is_waiting() and world.arriving().ship.at.y > 23
    finish_arrival(edit world, :idle)
  }

  expect world.reviewed == 7 and world.player_stars == 0
}

test "a neat landing in another bay loses a star on the job, and none in free play" {
  (is_job, x, said) = each(
    (true, F32(14.5), "★★★ Zib's scooter parked perfectly."),
    (true, F32(28.5), "★★☆ Zib's scooter parked in the wrong bay."),
    (true, F32(18), "★★☆ Zib's scooter parked crooked."),
    (false, F32(28.5), "★★★ Zib's scooter parked perfectly."),
  )

  // The camper is in the next bay to the marked one.
  var world = World { ..World.for_job(), is_job }
  world.visitors[zib].bay = 1
  world.visitors.remove(camper)
  set_down(edit world, offset: x - 14.5)
  finish_arrival(edit world, :idle)
  expect world.latest_review?.summary() == said
}

// Leaves the arriving ship so that, with no more input, its turn goes this way.
pub fn arrange(edit world: World, turn: Turn) {
  if turn is :three | :two | :one | :zero | :wreck { set_down(edit world) }
  edit guest = world.visitors[world.visitors.size - 1]
  if turn is :two | :one | :zero { guest.ship.strain = 0.9 }
  if turn is :one | :zero { guest.neighbor_hits = 9000 }
  if turn == :zero { guest.bay = (guest.bay + 1) % 8 }
  if turn is :wreck | :autopilot_wreck { guest.ship.strain = 1 }
  if turn == :give_up { guest.waited = 50 }
}

// Breaks the legs of the earliest ship that's in this phase, and returns its number.
pub fn break_one(edit world: World, phase: Phase) -> Int {
  index = world.visitors.find_where(guest => guest.phase == phase) else panic("there's none")
  world.visitors[index].ship.strain = 1
  world.visitors[index].number
}
