import ../rules/landing { Landing }
import ./lot { sloping, terraced, with_boulder }

// A ship that's upright and still at x, with its legs set for the slope and its feet `gap` above
// it.
pub fn standing(model: Model, x: F32, lot: Lot, gap: F32 = 0) -> Ship {
  floor = sides.sum(side => lot.surface(x + side * model.half_stance())) / 2
  leveling = model.unevenness_at(x, lot) / 2
  Ship { model, at: vec2(x, floor + model.stature() + gap), leveling }
}

// A runabout whose feet are this far above the middle of the lot.
fn hovering(lot: Lot, altitude: F32) -> Ship {
  Ship { model: :runabout, at: vec2(32, lot.surface(32) + Model.runabout.stature() + altitude) }
}

// Gives the same command for a while, and returns whether the ship has then landed.
fn fly(edit ship: Ship, edit lot: Lot, command: Command, seconds: Int) -> Bool {
  var landing = Landing()
  for _ in 0..seconds * 60 {
    ship.stir(edit lot.exhaust)
    lot.step()
    ship.step(command, lot)
    landing.watch(ship.stance(lot), lot.soil, lot.boulders)
  }

  landing.counts()
}

test "a longer drop strains the legs more, until they break and the landing doesn't count" {
  var lot = Lot(1)
  var low = hovering(lot, 0.3), high = hovering(lot, 2.5), too_high = hovering(lot, 6)
  expect fly(edit low, edit lot, Command {}, 6) and 0.15 < low.strain < 0.35
  expect fly(edit high, edit lot, Command {}, 8) and 0.65 < high.strain < 0.85
  expect not fly(edit too_high, edit lot, Command {}, 8) and too_high.is_broken()

  // The wreck lies on its belly, and its engine is dead.
  _ = fly(edit too_high, edit lot, Command { thrust: 1 }, 2)
  expect 0.4 < too_high.at.y - lot.surface(32) < 0.8 and lot.soil.loosened == 0
}

test "thrust lifts the ship and digs under it, and steering moves it across" {
  steer = each(-1, 1)
  var lot = Lot(1)
  var ship = hovering(lot, 0)
  expect not fly(edit ship, edit lot, Command { thrust: 1, steer: F32(steer) }, 2)
  expect ship.clearance(lot) > 3 and (ship.at.x - 32) * F32(steer) > 3
  expect lot.depth_dug(32) > 0.1
}

test "a ship that stands on the ground with its engine running hasn't landed" {
  var lot = Lot(1)
  var ship = hovering(lot, 0)
  expect not fly(edit ship, edit lot, Command { thrust: 0.05 }, 4)
  expect ship.clearance(lot) < 0.001
}

test "on a crater's wall, the legs take up about 14 degrees of the slope" {
  var lot = Lot(1)
  var digger = hovering(lot, 1)
  _ = fly(edit digger, edit lot, Command { thrust: 0.4 }, 4)
  var ship = Ship { model: :runabout, at: vec2(34.2, lot.surface(35.8) + 1.5) }
  expect fly(edit ship, edit lot, Command {}, 10)
  stride = ship.foot(1, lot) - ship.foot(-1, lot)
  expect 0.22 < stride.y.atan2(stride.x) - ship.angle < 0.3
}

test "a ship can't be flown off the side of the map" {
  (steer, limit) = each((F32(-1), F32(2.1)), (F32(1), F32(61.9)))
  var lot = Lot(1)
  var ship = hovering(lot, 12)
  _ = fly(edit ship, edit lot, Command { thrust: 0.45, steer }, 12)
  expect ship.at.x == limit
}

test "each model's legs break at its own speed" {
  lot = terraced(4000, 4000)
  for (model, speed) in [
    (Model.scooter, 4.6),
    (Model.runabout, 4.2),
    (Model.camper, 3.8),
    (Model.hauler, 3.4),
  ] {
    for excess in [F32(-0.1), 0.1] {
      var ship = Ship {
        model,
        at: vec2(32, 4 + model.stature()),
        velocity: vec2(0, -F32(speed) - excess),
      }

      for _ in 0..10 { ship.step(Command {}, lot) }
      expect ship.is_broken() == (excess > 0)
    }
  }
}

test "a nozzle that's almost on the ground digs right under itself" {
  var lot = Lot(1)
  ship = Ship { ..hovering(lot, -0.3), throttle: 0.25 }
  for _ in 0..120 {
    ship.stir(edit lot.exhaust)
    lot.step()
  }

  expect lot.depth_dug(32) > 0.3
}

// Its legs end at x = 30.362 and x = 33.638, at a height of 3.9 m.
const posed = Ship { model: :runabout, at: vec2(32, 5.38) }

// Whether a ship that kept exactly this pose would count as landed.
fn would_land(ship: Ship, lot: Lot) -> Bool {
  var landing = Landing()
  for _ in 0..45 { landing.watch(ship.stance(lot), lot.soil, lot.boulders) }
  landing.counts()
}

test "each foot is reported in its own column, at its own height" {
  stance = posed.stance(terraced(4000, 4200))
  expect stance.left == Foot { column: 303, height_mm: 4000 }
  expect stance.right == Foot { column: 336, height_mm: 4200 }
}

test "the feet turn with the hull, and move apart as the legs level it" {
  pit = terraced(0, 0)
  tilted = Ship { ..posed, angle: 0.5 }.stance(pit)
  expect tilted.left == Foot { column: 312, height_mm: 3296 }
  expect tilted.right == Foot { column: 341, height_mm: 4866 }

  leveled = Ship { ..posed, leveling: 0.25 }.stance(pit)
  expect leveled.left?.height_mm == 3650 and leveled.right?.height_mm == 4150
}

test "a ship lands just when the ground is within both legs' travel" {
  heights = [3000, 3880, 3900, 4200, 4440, 4480, 5000]
  for left in heights {
    for right in heights {
      is_in_travel = 3900 <= left <= 4450 and 3900 <= right <= 4450
      expect would_land(posed, terraced(left, right)) == is_in_travel
    }
  }
}

test "a ship that's sliding, bouncing, spinning or under power hasn't landed" {
  (lot, way) = (terraced(4000, 4000), F32(each(-1, 1)))
  expect would_land(Ship { ..posed, velocity: vec2(0.29 * way, 0), spin: 0.14 * way }, lot)
  expect not would_land(Ship { ..posed, velocity: vec2(0.31 * way, 0) }, lot)
  expect not would_land(Ship { ..posed, velocity: vec2(0, 0.31 * way) }, lot)
  expect not would_land(Ship { ..posed, spin: 0.16 * way }, lot)
  expect not would_land(Ship { ..posed, throttle: 0.03 }, lot)
}

test "a ship that's broken or overturned hasn't landed, even with both feet on the ground" {
  lot = terraced(4000, 4000)
  expect would_land(Ship { ..posed, strain: 0.99 }, lot)
  expect not would_land(Ship { ..posed, strain: 1 }, lot)

  // Upside down, its legs end at the same height as `posed`'s.
  flipped = Ship { ..posed, at: vec2(32, 2.42), angle: 3.14159 }
  expect sides.all(side => flipped.foot(side, lot).y == 4)
  expect not would_land(flipped, lot)
}

test "a ship with a foot off the map, or with no height, hasn't landed" {
  lot = terraced(4000, 4000)
  expect would_land(Ship { ..posed, at: vec2(1.7, 5.38) }, lot)
  expect not would_land(Ship { ..posed, at: vec2(1.6, 5.38) }, lot)
  expect not would_land(Ship { ..posed, at: vec2(62.4, 5.38) }, lot)
  expect not would_land(Ship { ..posed, at: vec2(32, F32(-1).sqrt()) }, lot)
}

type Speed = Int where -8 <= it <= 8

// Each pose has one hull a centimeter into the other, where the surface faces along `normal`.
test "a blow's speed is how fast two hulls close, and not how fast they slide or drift" (
  first: Model,
  second: Model,
  closing: Speed,
  sliding: Speed,
  drift: (Speed, Speed),
) {
  rim_to_rim = first.radius + second.radius
  (normal, apart) = each(
    (vec2(1, 0), rim_to_rim),
    (vec2(-1, 0), rim_to_rim),
    (vec2(0, 1), 0.6 * first.radius + 0.28 * second.radius),
  )
  struck = Ship { model: first, at: vec2(32, 8), velocity: vec2(F32(drift.0), F32(drift.1)) }
  velocity = struck.velocity - normal * F32(closing) + normal.perpendicular() * F32(sliding)
  striker = Ship { model: second, at: struck.at + normal * (apart - 0.01), velocity }
  expect striker.blow_speed(struck).is_near(F32(max(closing, 0)), 0.001)
  expect struck.blow_speed(striker) == striker.blow_speed(struck)
  expect Ship { ..striker, at: striker.at + normal * 0.02 }.blow_speed(struck) == 0
}

test "a rim that swings down on a roof strikes it as fast as the rim moves" {
  camper = Ship { model: :camper, at: vec2(32, 8) }
  swinging = Ship { model: :runabout, at: vec2(34.1, 9.11), spin: 1 }
  expect swinging.blow_speed(camper).is_near(2.1, 0.001)
}

test "a ship is down only if it's whole, with one foot on the ground and the other near it" {
  flat = terraced(4000, 4000)
  standing = hovering(flat, 0)
  expect standing.is_down(flat) and hovering(flat, -0.4).is_down(flat)
  expect not hovering(flat, 0.05).is_down(flat)
  expect not Ship { ..standing, strain: 1 }.is_down(flat)
  expect not Ship { ..hovering(flat, -3), angle: 3 }.is_down(flat)
  expect Ship { ..standing, velocity: vec2(0, -4) }.is_down(flat)
  expect not Ship { ..standing, velocity: vec2(0, -4.3) }.is_down(flat)
  expect standing.is_down(terraced(3920, 4000)) and standing.is_down(terraced(4000, 3920))
  expect not standing.is_down(terraced(3880, 4000)) and not standing.is_down(terraced(4000, 3880))
}

// These are the tips of each model's dome and load, as saucer.stet draws them, in its radii.
table tips_of(model: Model) -> [Vec2; 2] {
  :scooter  => [vec2(0, 0.75), vec2(0.4, 0.59)]
  :runabout => [vec2(0, 0.67), vec2(0.9, 0.4)]
  :camper   => [vec2(0, 0.59), vec2(-0.72, 0.5)]
  :hauler   => [vec2(0, 0.53), vec2(0.71, 0.39)]
}

test "however it leans, a ship covers all that's drawn of it, and nothing half a meter away" {
  (model, side) = (each(Model.all), each(sides))
  ship = Ship { model, at: vec2(32, 24), angle: each(F32(0), 0.3, -2) }
  (rim, foot) = (vec2(model.radius, 0), vec2(0.78 * model.radius + 0.3, -model.stature()))
  for point in tips_of(model).map(tip => tip * model.radius) + [rim, foot] {
    expect ship.covers(ship.place_of(point * vec2(side, 1)))
  }

  for point in [rim + vec2(0.5, 0), foot - vec2(0, 0.5), vec2(0, model.stature() + 0.5)] {
    expect not ship.covers(ship.place_of(point * vec2(side, 1)))
  }
}

// ## Boulders

// A runabout stands at x = 32, and then slides to the right at 3 m/s. Returns it before and after.
fn slide(lot: Lot) -> (Ship, Ship) {
  var ship = standing(:runabout, 32, lot)
  for _ in 0..300 { ship.step(Command {}, lot) }
  before = copy ship
  ship.velocity.x = 3
  for _ in 0..300 { ship.step(Command {}, lot) }
  (before, ship)
}

test "a sliding foot rides over a boulder that sticks out by 6 cm" {
  lot = with_boulder(sloping(0), 34.5, radius: 0.5, rise: 0.06 - 0.5)
  (_, after) = slide(lot)
  expect after.foot(1, lot).x > 35
}

test "a sliding foot stops at a taller boulder's side, with no strain" {
  lot = with_boulder(sloping(0), 34.5, radius: 0.6, rise: 0.18)
  (before, after) = slide(lot)
  foot = after.foot(1, lot)
  expect 33.85 < foot.x < 33.9 and foot.y == 6 and after.strain == before.strain
}

// `radius` is in centimeters, and `rise` is how far its center is above the soil, as a percentage
// of that. `gap` is how many centimeters its side is from a foot.
data Rock { radius: Int, rise: Int, gap: Int }
  where 25 <= radius <= 80 and 0 <= rise <= 30 and 0 <= gap <= 30

fn beside_foot(lot: Lot, ship: Ship, side: F32, rock: Rock) -> Lot {
  radius = F32(rock.radius) / 100
  x = ship.unloaded_foot(side).x + side * (radius + F32(rock.gap) / 100)
  with_boulder(lot, x, radius, radius * F32(rock.rise) / 100)
}

type Percent = Int where -30 <= it <= 30

// `nudge` is in centimeters a second. A foot may ride up a lip of 8 cm, as it does on the soil, and
// the soil under that lip may be 2 cm lower.
test "a boulder beside a landed ship's foot never throws it, tilts it or costs its landing" (
  model: Model,
  slope: Percent,
  nudge: Percent,
  rock: Rock,
) {
  (bare, side) = (sloping(F32(slope) / 200), each(sides))
  var ship = Ship { model, at: vec2(32, 6 + model.stature()) }, landing = Landing()
  for _ in 0..300 { ship.step(Command {}, bare) }
  lot = beside_foot(bare, ship, side, rock)
  if lot.surface(ship.foot(side, bare).x) != ship.foot(side, bare).y { return }
  for _ in 0..45 { landing.watch(ship.stance(lot), lot.soil, lot.boulders) }
  ship.velocity.x += F32(nudge) / 100
  for _ in 0..20 * 60 {
    ship.step(Command {}, lot)
    landing.watch(ship.stance(lot), lot.soil, lot.boulders)
    foot = ship.foot(side, lot)
    expect foot.y - bare.surface(foot.x) < 0.101
    expect landing.counts() and ship.angle.abs() < 0.07
  }
}

// Each step may bring a foot down on a boulder, but not up onto one.
test "however a ship slides, spins or is flown between two boulders, no foot jumps" (
  model: Model,
  rocks: (Rock, Rock),
  motion: (Percent, Percent, Percent),
  altitude: Percent,
  command: (Bool, Percent),
) {
  var ship = Ship {
    model,
    at: vec2(32, 6.2 + model.stature() + F32(altitude) / 100),
    velocity: vec2(F32(motion.0) / 5, F32(motion.1) / 15),
    spin: F32(motion.2) / 20,
  }

  lot = beside_foot(beside_foot(sloping(0), ship, -1, rocks.0), ship, 1, rocks.1)
  for _ in 0..240 {
    before = copy ship
    ship.step(Command { thrust: if command.0 { 0.4 } else { 0 }, steer: F32(command.1) / 30 }, lot)
    if ship.is_broken() { return }
    for side in sides {
      (was, now) = (before.unloaded_foot(side), ship.unloaded_foot(side))
      expect lot.surface(now.x) <= max(was.y, lot.surface(was.x)) + 0.081
    }
  }
}
