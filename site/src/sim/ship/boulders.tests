import ../../rules/landing { Landing }
import ../lot { sloping, with_boulder }

// A runabout stands at x = 32, and then slides to the right at 3 m/s. Returns it before and after.
fn slide(lot: Lot) -> (Ship, Ship) {
  var ship = standing(:runabout, 32, lot)
  for _ in 0..300 { ship.step(Command {}, lot) }
  before = copy ship
  ship.velocity.x = 3
  for _ in 0..300 { ship.step(Command {}, lot) }
  (before, ship)
}

test "a sliding foot rides over a boulder that sticks out by 6 cm" {
  lot = with_boulder(sloping(0), 34.5, radius: 0.5, rise: 0.06 - 0.5)
  (_, after) = slide(lot)
  expect after.foot(1, lot).x > 35
}

test "a sliding foot stops at a taller boulder's side, with no strain" {
  lot = with_boulder(sloping(0), 34.5, radius: 0.6, rise: 0.18)
  (before, after) = slide(lot)
  foot = after.foot(1, lot)
  expect 33.85 < foot.x < 33.9 and foot.y == 6 and after.strain == before.strain
}

// `radius` is in centimeters, and `rise` is how far its center is above the soil, as a percentage
// of that. `gap` is how many centimeters its side is from a foot.
data Rock { radius: Int, rise: Int, gap: Int }
  where 25 <= radius <= 80 and 0 <= rise <= 30 and 0 <= gap <= 30

fn beside_foot(lot: Lot, ship: Ship, side: F32, rock: Rock) -> Lot {
  radius = F32(rock.radius) / 100
  x = ship.unloaded_foot(side).x + side * (radius + F32(rock.gap) / 100)
  with_boulder(lot, x, radius, radius * F32(rock.rise) / 100)
}

type Percent = Int where -30 <= it <= 30

// `nudge` is in centimeters a second. A foot may ride up a lip of 8 cm, as it does on the soil, and
// the soil under that lip may be 2 cm lower.
test "a boulder beside a landed ship's foot never throws it, tilts it or costs its landing" (
  model: Model,
  slope: Percent,
  nudge: Percent,
  rock: Rock,
) {
  (bare, side) = (sloping(F32(slope) / 200), each(sides))
  var ship = Ship { model, at: vec2(32, 6 + model.stature()) }, landing = Landing()
  for _ in 0..300 { ship.step(Command {}, bare) }
  lot = beside_foot(bare, ship, side, rock)
  if lot.surface(ship.foot(side, bare).x) != ship.foot(side, bare).y { return }
  for _ in 0..45 { landing.watch(ship.stance(lot), lot.soil, lot.boulders) }
  ship.velocity.x += F32(nudge) / 100
  for _ in 0..20 * 60 {
    ship.step(Command {}, lot)
    landing.watch(ship.stance(lot), lot.soil, lot.boulders)
    foot = ship.foot(side, lot)
    expect foot.y - bare.surface(foot.x) < 0.101
    expect landing.counts() and ship.angle.abs() < 0.07
  }
}

// Each step may bring a foot down on a boulder, but not up onto one.
test "however a ship slides, spins or is flown between two boulders, no foot jumps" (
  model: Model,
  rocks: (Rock, Rock),
  motion: (Percent, Percent, Percent),
  altitude: Percent,
  command: (Bool, Percent),
) {
  var ship = Ship {
    model,
    at: vec2(32, 6.2 + model.stature() + F32(altitude) / 100),
    velocity: vec2(F32(motion.0) / 5, F32(motion.1) / 15),
    spin: F32(motion.2) / 20,
  }

  lot = beside_foot(beside_foot(sloping(0), ship, -1, rocks.0), ship, 1, rocks.1)
  for _ in 0..240 {
    before = copy ship
    ship.step(Command { thrust: if command.0 { 0.4 } else { 0 }, steer: F32(command.1) / 30 }, lot)
    if ship.is_broken() { return }
    for side in sides {
      (was, now) = (before.unloaded_foot(side), ship.unloaded_foot(side))
      expect lot.surface(now.x) <= max(was.y, lot.surface(was.x)) + 0.081
    }
  }
}
