import ../rules/landing { Landing }

// A ship that's upright and still at x, with its legs set for the slope and its feet `gap` above
// it.
pub fn standing(model: Model, x: F32, lot: Lot, gap: F32 = 0) -> Ship {
  floor = sides.sum(side => lot.surface(x + side * model.half_stance())) / 2
  leveling = model.unevenness_at(x, lot) / 2
  Ship { model, at: vec2(x, floor + model.stature() + gap), leveling }
}

// A runabout whose feet are this far above the middle of the lot.
fn hovering(lot: Lot, altitude: F32) -> Ship {
  Ship { model: :runabout, at: vec2(32, lot.surface(32) + Model.runabout.stature() + altitude) }
}

// Gives the same command for a while, and returns whether the ship has then landed.
fn fly(edit ship: Ship, edit lot: Lot, command: Command, seconds: Int) -> Bool {
  var landing = Landing()
  for _ in 0..seconds * 60 {
    ship.stir(edit lot.exhaust)
    lot.step()
    ship.step(command, lot)
    landing.watch(ship.stance(lot), lot.soil, lot.boulders)
  }

  landing.counts()
}

test "a longer drop strains the legs more, until they break and the landing doesn't count" {
  var lot = Lot(1)
  var low = hovering(lot, 0.3), high = hovering(lot, 2.5), too_high = hovering(lot, 6)
  expect fly(edit low, edit lot, Command {}, 6) and 0.15 < low.strain < 0.35
  expect fly(edit high, edit lot, Command {}, 8) and 0.65 < high.strain < 0.85
  expect not fly(edit too_high, edit lot, Command {}, 8) and too_high.is_broken()

  // The wreck lies on its belly, and its engine is dead.
  _ = fly(edit too_high, edit lot, Command { thrust: 1 }, 2)
  expect 0.4 < too_high.at.y - lot.surface(32) < 0.8 and lot.soil.loosened == 0
}

test "thrust lifts the ship and digs under it, and steering moves it across" {
  steer = each(-1, 1)
  var lot = Lot(1)
  var ship = hovering(lot, 0)
  expect not fly(edit ship, edit lot, Command { thrust: 1, steer: F32(steer) }, 2)
  expect ship.clearance(lot) > 3 and (ship.at.x - 32) * F32(steer) > 3
  expect lot.depth_dug(32) > 0.1
}

test "a ship that stands on the ground with its engine running hasn't landed" {
  var lot = Lot(1)
  var ship = hovering(lot, 0)
  expect not fly(edit ship, edit lot, Command { thrust: 0.05 }, 4)
  expect ship.clearance(lot) < 0.001
}

test "a ship can't be flown off the side of the map" {
  (steer, limit) = each((F32(-1), F32(2.1)), (F32(1), F32(61.9)))
  var lot = Lot(1)
  var ship = hovering(lot, 12)
  _ = fly(edit ship, edit lot, Command { thrust: 0.45, steer }, 12)
  expect ship.at.x == limit
}

test "a nozzle that's almost on the ground digs right under itself" {
  var lot = Lot(1)
  ship = Ship { ..hovering(lot, -0.3), throttle: 0.25 }
  for _ in 0..120 {
    ship.stir(edit lot.exhaust)
    lot.step()
  }

  expect lot.depth_dug(32) > 0.3
}
