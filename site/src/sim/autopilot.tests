import ../rules/landing { Landing }
import ./ship { Model }

data Arrival { ship: Ship, depth_dug: F32, has_landed: Bool }

// Lets a pilot bring a ship down at x = 32, from high up and off to one side.
fn arrive(model: Model, temper: Temper) -> Arrival {
  var lot = Lot(1), landing = Landing(), pilot = Autopilot(temper)
  var ship = Ship { model, at: vec2(24, 22) }
  for _ in 0..28 * 60 {
    ship.stir(edit lot.exhaust)
    lot.step()
    ship.step(pilot.land(ship, 32, landing.counts(), lot), lot)
    landing.watch(ship.stance(lot), lot.soil, lot.boulders)
  }

  Arrival { ship, depth_dug: lot.depth_dug(32), has_landed: landing.counts() }
}

test "a careful pilot lands any model gently, where it was told to" {
  arrival = arrive(each(Model.scooter, Model.runabout, Model.camper, Model.hauler), :careful)
  expect arrival.has_landed and arrival.ship.strain < 0.4
  expect (arrival.ship.at.x - 32).abs() < 0.5
}

test "hovering digs the deeper hole, and dropping strains the legs more" {
  (nervous, hasty) = (arrive(:runabout, :nervous), arrive(:runabout, :hasty))
  expect nervous.has_landed and hasty.has_landed
  expect nervous.depth_dug > hasty.depth_dug + 0.6
  expect hasty.ship.strain > nervous.ship.strain + 0.3
}

test "a reckless pilot breaks the legs" {
  arrival = arrive(:runabout, :reckless)
  expect arrival.ship.is_broken() and not arrival.has_landed
}

test "a pilot whose landing doesn't count tries again somewhere else" {
  lot = Lot(1)
  var pilot = Autopilot(:careful), places = List<F32>()
  var ship = Ship { model: :runabout, at: vec2(32, 10) }
  for _ in 0..30 * 60 {
    was_down = ship.clearance(lot) < 0.01
    ship.step(pilot.land(ship, 32, false, lot), lot)
    if was_down and ship.clearance(lot) >= 0.01 { places.push(ship.at.x) }
  }

  expect places.size == 2 and (places[0] - places[1]).abs() > 0.9
}
