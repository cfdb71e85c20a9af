import ../lot { terraced }

test "on a crater's wall, the legs take up about 14 degrees of the slope" {
  var lot = Lot(1)
  var digger = hovering(lot, 1)
  _ = fly(edit digger, edit lot, Command { thrust: 0.4 }, 4)
  var ship = Ship { model: :runabout, at: vec2(34.2, lot.surface(35.8) + 1.5) }
  expect fly(edit ship, edit lot, Command {}, 10)
  stride = ship.foot(1, lot) - ship.foot(-1, lot)
  expect 0.22 < stride.y.atan2(stride.x) - ship.angle < 0.3
}

test "each model's legs break at its own speed" {
  lot = terraced(4000, 4000)
  for (model, speed) in [
    (Model.scooter, 4.6),
    (Model.runabout, 4.2),
    (Model.camper, 3.8),
    (Model.hauler, 3.4),
  ] {
    for excess in [F32(-0.1), 0.1] {
      var ship = Ship {
        model,
        at: vec2(32, 4 + model.stature()),
        velocity: vec2(0, -F32(speed) - excess),
      }

      for _ in 0..10 { ship.step(Command {}, lot) }
      expect ship.is_broken() == (excess > 0)
    }
  }
}

test "a ship is down only if it's whole, with one foot on the ground and the other near it" {
  flat = terraced(4000, 4000)
  standing = hovering(flat, 0)
  expect standing.is_down(flat) and hovering(flat, -0.4).is_down(flat)
  expect not hovering(flat, 0.05).is_down(flat)
  expect not Ship { ..standing, strain: 1 }.is_down(flat)
  expect not Ship { ..hovering(flat, -3), angle: 3 }.is_down(flat)
  expect Ship { ..standing, velocity: vec2(0, -4) }.is_down(flat)
  expect not Ship { ..standing, velocity: vec2(0, -4.3) }.is_down(flat)
  expect standing.is_down(terraced(3920, 4000)) and standing.is_down(terraced(4000, 3920))
  expect not standing.is_down(terraced(3880, 4000)) and not standing.is_down(terraced(4000, 3880))
}
