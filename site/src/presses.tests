import ./sim/ship { Model, sides }

// These are the tips of each model's dome and load, as saucer.stet draws them, in its radii.
table tips_of(model: Model) -> [Vec2; 2] {
  :scooter  => [vec2(0, 0.75), vec2(0.4, 0.59)]
  :runabout => [vec2(0, 0.67), vec2(0.9, 0.4)]
  :camper   => [vec2(0, 0.59), vec2(-0.72, 0.5)]
  :hauler   => [vec2(0, 0.53), vec2(0.71, 0.39)]
}

test "however it leans, a ship covers all that's drawn of it, and nothing half a meter away" {
  (model, side) = (each(Model.all), each(sides))
  ship = Ship { model, at: vec2(32, 24), angle: each(F32(0), 0.3, -2) }
  (rim, foot) = (vec2(model.radius, 0), vec2(0.78 * model.radius + 0.3, -model.stature()))
  for point in tips_of(model).map(tip => tip * model.radius) + [rim, foot] {
    expect covers(ship, ship.place_of(point * vec2(side, 1)))
  }

  for point in [rim + vec2(0.5, 0), foot - vec2(0, 0.5), vec2(0, model.stature() + 0.5)] {
    expect not covers(ship, ship.place_of(point * vec2(side, 1)))
  }
}
