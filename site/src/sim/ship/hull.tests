type Speed = Int where -8 <= it <= 8

// Each pose has one hull a centimeter into the other, where the surface faces along `normal`.
test "a blow's speed is how fast two hulls close, and not how fast they slide or drift" (
  first: Model,
  second: Model,
  closing: Speed,
  sliding: Speed,
  drift: (Speed, Speed),
) {
  rim_to_rim = first.radius + second.radius
  (normal, apart) = each(
    (vec2(1, 0), rim_to_rim),
    (vec2(-1, 0), rim_to_rim),
    (vec2(0, 1), 0.6 * first.radius + 0.28 * second.radius),
  )
  struck = Ship { model: first, at: vec2(32, 8), velocity: vec2(F32(drift.0), F32(drift.1)) }
  velocity = struck.velocity - normal * F32(closing) + normal.perpendicular() * F32(sliding)
  striker = Ship { model: second, at: struck.at + normal * (apart - 0.01), velocity }
  expect striker.blow_speed(struck).is_near(F32(max(closing, 0)), 0.001)
  expect struck.blow_speed(striker) == striker.blow_speed(struck)
  expect Ship { ..striker, at: striker.at + normal * 0.02 }.blow_speed(struck) == 0
}

test "a rim that swings down on a roof strikes it as fast as the rim moves" {
  camper = Ship { model: :camper, at: vec2(32, 8) }
  swinging = Ship { model: :runabout, at: vec2(34.1, 9.11), spin: 1 }
  expect swinging.blow_speed(camper).is_near(2.1, 0.001)
}
