import ../rules/soil { Soil }

const tick: F32 = 1.0 / 60

// The gas after a nozzle in the middle of the map has blown for a second at ground that's 4 m deep.
fn jet_from(altitude: F32) -> Gas {
  var gas = Gas()
  gas.fit_to(ground.level(List.filled(200, Soil.dust)))
  for _ in 0..60 {
    gas.blow(vec2(32, 4 + altitude), vec2(0, -1), 0.9, 1.3)
    gas.step(tick)
  }

  gas
}

test "a jet goes down, and spreads both ways along the ground" {
  gas = jet_from(4)
  expect gas.at(vec2(32, 6.5)).velocity().y < -15
  (left, right) = (gas.at(vec2(28, 4.4)), gas.at(vec2(36, 4.4)))
  expect left.velocity().x < -8 and right.velocity().x > 8
  expect left.mass.is_near(right.mass, 0.001)
  expect right.mass > 5 * gas.at(vec2(36, 8)).mass
}

test "no gas gets into the ground, and no cell has less than none" {
  gas = jet_from(1)
  expect gas.mass[..8 * columns].all(mass => mass == 0)
  expect gas.mass.all(mass => mass >= 0)
  expect gas.momentum_x.all(F32.is_finite) and gas.momentum_y.all(F32.is_finite)
}

test "the stress falls off with altitude and with distance" {
  (low, high) = (jet_from(2), jet_from(14))
  expect low.stress_on(vec2(32, 4)) > Soil.clay.resistance
  expect low.stress_on(vec2(44, 4)) < Soil.dust.resistance
  expect high.stress_on(vec2(32, 4)) < Soil.dust.resistance
}

test "the gas is all gone soon after the engine stops" {
  var gas = jet_from(3)
  for _ in 0..240 { gas.step(tick) }
  expect gas.mass.all(mass => mass == 0)
}

test "a nozzle that's off the grid adds nothing" {
  var gas = Gas()
  for at in [vec2(-5, 10), vec2(70, 10), vec2(30, 90)] { gas.blow(at, vec2(0, -1), 0.9, 1) }
  expect gas.mass.all(mass => mass == 0)
}
