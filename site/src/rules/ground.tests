// Level ground, whose columns all have these grains from the bottom up.
pub fn level(grains: [Soil]) -> Ground { Ground(List.filled(column_count, grains.list())) }

// Blows a column's top grain loose, and sends it to a place at this velocity.
pub fn throw(edit ground: Ground, column: Column, at: Vec2, velocity: Vec2) {
  ground.scour(column, 100, velocity)
  ground.airborne[ground.airborne.size - 1].at = at
}

const still = vec2(0, 0)

test "exhaust strips the dust, and stops at grit that it can't beat" {
  var ground = level([:bedrock, :dust, :grit, :dust, :dust])
  for _ in 0..10 { ground.scour(7, Soil.grit.resistance, still) }
  expect ground.columns[7] == [:bedrock, :dust, :grit]
  expect ground.airborne.map(grain => grain.soil) == [:dust, :dust]

  for _ in 0..10 { ground.scour(7, 1000, still) }
  expect ground.columns[7] == [:bedrock] and ground.loosened == 4
}

test "a grain starts from the top of its column" {
  var ground = level([:grit, :grit, :dust])
  ground.scour(20, 100, vec2(1, 2))
  expect (ground.airborne[0].at - vec2(2.05, 0.06)).length() < 0.001
}

test "a grain lands where it has got to, or is counted as gone past either edge" {
  var ground = level([:rust])
  for column, x in [F32(0.0), 63.99, -0.01, 64.01] {
    throw(edit ground, 100 + column, vec2(x, 0), still)
    ground.land(0)
  }

  expect ground.columns[0].size == 2 and ground.columns[639].size == 2
  expect ground.landed == 2 and ground.gone == [0, 0, 2, 0, 0, 0]
}
