import ./lot { tick }

// Flies the loose grains in a vacuum, under the same stress everywhere.
fn drift(edit soil: Ground, steps: Int, stress: Stress = 0) {
  (stresses, vacuum) = (List.filled(column_count, stress), Gas())
  var rng = random.new(1)
  for _ in 0..steps { fly(edit soil, stresses, vacuum, edit rng, tick) }
}

// Level grit, 1 m deep.
fn plain() -> Ground { ground.level(List.filled(50, Soil.grit)) }

test "a grain flies in an arc, and lands only when that meets the ground" {
  // Going up at 2 m/s from 3 m above the ground, it peaks after a second and is down after three.
  var soil = plain()
  ground.throw(edit soil, 0, vec2(10.05, 4), vec2(1, 2))
  drift(edit soil, 60)
  expect (soil.airborne[0].at - vec2(11.05, 5)).length() < 0.02
  drift(edit soil, 119)
  expect soil.landed == 0
  drift(edit soil, 1)
  expect soil.airborne.is_empty() and soil.columns[130].size == 51
}

test "a grain that's a millimeter up stays in the air" {
  var soil = plain()
  ground.throw(edit soil, 0, vec2(10.05, 1.0016), vec2(0, 0))
  drift(edit soil, 1)
  expect soil.landed == 0
  drift(edit soil, 1)
  expect soil.columns[100].size == 51
}

test "each grain takes one step, even as others land around it" {
  var soil = plain()
  for k in 0..6 {
    ground.throw(edit soil, k, vec2(10 + F32(k), if k % 2 == 0 { 1 } else { 5 }), vec2(6, 0))
  }

  drift(edit soil, 1)
  expect soil.landed == 3
  expect soil.airborne.map(grain => (grain.at.x * 10).round().to_int_clamped()).sorted()
    == [111, 131, 151]
}

test "a grain that flies far above the picture comes back, and one that crosses a side is gone" {
  var soil = plain()
  ground.throw(edit soil, 0, vec2(10.05, 30), vec2(0, 20))
  ground.throw(edit soil, 1, vec2(0.5, 30), vec2(-1, 0))
  ground.throw(edit soil, 2, vec2(63.5, 30), vec2(1, 0))
  drift(edit soil, 29)
  expect soil.airborne.size == 3
  drift(edit soil, 2)
  expect soil.airborne.size == 1 and soil.gone[Int(Soil.grit)] == 2
  drift(edit soil, 22 * 60)
  expect soil.columns[100].size == 51
}

test "a grain skips on where the exhaust would lift it, and otherwise settles" {
  stress = each(Soil.grit.resistance, Soil.grit.resistance + 1)
  var soil = plain()
  ground.throw(edit soil, 0, vec2(10.05, 1), vec2(0, -3))
  drift(edit soil, 1, stress: stress)
  if stress == Soil.grit.resistance {
    expect soil.columns[100].size == 51
  } else {
    expect soil.airborne[0].at == vec2(10.05, 1) and soil.airborne[0].velocity.y > 0
  }
}

test "a grain that comes down beside a pit rolls into it" {
  pit = each(99, 101)
  var soil = Ground(
    List.filled_by(
      column_count,
      column => List.filled(if column == pit { 48 } else { 50 }, Soil.grit),
    )
  )
  ground.throw(edit soil, 0, vec2(10.05, 1), vec2(0, -3))
  drift(edit soil, 1)
  expect soil.landed == 0
  drift(edit soil, 2)
  expect soil.columns[100].size == 50 and soil.columns[pit].size == 49
}

test "a grain bounces off a hull and flies on" {
  var soil = plain()
  ground.throw(edit soil, 0, vec2(10, 5.9), vec2(0, -6))
  hits = deflect(edit soil, Ship { model: :runabout, at: vec2(10, 5) }, tick)
  expect hits.size == 1 and soil.airborne[0].velocity.y > 1
  expect (soil.airborne[0].at - vec2(10, 6)).length() < 0.001
}

test "the exhaust carries dust more readily than clay" {
  var wind = Gas()
  wind.blow(vec2(20, 10), vec2(1, 0), 0.5, 1)
  grain = Grain { soil: :dust, at: vec2(20, 10), velocity: vec2(0, 0), thrower: none, seed: 0.5 }
  dust = blown_velocity(grain, wind, tick)
  clay = blown_velocity(Grain { ..grain, soil: :clay }, wind, tick)
  expect clay.x > 0 and dust.x > 2 * clay.x
}
