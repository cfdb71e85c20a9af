import ./ground
import ./soil { Soil }

// Ground that's 4 m deep, with a V-shaped crater 2 m deep whose bottom is at x = 30.
fn cratered() -> Ground {
  Ground(
    List.filled_by(640, column => List.filled(min(200, 100 + 3 * (column - 300).abs()), Soil.grit))
  )
}

fn after_settling(take boulders: List<Boulder>) -> List<Boulder> {
  soil = cratered()
  for _ in 0..900 { settle_all(edit boulders, soil, 1.0 / 60) }
  boulders
}

test "a buried boulder stays where it is, even under a slope" {
  buried = Boulder { at: vec2(28, 2), radius: 0.6 }
  expect after_settling([buried]) == [buried]
}

test "an undermined boulder rolls down into the crater" {
  rolled = after_settling([Boulder { at: vec2(28, 3.8), radius: 0.6 }])[0]
  expect (rolled.at.x - 30).abs() < 0.4 and 2.2 < rolled.at.y < 2.6
  expect rolled.turn < -2
}

test "two boulders that roll into one crater don't overlap" {
  rolled = after_settling([
    Boulder { at: vec2(28, 3.8), radius: 0.6 },
    Boulder { at: vec2(32, 3.8), radius: 0.5 },
  ])
  expect 1.09 < (rolled[0].at - rolled[1].at).length() < 1.2
}

test "a boulder's top is round" {
  boulder = Boulder { at: vec2(10.05, 2), radius: 0.5 }
  expect (boulder.top_mm(100) else 0) is 2499..=2500
  expect (boulder.top_mm(103) else 0) is 2399..=2400
  expect boulder.top_mm(106) is none and boulder.top_mm(94) is none
}
