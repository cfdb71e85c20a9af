import ./ground
import ./soil { Soil }

// Ground that's 4 m deep, with a V-shaped crater 2 m deep whose bottom is at x = 30.
fn cratered() -> Ground {
  Ground(
    List.filled_by(640, column => List.filled(min(200, 100 + 3 * (column - 300).abs()), Soil.grit))
  )
}

fn after_settling(take boulders: List<Boulder>) -> List<Boulder> {
  soil = cratered()
  for _ in 0..900 { settle_all(edit boulders, soil, 1.0 / 60) }
  boulders
}

test "a buried boulder stays where it is, even under a slope" {
  buried = Boulder { at: vec2(28, 2), radius: 0.6 }
  expect after_settling([buried]) == [buried]
}

test "an undermined boulder rolls down into the crater" {
  rolled = after_settling([Boulder { at: vec2(28, 3.8), radius: 0.6 }])[0]
  expect (rolled.at.x - 30).abs() < 0.4 and 2.2 < rolled.at.y < 2.6
  expect rolled.turn < -2
}

test "two boulders that roll into one crater don't overlap" {
  rolled = after_settling([
    Boulder { at: vec2(28, 3.8), radius: 0.6 },
    Boulder { at: vec2(32, 3.8), radius: 0.5 },
  ])
  expect 1.09 < (rolled[0].at - rolled[1].at).length() < 1.2
}

test "a boulder's top is round" {
  boulder = Boulder { at: vec2(10.05, 2), radius: 0.5 }
  expect (boulder.top_mm(100) else 0) is 2499..=2500
  expect (boulder.top_mm(103) else 0) is 2399..=2400
  expect boulder.top_mm(106) is none and boulder.top_mm(94) is none
}

type Centimeters = Int where 0 <= it <= 6400
type Radius = Int where 25 <= it <= 80

// The landing's proof takes this height as given.
test "a boulder's top is on its circle, over just the columns that it covers" (
  x: Centimeters,
  radius: Radius,
) {
  boulder = Boulder { at: vec2(F32(x) / 100, 3), radius: F32(radius) / 100 }
  for column in 0..640 {
    across_mm = (column * 100 + 50 - x * 10).abs()
    if across_mm > radius * 10 { expect boulder.top_mm(column) is none }
    if across_mm < radius * 10 {
      up_mm = (boulder.top_mm(column) else -1) - 3000
      expect up_mm > 0
        and (F64(across_mm * across_mm + up_mm * up_mm).sqrt() - F64(radius * 10)).abs() < 1.1
    }
  }
}
