import shading { vec2 }
import ./ground

// Ground whose surface is at 60 mm.
fn three_deep() -> Ground { ground.level([:grit, :dust, :dust]) }

fn stance_at(left_mm: Int, right_mm: Int, is_still: Bool = true) -> Stance {
  Stance {
    left: Foot { column: 100, height_mm: left_mm },
    right: Foot { column: 130, height_mm: right_mm },
    is_still,
  }
}

fn after_holding(
  stance: Stance,
  soil: Ground,
  boulders: [Boulder] = [],
  steps: Int = 45,
) -> Landing {
  var landing = Landing()
  for _ in 0..steps { landing.watch(stance, soil, boulders) }
  landing
}

test "a landing counts once the ship has stood still for long enough" {
  expect after_holding(stance_at(60, 60), three_deep()).counts()
  expect not after_holding(stance_at(60, 60), three_deep(), steps: 44).counts()
  expect not after_holding(stance_at(60, 60, is_still: false), three_deep()).counts()
}

test "a foot in the air, under the ground or missing doesn't count" {
  expect not after_holding(stance_at(60, 80), three_deep()).counts()
  expect not after_holding(stance_at(40, 60), three_deep()).counts()
  expect not after_holding(Stance { ..stance_at(60, 60), left: none }, three_deep()).counts()
}

test "a landing stops counting when the soil is blown from under a foot" {
  var soil = three_deep()
  var landing = after_holding(stance_at(60, 60), soil)
  soil.scour(130, 100, vec2(0, 0))
  landing.watch(stance_at(60, 60), soil, [])
  expect not landing.counts()
  expect after_holding(stance_at(60, 40), soil).counts()
}

test "a foot can stand on a boulder, and not inside one" {
  boulders = [Boulder { at: vec2(10.05, 0), radius: 0.5 }]
  expect after_holding(stance_at(500, 60), three_deep(), boulders).counts()
  expect not after_holding(stance_at(60, 60), three_deep(), boulders).counts()
}
