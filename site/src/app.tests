import shading { Vec2, vec2 }
import test_tabs { BrowserTab, TestColor, css, open_blank_tab, open_tab, wait }
import ./rules/ground
import ./rules/soil { Soil }

with test_tabs

const window_width = 640
const window_height = 400

fn open_with_gpu() -> BrowserTab {
  tab = open_blank_tab()
  tab.add_gpu()
  tab.resize(window_width, window_height)
  tab.visit("/")
  wait(50ms)
  tab
}

// Lets time pass without drawing, which is slow in a test, and then draws again.
fn skip(tab: BrowserTab, time: Duration) {
  tab.set_gpu_drawing(false)
  wait(time - 50ms)
  tab.set_gpu_drawing(true)
  wait(50ms)
}

// The page's world after it has been left alone for this long. It takes the same steps every time.
fn world_after(seconds: Int) -> World {
  var world = World(1)
  for _ in 0..seconds * 60 + 2 { world.step(:idle) }
  world
}

// The color that's drawn for a place in the world.
fn seen_at(tab: BrowserTab, place: Vec2) -> TestColor {
  frame = Camera {}.frame(F32(window_width) / window_height)
  uv = (place - frame.top_left) / frame.size
  tab.color_at(css("canvas"), F64(uv.x) * window_width, F64(uv.y) * window_height)
}

// Tells the soils apart by their hues, which the lighting leaves alone.
fn looks_like(color: TestColor, soil: Soil) -> Bool {
  (r, g, b) = (Int(color.r), Int(color.g), Int(color.b))
  match soil {
    :dust => min(r, min(g, b)) > 130 and b > g
    :grit => r > g + 15 and g > b + 40
    :rust => r > g + 60 and (g - b).abs() < 25
    :ice => g > r + 40 and b > r + 40
    :clay => b > r + 20 and r > g + 15 and b > 70
    :bedrock => max(r, max(g, b)) < 55
  }
}

// The middle of a soil's layer in fresh ground.
fn middle_of_layer(world: World, soil: Soil, x: F32) -> Vec2 {
  grains = world.lot.soil.columns[ground.nearest_column(x)]
  top = grains.find_last_where(grain => grain == soil) else panic("a layer is missing")
  thickness = min(grains.count(grain => grain == soil), 30)
  vec2(x, F32(top - thickness / 2) * ground.grain_height)
}

test "the first screen shows each layer of soil, the boulders in them, and the planet" {
  set_time_limit(3m)
  tab = open_with_gpu()
  world = World(1)
  for soil in Soil.all {
    color = seen_at(tab, middle_of_layer(world, soil, 22.5))
    expect Soil.all.filter(other => looks_like(color, other)) == [soil]
  }

  for rock in world.lot.boulders.filter(rock => 18 < rock.at.x < 46) {
    color = seen_at(tab, rock.at)
    expect color.b > color.r + 10 and (Int(color.r) - color.g).abs() < 12 and 35 < color.g < 110
  }

  planet = tab.color_at(css("canvas"), 462, 100)
  expect planet.r > 150 and planet.r > planet.b + 30
  expect tab.color_at(css("canvas"), 600, 30).g < 50
}

test "a saucer is drawn where it is, in its own paint, with its pilot and its feet" {
  set_time_limit(3m)
  tab = open_with_gpu()
  world = World(1)
  (red, green) = (world.arriving().ship, world.visitors[2].ship)
  red_hull = seen_at(tab, red.place_of(vec2(0.6, 0.25)))
  expect red_hull.r > 150 and red_hull.g < 100
  green_hull = seen_at(tab, green.place_of(vec2(0.6, 0.25)))
  expect green_hull.g > 130 and green_hull.r < 100

  cheek = seen_at(tab, red.place_of(vec2(-0.25, 0.63)))
  expect cheek.g > cheek.r + 40 and cheek.g > cheek.b + 40
  for side in [F32(-1), 1] {
    expect seen_at(tab, red.foot(side, world.lot) + vec2(0, 0.08)).g > 100
    expect seen_at(tab, red.foot(side, world.lot) - vec2(0, 0.4)).g < 90
  }
}

test "a hovering ship's flame, its gas, its spray and its crater all show" {
  set_time_limit(3m)
  tab = open_with_gpu()
  world = world_after(6)
  nozzle = world.arriving().ship.nozzle()
  floor = vec2(nozzle.x, world.lot.surface(nozzle.x))
  expect looks_like(seen_at(tab, floor + vec2(0, 0.35)), :grit)

  skip(tab, 6s)
  flame = seen_at(tab, nozzle - vec2(0, 0.25))
  expect flame.r > 200 and flame.b > 240

  // Gas glows along the crater's floor on both sides, between the specks that it carries.
  for side in [F32(-1), 1] {
    places = List.filled_by(5, k => floor + vec2(side * (1 + F32(k) * 0.15), 0.7))
    expect places.count(place => seen_at(tab, place).b > 150) >= 3
  }

  expect not looks_like(seen_at(tab, floor + vec2(0, 0.35)), :grit)

  // The sky has nothing golden in it but flying grit.
  high_grit = world.lot.soil.airborne.filter(grain => grain.soil == :grit and grain.at.y > 9.5)
  samples = high_grit[..12].map(grain => seen_at(tab, grain.at))
  expect samples.count(color => color.r > color.b) >= 8
}

test "a browser with no GPU is told so" {
  expect open_tab("/").is_visible("This page needs WebGPU.")
}
