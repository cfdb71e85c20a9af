import shading { Vec2, vec2 }
import test_tabs { BrowserTab, TestColor, css, open_blank_tab, open_tab, wait }
import ./rules/ground
import ./rules/soil { Soil }

with test_tabs

const window_width = 640
const window_height = 400

fn open_with_gpu() -> BrowserTab {
  tab = open_blank_tab()
  tab.add_gpu()
  tab.resize(window_width, window_height)
  tab.visit("/")
  wait(50ms)
  tab
}

// The color that's drawn for a place in the world.
fn seen_at(tab: BrowserTab, place: Vec2) -> TestColor {
  frame = Camera {}.frame(F32(window_width) / window_height)
  uv = (place - frame.top_left) / frame.size
  tab.color_at(css("canvas"), F64(uv.x) * window_width, F64(uv.y) * window_height)
}

// Tells the soils apart by their hues, which the lighting leaves alone.
fn looks_like(color: TestColor, soil: Soil) -> Bool {
  (r, g, b) = (Int(color.r), Int(color.g), Int(color.b))
  match soil {
    :dust => min(r, min(g, b)) > 130 and b > g
    :grit => r > g + 15 and g > b + 40
    :rust => r > g + 60 and (g - b).abs() < 25
    :ice => g > r + 40 and b > r + 40
    :clay => b > r + 20 and r > g + 15 and b > 70
    :bedrock => max(r, max(g, b)) < 55
  }
}

// The middle of a soil's layer in fresh ground.
fn middle_of_layer(world: World, soil: Soil, x: F32) -> Vec2 {
  grains = world.lot.soil.columns[ground.nearest_column(x)]
  top = grains.find_last_where(grain => grain == soil) else panic("a layer is missing")
  thickness = min(grains.count(grain => grain == soil), 30)
  vec2(x, F32(top - thickness / 2) * ground.grain_height)
}

test "the first screen shows each layer of soil, the boulders in them, and the planet" {
  set_time_limit(3m)
  tab = open_with_gpu()
  world = World(1)
  for soil in Soil.all {
    color = seen_at(tab, middle_of_layer(world, soil, 22.5))
    expect Soil.all.filter(other => looks_like(color, other)) == [soil]
  }

  for rock in world.lot.boulders.filter(rock => 18 < rock.at.x < 46) {
    color = seen_at(tab, rock.at)
    expect color.b > color.r + 10 and (Int(color.r) - color.g).abs() < 12 and 35 < color.g < 110
  }

  planet = tab.color_at(css("canvas"), 462, 100)
  expect planet.r > 150 and planet.r > planet.b + 30
  expect tab.color_at(css("canvas"), 600, 30).g < 50
}

test "a saucer is drawn where it is, in its own paint, with its pilot and its feet" {
  set_time_limit(3m)
  tab = open_with_gpu()
  world = World(1)
  (red, green) = (world.arriving().ship, world.visitors[2].ship)
  red_hull = seen_at(tab, red.place_of(vec2(0.6, 0.25)))
  expect red_hull.r > 150 and red_hull.g < 100
  green_hull = seen_at(tab, green.place_of(vec2(0.6, 0.25)))
  expect green_hull.g > 130 and green_hull.r < 100

  cheek = seen_at(tab, red.place_of(vec2(-0.25, 0.63)))
  expect cheek.g > cheek.r + 40 and cheek.g > cheek.b + 40
  for side in [F32(-1), 1] {
    expect seen_at(tab, red.foot(side, world.lot) + vec2(0, 0.08)).g > 100
    expect seen_at(tab, red.foot(side, world.lot) - vec2(0, 0.4)).g < 90
  }
}

test "a browser with no GPU is told so" {
  expect open_tab("/").is_visible("This page needs WebGPU.")
}
