// What the GPU draws.
import shading { Vec2, vec2 }
import test_tabs { BrowserTab, TestColor, css }
import ../game { Game, run }
import ../rules/ground
import ../rules/soil { Soil }
import ../sim/bays
import ../sim/ship { Command }
import ../sim/world { World, camper, zib }
import ./tabs { open_page, skip }
import ./twins { canvas_of, follow, in_window, opened_twin, skip_with }

with test_tabs

// The color that's drawn for a place in the world.
fn seen_at(tab: BrowserTab, twin: Game, place: Vec2) -> TestColor {
  canvas = canvas_of(tab)
  (x, y) = in_window(place, canvas, twin)
  tab.color_at(css("canvas"), x - canvas.x, y - canvas.y)
}

// Tells the soils apart by their hues, which the lighting leaves alone.
fn looks_like(color: TestColor, soil: Soil) -> Bool {
  (r, g, b) = (Int(color.r), Int(color.g), Int(color.b))
  match soil {
    :dust => min(r, min(g, b)) > 130 and b > g
    :grit => r > g + 15 and g > b + 40
    :rust => r > g + 60 and (g - b).abs() < 25
    :ice => g > r + 40 and b > r + 40
    :clay => b > r + 20 and r > g + 15 and b > 70
    :bedrock => max(r, max(g, b)) < 55
  }
}

// The middle of a soil's layer in fresh ground.
fn middle_of_layer(world: World, soil: Soil, x: F32) -> Vec2 {
  grains = world.lot.soil.columns[ground.nearest_column(x)]
  top = grains.find_last_where(grain => grain == soil) else panic("a layer is missing")
  thickness = min(grains.count(grain => grain == soil), 30)
  vec2(x, F32(top - thickness / 2) * ground.grain_height)
}

// The camper's paint is green, and dust and grit both have more red in them than that.
fn scuffs_on_camper(tab: BrowserTab, twin: Game) -> Int {
  ship = twin.world.visitors[camper].ship
  places =
    List.filled_by(24, k => ship.place_of(vec2(1.1 + F32(k / 2) * 0.07, 0.12 + F32(k % 2) * 0.12)))
  places.count(place => seen_at(tab, twin, place).r > 120)
}

fn is_camper_crying_out(tab: BrowserTab, twin: Game) -> Bool {
  color = seen_at(tab, twin, twin.world.visitors[camper].ship.place_of(vec2(0, 2.25)))
  color.r > 230 and color.b < 120
}

fn is_red_hull(color: TestColor) -> Bool { color.r > 150 and color.g < 110 }

test "the first screen shows each layer of soil, the boulders in them, the planet and the diner" {
  set_time_limit(12m)
  tab = open_page(is_drawn: true)
  twin = opened_twin()
  world = twin.world
  for soil in Soil.all {
    color = seen_at(tab, twin, middle_of_layer(world, soil, 22.5))
    expect Soil.all.filter(other => looks_like(color, other)) == [soil]
  }

  for rock in world.lot.boulders.filter(rock => 17 < rock.at.x < 41) {
    color = seen_at(tab, twin, rock.at)
    expect color.b > color.r + 10 and (Int(color.r) - color.g).abs() < 12 and 35 < color.g < 110
  }

  planet = tab.color_at(css("canvas"), 462, 100)
  expect planet.r > 150 and planet.r > planet.b + 30
  expect tab.color_at(css("canvas"), 600, 30).g < 50

  // This is the middle bar of the E in the diner's sign.
  neon = seen_at(tab, twin, vec2(19.62, 12))
  expect neon.r > 200 and neon.r > Int(neon.g) + 40
}

test "a saucer is drawn where it is, in its own paint, with its pilot and its feet" {
  set_time_limit(12m)
  tab = open_page(is_drawn: true)
  twin = opened_twin()
  world = twin.world
  expect tab.is_visible("5 parked")
  (red, green) = (world.arriving().ship, world.visitors[camper].ship)
  red_hull = seen_at(tab, twin, red.place_of(vec2(0.6, 0.25)))
  expect red_hull.r > 150 and red_hull.g < 100
  green_hull = seen_at(tab, twin, green.place_of(vec2(0.6, 0.25)))
  expect green_hull.g > 130 and green_hull.r < 100

  cheek = seen_at(tab, twin, red.place_of(vec2(-0.25, 0.63)))
  expect cheek.g > cheek.r + 40 and cheek.g > cheek.b + 40
  for side in [F32(-1), 1] {
    expect seen_at(tab, twin, red.foot(side, world.lot) + vec2(0, 0.08)).r > 110
    expect seen_at(tab, twin, red.foot(side, world.lot) + vec2(side * 0.5, 0.08)).r < 100
  }
}

test "a hovering ship's flame, its gas, its spray and its crater all show" {
  set_time_limit(12m)
  tab = open_page(is_drawn: true)
  var twin = opened_twin()
  run(edit twin, :idle, 5)
  world = twin.world
  nozzle = world.arriving().ship.nozzle()
  floor = vec2(nozzle.x, world.lot.surface(nozzle.x))
  expect looks_like(seen_at(tab, opened_twin(), floor + vec2(0, 0.35)), :grit)

  skip(tab, 5s)
  flame = seen_at(tab, twin, nozzle - vec2(0, 0.25))
  expect flame.r > 200 and flame.b > 240

  // Gas glows along the crater's floor on both sides, between the specks that it carries.
  for side in [F32(-1), 1] {
    places = List.filled_by(5, k => floor + vec2(side * (1 + F32(k) * 0.15), 0.7))
    expect places.count(place => seen_at(tab, twin, place).b > 150) >= 3
  }

  expect not looks_like(seen_at(tab, twin, floor + vec2(0, 0.35)), :grit)

  // The sky has nothing golden in it but flying grit.
  high_grit = world.lot.soil.airborne.filter(
    grain => grain.soil == :grit and grain.at.y > 9.5 and 17 < grain.at.x < 41
  )
  samples = high_grit[..12].map(grain => seen_at(tab, twin, grain.at))
  expect samples.count(color => color.r > color.b) >= 8
}

test "a neighbor that's pelted is scuffed, and cries out" {
  set_time_limit(12m)
  tab = open_page(is_drawn: true)
  var twin = opened_twin()
  expect scuffs_on_camper(tab, twin) == 0 and not is_camper_crying_out(tab, twin)

  skip_with(tab, edit twin, 6s)
  expect is_camper_crying_out(tab, twin)

  skip_with(tab, edit twin, 5s)
  expect scuffs_on_camper(tab, twin) >= 2
}

test "the arrow keys fly the ship, which is still there after the GPU is lost and found" {
  set_time_limit(12m)
  tab = open_page(is_drawn: true)
  var twin = opened_twin()
  tab.key_down("up")
  tab.key_down("right")
  skip_with(tab, edit twin, 2500ms, input: :keys(Command { thrust: 1, steer: 1 }))
  ship = twin.world.arriving().ship
  expect ship.at.x > 35 and ship.at.y > 14
  expect is_red_hull(seen_at(tab, twin, ship.place_of(vec2(0.8, 0.25))))

  tab.lose_gpu(missing_for: 1s)
  skip(tab, 2050ms)
  expect is_red_hull(seen_at(tab, twin, ship.place_of(vec2(0.8, 0.25))))
}

test "the ship follows a held pointer, and drops when it's let go" {
  set_time_limit(12m)
  tab = open_page(is_drawn: true)
  var twin = opened_twin()
  tab.point_at(css("canvas"), 256, 100)
  tab.pointer_down()
  skip(tab, 4s)
  follow(tab, edit twin, (256, 100), 4s)
  held = twin.world.arriving().ship
  expect held.at.x < 25 and held.at.y > 15
  expect is_red_hull(seen_at(tab, twin, held.place_of(vec2(0.8, 0.25))))

  tab.pointer_up()
  skip_with(tab, edit twin, 3s)
  dropped = twin.world.arriving().ship
  expect dropped.at.y < held.at.y - 3
  expect is_red_hull(seen_at(tab, twin, dropped.place_of(vec2(0.8, 0.25))))
}

test "a wreck is lifted in a beam, and the next ship's bay is marked" {
  set_time_limit(12m)
  tab = open_page(is_drawn: true)
  var twin = opened_twin()
  tab.key_down("space")
  skip_with(tab, edit twin, 1500ms, input: :keys(Command { thrust: 1 }))
  tab.key_up("space")
  skip_with(tab, edit twin, 4s)
  expect tab.is_visible("Legs broken")

  skip_with(tab, edit twin, 2500ms)
  expect tab.is_visible("Zib's runabout is wrecked, and has to be towed.")
  wreck = twin.world.visitors[zib].ship
  in_beam = seen_at(tab, twin, wreck.at + vec2(0, 5))
  expect in_beam.r > Int(seen_at(tab, twin, wreck.at + vec2(-4, 5)).r) + 15
    and in_beam.r > in_beam.b

  skip_with(tab, edit twin, 3s)
  x = bays.middle_of(twin.world.arriving().bay)
  for side in [F32(-3.5), 3.5] {
    lamp = seen_at(tab, twin, vec2(x + side, twin.world.lot.surface(x + side) + 0.75))
    expect lamp.g > 230 and lamp.g > lamp.r
  }

  arrows = List.filled_by(
    8,
    k => seen_at(tab, twin, vec2(x, twin.world.lot.surface(x) + 1.4 + F32(k) * 0.14)),
  )
  expect arrows.any(color => color.g > Int(color.b) + 10 and color.g > 130)
}
