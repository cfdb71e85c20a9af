// Everything behind the lot: stars, a ringed planet, the far hills and the diner.
import shading {
  Rgb, Vec2, direction, exp, fract, noise, rgb, saturate, sin, smoothstep, sqrt, step, vec2,
}
import ../rules/ground { map_width }
import ../sim/terrain { ground_level }
import ./diner
import ./stage { Stage, speckle }

// It stands just behind the nearest hills, and slides by with them.
const diner_at = vec2(135.6, ground_level + 1.9)

const zenith = rgb(0.004, 0.004, 0.018)
const horizon = rgb(0.085, 0.035, 0.15)

pub fn color_at(at: Vec2, stage: Stage) -> Rgb {
  // The sky is so far off that it stays put in the window. Its unit is the window's height.
  height = -stage.camera.size.y
  far = vec2(at.x - stage.center().x, at.y - ground_level) / height
  var color = space(far, stage.time, stage.pixel / height) + passing_traffic(far, stage.time)
  aspect = stage.camera.size.x / height
  (planet_at, radius) = (vec2(min(aspect * 0.24, 0.45), 0.39), min(aspect * 0.17, 0.125))
  color = with_planet(color, (far - planet_at) / radius, stage.pixel / height / radius)
  color = with_hills(with_hills(color, at, 0, stage), at, 1, stage)
  color = diner.over(color, vec2(along_layer(at.x, 2, stage), at.y) - diner_at, stage)
  with_hills(color, at, 2, stage)
}

fn space(at: Vec2, time: F32, pixel: F32) -> Rgb {
  cloud = noise(at * 3 + 7) * 0.6 + noise(at * 8) * 0.28 + noise(at * 21) * 0.12
  band = exp(-(at.y - 0.42 + at.x * 0.33).powi(2) * 22)
  nebula = rgb(0.012, 0.06, 0.1).mix(rgb(0.1, 0.02, 0.11), noise(at * 2.2 + 3))
  zenith.mix(horizon, exp(-max(at.y - 0.05, 0) * 7))
    + nebula * (band * cloud * cloud * 1.1)
    + stars(at, 11, time, pixel)
    + stars(at + 5, 48, time, pixel) * (0.02 + band * 0.1)
}

// There's one star in each square of a grid, and most are too faint to notice.
fn stars(at: Vec2, density: F32, time: F32, pixel: F32) -> Rgb {
  cell = at * density
  (luck, across, up) = (speckle(cell), speckle(cell + 900), speckle(cell - 900))
  offset = (cell - cell.map(F32.floor) - 0.15 - vec2(across, up) * 0.7) / density
  shine = exp(-offset.length_squared() / max(pixel * pixel * 0.8, 0.0000008))
  tint = rgb(0.6, 0.75, 1).mix(rgb(1, 0.8, 0.6), across)
  tint * (shine * luck.powi(5) * (1.6 + 0.5 * sin(time * (1 + up * 2) + across * 40)))
}

// Far-off ships follow a lane across the sky, each with a short trail.
fn passing_traffic(at: Vec2, time: F32) -> Rgb {
  off_lane = at.y - 0.5 - at.x * 0.1 + at.x * at.x * 0.06
  place = at.x * 3 - time * 0.09
  behind = 1 - fract(place)
  trail = smoothstep(0, 0.008, behind) * (exp(-behind * 90) * 1.5 + exp(-behind * 9) * 0.1)
  rgb(1, 0.6, 0.4)
    * (trail * exp(-off_lane * off_lane * 700_000) * step(0.45, speckle(vec2(place, 0))))
}

// `at` is in the planet's radii, from its center.
fn with_planet(behind: Rgb, at: Vec2, pixel: F32) -> Rgb {
  if at.length_squared() > 7 { return behind }
  tilted = at.rotate(direction(-0.32))
  cover = saturate((1 - at.length()) / pixel)
  halo = rgb(0.1, 0.045, 0.06) * (exp(-max(at.length() - 1, 0) * 7) * 0.6)
  color = (behind + halo).mix(planet_face(at, tilted), cover)

  reach = (tilted * vec2(1, 4.6)).length()
  ring = smoothstep(1.3, 1.36, reach) * smoothstep(2.25, 2.2, reach)
    * smoothstep(0.02, 0.05, (reach - 1.85).abs())
  hidden = if tilted.y > 0 { cover } else { 0 }
  ring_color = rgb(0.5, 0.36, 0.34) * (0.35 + noise(vec2(reach * 16, 0)) * 0.6)
  color.mix(ring_color * (0.3 + smoothstep(1.8, -0.8, at.x) * 0.7), ring * (1 - hidden) * 0.85)
}

fn planet_face(at: Vec2, tilted: Vec2) -> Rgb {
  bulge = sqrt(max(1 - at.length_squared(), 0))
  latitude = tilted.y + bulge * 0.2 + noise(tilted * vec2(3, 9)) * 0.05
  bands = rgb(0.62, 0.2, 0.15).mix(rgb(0.85, 0.58, 0.36), noise(vec2(latitude * 8 + 20, 0.5)))
  daylight = smoothstep(-0.15, 0.9, -at.x * 0.75 + at.y * 0.35 + bulge * 0.45)
  bands * (daylight * 0.8) + rgb(0.02, 0.01, 0.04)
}

// Layer 0 is the farthest, and slides by the slowest.
fn along_layer(x: F32, layer: F32, stage: Stage) -> F32 {
  x - (stage.center().x - map_width / 2) * (0.85 - layer * 0.22) + layer * 57
}

fn with_hills(behind: Rgb, at: Vec2, layer: F32, stage: Stage) -> Rgb {
  if at.y > ground_level + 7 { return behind }
  x = along_layer(at.x, layer, stage)
  peaks = 1 - (noise(vec2(x * 0.085, layer + 0.5)) * 2 - 1).abs()
  rough = noise(vec2(x * 0.5, layer)) * 0.14 + noise(vec2(x * 1.7, layer)) * 0.035
  top = ground_level + 1.3 + (peaks * peaks + rough) * (4.2 - layer * 1.55) - layer * 0.2
  below = top - at.y
  gullies = noise(vec2(x * 0.55 + below * (peaks - 0.4) * 0.9, below * 0.3 + layer * 9))
  lit = smoothstep(0.48, 0.54, gullies) * exp(-below * 0.55) * 0.5 + exp(-below * 9) * 0.5
  rock = rgb(0.045, 0.024, 0.1).mix(rgb(0.02, 0.014, 0.052), layer / 2)
  behind.mix(rock + rgb(0.05, 0.026, 0.06) * max(lit, 0), stage.cover(-below))
}
