// The ground in cross section. Each pixel shows the soil of the grain that's really there.
import gpu
import shading {
  Rgb, Rgba, Vec2, black, exp, fract, mix, noise, rgb, sin, smoothstep, srgb, transparent, vec2,
}
import ../rules/ground { column_count, grain_height, grain_width }
import ../rules/soil { Soil }
import ./stage { Stage, speckle }

const soil_colors: [Rgb; 6] = [
  srgb(0xd5cbe8),
  srgb(0xf2b65c),
  srgb(0xde5a48),
  srgb(0x4fd2d2),
  srgb(0x8a55cc),
  srgb(0x38305a),
]

pub fn soil_color(soil: Soil) -> Rgb { soil_colors[Int(soil)] }

// A column's grains begin at `first_word`. `top` is its height, smoothed a little.
data Stack { first_word: u32, count: u32, top: F32 }

// Columns of grains, packed eight to a word.
pub type Packed { stacks: List<Stack>, words: List<u32> }

pub fn Packed.new(columns: [List<Soil>]) -> Packed {
  var stacks = List<Stack>(), words = List<u32>()
  for column, grains in columns {
    beside = columns[max(column - 1, 0)].size + columns[min(column + 1, columns.size - 1)].size
    top = F32(grains.size * 2 + beside) / 4 * grain_height
    stacks.push(Stack { first_word: u32(words.size), count: u32(grains.size), top })
    pack(grains, edit words)
  }

  Packed { stacks, words }
}

fn pack(grains: [Soil], edit words: List<u32>) {
  for first in 0..=grains.size by 8 {
    var word: u32 = 0
    for row in reverse first..min(first + 8, grains.size) {
      word = (word <<% 4) | u32(Int(grains[row]))
    }

    words.push(word)
  }
}

// The same, on the GPU.
pub type Strata { stacks: gpu.Buffer<Stack>, words: gpu.Buffer<u32> }

pub fn Strata.new(packed: Packed) -> Strata {
  Strata { stacks: gpu.Buffer.of(packed.stacks), words: gpu.Buffer.of(packed.words) }
}

fn Strata.stack_at(self, x: F32) -> Stack {
  @stacks.items()[(x / grain_width).to_int_clamped(0, column_count - 1)]
}

pub fn Strata.height_at(self, x: F32) -> F32 {
  left = x - grain_width / 2
  mix(@stack_at(left).top, @stack_at(left + grain_width).top, fract(left / grain_width))
}

// The number of the soil at a place, or of the nearest grain in its column.
fn Strata.soil_at(self, at: Vec2) -> u32 {
  stack = @stack_at(at.x)
  row = min(u32((at.y / grain_height).to_int_clamped(0, 100_000)), max(stack.count, 1) - 1)
  word = @words.items()[stack.first_word +% (row >> 3)]
  (word >> ((row & 7) * 4)) & 15
}

// Grains are wide and flat, so each speck of the picture borrows from a neighbor to look like sand.
fn Strata.sand_color(self, at: Vec2) -> Rgb {
  speck = at / 0.035
  (shift, shade) = (speckle(speck), speckle(speck + 500))
  soil = @soil_at(at + vec2((shift - 0.5) * 0.2, (shade - 0.5) * 0.03))
  soil_colors[min(soil, 5)] * (0.86 + speckle(speck - 500) * 0.28)
}

pub fn Strata.color_at(self, at: Vec2, stage: Stage) -> Rgba {
  depth = @height_at(at.x) - at.y
  if depth < -stage.pixel { return transparent }
  bedding = noise(vec2(at.x * 0.22, (at.y + noise(at * vec2(0.16, 0.4)) * 0.9) * 6.5))
  daylight = 0.16 + 0.5 * exp(-depth * 0.42) + 0.5 * exp(-max(depth, 0) * 11)
  light = stage.flame_light(at) * (0.7 * exp(-max(depth, 0) * 2.5)) + daylight
  color = @sand_color(at) * light * (0.82 + bedding * 0.36)
  glow = if @soil_at(at) == u32(Int(Soil.bedrock)) { veins(at, stage.time) } else { black }
  (color + glow + glitter(at, color, stage.time)).with_alpha(stage.cover(-depth))
}

fn glitter(at: Vec2, color: Rgb, time: F32) -> Rgb {
  cell = at / 0.16 + 77
  luck = speckle(cell)
  spot = smoothstep(0.26, 0.05, (cell.map(fract) - 0.5).length())
  color * (spot * smoothstep(0.975, 1, luck) * (2 + 2 * sin(time * 1.5 + luck * 9000)))
}

// Veins of something luminous run through the bedrock.
fn veins(at: Vec2, time: F32) -> Rgb {
  warped = at * vec2(0.22, 0.5) + noise(at * 1.3) * 0.22
  seam = exp(-(noise(warped + 40) - 0.5).abs() * 60) * smoothstep(0.35, 0.8, noise(at * 0.3 + 11))
  rgb(0.03, 0.16, 0.22) * (seam * (0.8 + 0.3 * sin(time * 0.7 + at.x * 0.5)))
}

// The far wall of a crater, which shows in shadow where the ground has been dug away. It's drawn
// from the strata as they first lay.
pub fn Strata.far_wall_at(self, at: Vec2, stage: Stage) -> Rgba {
  depth = @height_at(at.x) - at.y
  if depth < -stage.pixel { return transparent }
  gullies = 0.75 + noise(vec2(at.x * 2.6, at.y * 0.7)) * 0.5
  light = (stage.flame_light(at) * 0.12 + rgb(0.07, 0.055, 0.11)) * gullies
  color = @sand_color(at) * light + rgb(0.008, 0.005, 0.022)
  color.with_alpha(stage.cover(-depth))
}
