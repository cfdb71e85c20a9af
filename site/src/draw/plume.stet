// The exhaust. The glow is the gas that's really in the grid, and the flame sits on top of it.
import gpu
import graphics { RenderPass }
import shading {
  Quad, Rgb, Vec2, black, direction, exp, fract, noise, rgb, sin, smoothstep, sqrt, vec2,
}
import ../sim/gas { Gas, Sample }
import ../sim/visitor { Visitor }
import ./stage { Stage, flame_color }

const thin_color = rgb(0.3, 0.16, 0.9)

pub fn draw_gas(edit pass: RenderPass, exhaust: Gas, stage: Stage) {
  mass = gpu.Buffer.of(exhaust.mass)
  (across, up) = (gpu.Buffer.of(exhaust.momentum_x), gpu.Buffer.of(exhaust.momentum_y))
  pass.fill_with_alpha(:add, pixel => {
    at = pixel.position_2d()
    glow(gas.sample(mass.items(), across.items(), up.items(), at), at, stage.time).opaque()
  })
}

fn glow(cell: Sample, at: Vec2, time: F32) -> Rgb {
  if cell.mass < 0.004 or at.y > F32(gas.rows) * gas.cell_size { return black }
  density = cell.mass / (cell.mass + 0.45)
  wisps = streaks(at, cell.velocity(), time)
  thin_color.mix(flame_color, smoothstep(0.05, 0.4, density))
    * (density * smoothstep(0.004, 0.03, cell.mass) * (0.35 + wisps * 1.1))
}

// Noise that's smeared along the flow and slides with it. Two copies take turns, so that each can
// jump back while it's faded out.
fn streaks(at: Vec2, velocity: Vec2, time: F32) -> F32 {
  var sum: F32 = 0
  for copy_number in 0..2 {
    clock = time * 6 + F32(copy_number) / 2
    (age, turn) = (fract(clock), fract(clock.floor() * 0.618) * 60)
    for k in 0..4 {
      upstream = at - velocity * ((age - 0.5) * 0.09 + (F32(k) - 1.5) * 0.016)
      sum += noise(upstream * 3.2 + turn) * (1 - (age * 2 - 1).abs())
    }
  }

  smoothstep(0.38, 0.72, sum / 4)
}

data Flame { nozzle: Vec2, down: Vec2, radius: F32, throttle: F32 }

pub fn draw_flames(edit pass: RenderPass, visitors: [Visitor], stage: Stage) {
  flames = visitors.map(guest => Flame {
    nozzle: guest.ship.nozzle(),
    down: -direction(guest.ship.angle).perpendicular(),
    radius: guest.ship.model.radius * 0.36,
    throttle: guest.ship.throttle,
  })

  pass.draw_quads(
    gpu.Buffer.of(flames),
    :add,
    flame => flame.quad(),
    (pixel, flame) => { flame.color_at(pixel.uv, stage.time).opaque() },
  )
}

fn Flame.quad(self) -> Quad {
  half_length = @down * (@radius * 3.8 * sqrt(max(@throttle, 0)))
  Quad {
    center: @nozzle + half_length,
    across: @down.perpendicular() * (@radius * 1.4),
    down: half_length,
  }
}

// Bright bands stand in the flame where the jet is squeezed.
fn Flame.color_at(self, uv: Vec2, time: F32) -> Rgb {
  (across, along) = ((uv.x * 2 - 1).abs() * 1.4, uv.y)
  flicker = noise(vec2(uv.x * 14, along * 2.5 - time * 22))
  width = 0.95 * (1 - along * along * 0.8) + 0.05 * sin(along * 24)
  body = smoothstep(1, 0.45, across / width) * smoothstep(1, 0.1, along + flicker * 0.3)
  bands = smoothstep(0.3, 1, sin(along * 24 - across * 5 + 1.5)) * exp(-across * across * 5)
  core = rgb(0.9, 0.95, 0.9) * (exp(-along * 7) * 1.4 + bands * 0.9)
  (flame_color * (0.5 + flicker * 0.8) + core) * (body * smoothstep(0, 0.25, @throttle))
}
