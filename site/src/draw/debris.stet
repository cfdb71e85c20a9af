// The grains in the air. Each is drawn as a few specks in its soil's color, inside a veil of dust.
import gpu
import graphics { RenderPass }
import shading { Quad, Rgb, Vec2, direction, fract, smoothstep, vec2 }
import ../rules/ground { Grain }
import ./stage { Stage }
import ./strata { soil_color }

fn lit_color(grain: Grain, stage: Stage) -> Rgb {
  soil_color(grain.soil) * (stage.flame_light(grain.at) * 0.5 + 0.85)
}

pub fn draw_veil(edit pass: RenderPass, grains: gpu.Buffer<Grain>, stage: Stage) {
  pass.draw_quads(
    grains,
    :alpha,
    grain => Quad.stroke(grain.at - grain.velocity * 0.14, grain.at, 0.45 + grain.seed * 0.75),
    (pixel, grain) => {
      thickness = smoothstep(0.5, 0, (pixel.uv - 0.5).length()) * grain.soil.drag
      lit_color(grain, stage).with_alpha(thickness * 0.016)
    },
  )
}

// A grain is as much soil as a speck or three, so it's drawn as that many.
pub fn draw_specks(edit pass: RenderPass, grains: gpu.Buffer<Grain>, stage: Stage) {
  for speck in [F32(0), 1, 2] {
    pass.draw_quads(
      grains,
      :alpha,
      grain => speck_quad(grain, speck, stage),
      (pixel, grain) => {
        fade = smoothstep(0.5, 0.2, (pixel.uv - 0.5).length())
        fullness = min(speck_radius(grain, speck) / stage.pixel * 1.5, 1)
        lit_color(grain, stage).with_alpha(fade * fullness)
      },
    )
  }
}

// The first speck is where the grain is, and the smaller ones stray from it while it's moving fast.
fn speck_quad(grain: Grain, speck: F32, stage: Stage) -> Quad {
  stray = direction(grain.seed * 90 + speck * 2.4) * (speck * 0.06 * grain.velocity.length())
  at = grain.at + stray

  // A speck that's smaller than a pixel is drawn a pixel wide, but fainter.
  Quad.stroke(at - grain.velocity * 0.014, at, max(speck_radius(grain, speck), stage.pixel * 0.85))
}

fn speck_radius(grain: Grain, speck: F32) -> F32 {
  (0.022 + fract(grain.seed * 31).powi(4) * 0.06 * (1.3 - grain.soil.drag)) / (1 + speck * 0.6)
}
