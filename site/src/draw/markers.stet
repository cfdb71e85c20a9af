// The stakes between the bays, the beacon over the marked bay, and the tow beam.
import gpu
import graphics { RenderPass }
import shading { Quad, Rgb, Rgba, Vec2, exp, fract, rgb, sin, smoothstep, step, transparent, vec2 }
import ../sim/bays { bay_count, bay_width }
import ../sim/world { World }
import ./stage { Stage, paint, to_box }

const beacon_color = rgb(0.2, 1, 0.45)
const lamp_color = rgb(1, 0.5, 0.12)
const beam_color = rgb(1, 0.62, 0.12)
const stake_height: F32 = 0.75

data Stake { foot: Vec2, lamp: Rgb }

// Stakes ride up and down with the ground, so none is ever buried or left hanging.
pub fn draw_stakes(edit pass: RenderPass, world: World, stage: Stage) {
  marked_bay = world.arriving().bay
  stakes = List.filled_by(bay_count + 1, k => {
    x = bays.middle_of(0) + (F32(k) - 0.5) * bay_width
    is_beside_marked_bay = k == marked_bay or k == marked_bay + 1
    Stake {
      foot: vec2(x, world.lot.surface(x)),
      lamp: if is_beside_marked_bay { beacon_color * 4 } else { lamp_color * 1.5 },
    }
  })

  pass.draw_quads(
    gpu.Buffer.of(stakes),
    :premultiplied,
    stake => Quad.square(stake.foot + vec2(0, 0.35), 0.6),
    (pixel, stake) => stake.color_at(pixel.position_2d() - stake.foot, stage),
  )
}

fn Stake.color_at(self, at: Vec2, stage: Stage) -> Rgba {
  var color = transparent
  stripes = rgb(0.04, 0.035, 0.07).mix(rgb(0.7, 0.68, 0.75), step(0.5, fract((at.y + at.x) * 3.6)))
  paint(edit color, stripes, stage.cover(to_box(at, vec2(0.045, stake_height))))
  paint(edit color, @lamp, stage.cover((at - vec2(0, stake_height)).length() - 0.1))
  color
}

// Arrows of light fall toward the marked bay, and fade as the ship gets there.
pub fn draw_beacon(edit pass: RenderPass, world: World, stage: Stage) {
  guest = world.arriving()
  x = bays.middle_of(guest.bay)
  floor = vec2(x, world.lot.surface(x))
  strength = smoothstep(4, 8, (guest.ship.at - floor).length())
  pass.draw_quads(
    gpu.Buffer.of([floor]),
    :add,
    base => Quad.rectangle(base + vec2(0, 1.5), vec2(bay_width, 9), 0),
    (pixel, base) => beacon_color.with_alpha(beacon(pixel.position_2d() - base, stage) * strength),
  )
}

fn beacon(at: Vec2, stage: Stage) -> F32 {
  across = at.x.abs()
  arrow = (fract((at.y - across * 0.7) * 0.9 + stage.time * 0.9) - 0.5).abs() / 0.9 - 0.13
  arrows = stage.cover(max(arrow, across - 0.75)) * smoothstep(0.2, 1.4, at.y) * 0.5
  curtain = 0.025 + exp((across - bay_width / 2) * 3) * 0.12
  (arrows + curtain) * smoothstep(6, 0, at.y)
}

data Beam { at: Vec2, radius: F32, strength: F32 }

pub fn draw_tow_beams(edit pass: RenderPass, world: World, stage: Stage) {
  beams = world.visitors.filter(guest => guest.phase == :towed).map(guest => Beam {
    at: guest.ship.at,
    radius: guest.ship.model.radius * 1.25,
    strength: smoothstep(0, 0.5, guest.waited),
  })

  pass.draw_quads(
    gpu.Buffer.of(beams),
    :add,
    beam => Quad.rectangle(beam.at + vec2(0, 27), vec2(beam.radius * 2, 60), 0),
    (pixel, beam) => beam_color.with_alpha(beam.glow(pixel.position_2d() - beam.at, stage.time)),
  )
}

// The beam narrows toward a tow truck that's somewhere overhead, and rings of light climb it.
fn Beam.glow(self, at: Vec2, time: F32) -> F32 {
  across = at.x.abs() / (@radius * @strength * (0.95 - at.y * 0.014) + 0.01)
  rings = smoothstep(0.6, 1, sin((at.y - across * across * 0.5) * 2.4 - time * 9))
  (0.07 + across.powi(6) * 0.3 + rings * 0.16) * smoothstep(1, 0.94, across)
    * smoothstep(-2.6, -0.6, at.y)
}
