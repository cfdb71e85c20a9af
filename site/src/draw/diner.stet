// The diner that everyone has come for. Places are in its own meters, from the middle of its floor.
import shading { Rgb, Vec2, exp, fract, rgb, sin, smoothstep, step, vec2 }
import ./stage { Stage, speckle, to_box, to_ellipse, to_line }

const wall = rgb(0.075, 0.05, 0.15)
const lamplight = rgb(0.95, 0.5, 0.16)
const pink_neon = rgb(2.4, 0.22, 0.7)
const blue_neon = rgb(0.15, 1, 1.7)

// It's farther off than the lot, so it looks this much smaller.
const scale: F32 = 0.68

pub fn over(behind: Rgb, offset: Vec2, near_stage: Stage) -> Rgb {
  (at, stage) = (offset / scale, Stage { ..near_stage, pixel: near_stage.pixel / scale })
  if at.x.abs() > 7 or at.y > 9 { return behind }
  with_sign(with_building(behind, at, stage), at - vec2(0, 5.3), stage)
}

// It's a saucer that came one day and never left.
fn with_building(behind: Rgb, at: Vec2, stage: Stage) -> Rgb {
  mast = to_box(vec2(at.x.abs() - 0.55, at.y - 3.5), vec2(0.045, 1.2))
  room = to_box(at, vec2(2.3 + at.y * 0.2, 2.1))
  roof = to_ellipse(at - vec2(0, 2.15), vec2(3.5, if at.y > 2.15 { 0.7 } else { 0.18 }))
  var color = behind.mix(wall * 0.16, stage.cover(min(mast, room)))

  pane = at.x / (0.6 + at.y * 0.07) + 0.5
  window = max(
    to_box(vec2((fract(pane) - 0.5) * 0.7, at.y - 1.45), vec2(0.27, 0.33), rounding: 0.08),
    room + 0.12,
  )
  color = color.mix(lamplight * (0.3 + speckle(vec2(pane, 3)) * 0.4), stage.cover(window))
  color = color.mix(wall * (0.5 + (at.y - 2.1) * 1.9 - at.x * 0.08), stage.cover(roof))
  color + neon(blue_neon * 0.45, to_line(at, vec2(-3.4, 2.15), vec2(3.4, 2.15)), stage)
}

// The last letter has a loose wire.
fn with_sign(behind: Rgb, at: Vec2, stage: Stage) -> Rgb {
  board = to_box(at, vec2(1.55, 0.72), rounding: 0.35)
  flicker = 1 - 0.85 * step(0.86, speckle(vec2(stage.time * 9, 0))) * step(0, sin(stage.time * 0.6))
  behind.mix(wall * 0.25, stage.cover(board))
    + neon(blue_neon * 0.6, board.abs(), stage)
    + neon(pink_neon, min(to_letter_e(at - vec2(-0.8, 0)), to_letter_a(at)), stage)
    + neon(pink_neon * flicker, to_letter_t(at - vec2(0.76, 0)), stage)
}

fn neon(color: Rgb, distance: F32, stage: Stage) -> Rgb {
  color * (stage.cover(distance - 0.035) + exp(-distance * 4) * 0.045)
}

fn to_letter_e(at: Vec2) -> F32 {
  folded = vec2(at.x, at.y.abs())
  bars = min(
    to_line(folded, vec2(-0.22, 0.38), vec2(0.22, 0.38)),
    to_line(at, vec2(-0.22, 0), vec2(0.12, 0)),
  )
  min(bars, to_line(folded, vec2(-0.22, 0), vec2(-0.22, 0.38)))
}

fn to_letter_a(at: Vec2) -> F32 {
  folded = vec2(at.x.abs(), at.y)
  min(
    to_line(folded, vec2(0, 0.38), vec2(0.3, -0.38)),
    to_line(folded, vec2(0, -0.14), vec2(0.19, -0.14)),
  )
}

fn to_letter_t(at: Vec2) -> F32 {
  min(to_line(at, vec2(-0.28, 0.38), vec2(0.28, 0.38)), to_line(at, vec2(0, 0.38), vec2(0, -0.38)))
}
