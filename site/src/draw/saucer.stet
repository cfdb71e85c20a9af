// Draws the ships. Each is cut out of one quad, from its legs at the back to its hull in front.
import gpu
import graphics { RenderPass }
import shading {
  Quad, Rgb, Rgba, Vec2, direction, exp, fract, rgb, sign, sin, smoothstep, step, sqrt, srgb,
  transparent, vec2,
}
import ../sim/lot { Lot }
import ../sim/ship { Model }
import ../sim/visitor { Visitor }
import ../sim/world { World }
import ./alien { Alien }
import ./grime { Grime }
import ./stage { Stage, flame_color, paint, to_box, to_ellipse, to_line }

const paints: [Rgb; 7] = [
  srgb(0x58c8ff),
  srgb(0xffc23d),
  srgb(0x3ddca4),
  srgb(0xff8a3d),
  srgb(0xb68cff),
  srgb(0xff4f6e),
  srgb(0xf2ecdf),
]

const alarm_color = rgb(4, 0.5, 0.08)
const steel = rgb(0.36, 0.39, 0.52)

// A dome's radius, as a share of the hull's.
table dome_of(model: Model) -> F32 {
  :scooter  => 0.56
  :runabout => 0.48
  :camper   => 0.4
  :hauler   => 0.34
}

data Saucer {
  model: Model,
  at: Vec2,
  radius: F32,
  heading: Vec2,
  left_foot: Vec2,
  right_foot: Vec2,
  paint: Rgb,
  throttle: F32,
  strain: F32,
  grime: Grime,
  alarm: F32,
  alien: Alien,
}

pub fn draw(edit pass: RenderPass, world: World, stage: Stage) {
  saucers = world.visitors.map(guest => portray(guest, world))
  pass.draw_quads(
    gpu.Buffer.of(saucers),
    :premultiplied,
    saucer => Quad.square(saucer.at, saucer.radius + 1),
    (pixel, saucer) => saucer.color_at(pixel.position_2d(), stage),
  )
}

// The neighbors watch the arriving ship, whose own pilot watches the ground.
fn portray(guest: Visitor, world: World) -> Saucer {
  ship = guest.ship
  watched = if guest.phase == :parked {
    world.arriving().ship.at - ship.at
  } else {
    ship.velocity - vec2(0, 1)
  }

  fright = if ship.is_broken() { 1 } else { smoothstep(4.1, 5, -ship.velocity.y) }
  Saucer {
    model: ship.model,
    at: ship.at,
    radius: ship.model.radius,
    heading: direction(ship.angle),
    left_foot: foot_of(guest, -1, world.lot),
    right_foot: foot_of(guest, 1, world.lot),
    paint: paints[guest.number.floor_mod(paints.size)],
    throttle: ship.throttle,
    strain: if guest.phase == :parked { 0 } else { ship.strain },
    grime: Grime(guest.pelting),
    alarm: if guest.pelting.is_alarm_ringing() { step(0.4, fract(world.seconds() * 2)) } else { 0 },
    alien: Alien(guest.number, watched.normalize_or_zero(), max(fright, guest.pelting.annoyance)),
  }
}

// A broken leg is splayed out flat.
fn foot_of(guest: Visitor, side: F32, lot: Lot) -> Vec2 {
  ship = guest.ship
  if not ship.is_broken() { return ship.foot(side, lot) }
  ship.place_of(vec2(side * (ship.model.radius + 0.35), -0.3 * ship.model.radius))
}

fn Saucer.color_at(self, at: Vec2, stage: Stage) -> Rgba {
  // Places on the hull are in its radii, from its center.
  local = (at - @at).rotate(vec2(@heading.x, -@heading.y)) / @radius
  var color = transparent
  @paint_leg(edit color, at, sign(local.x), stage)
  @paint_nozzle(edit color, local, stage)
  @paint_load(edit color, local, stage)
  @paint_dome(edit color, local, stage)
  @paint_hull(edit color, local, stage)
  @paint_outcry(edit color, local, stage)
  color
}

// Legs glow as they near breaking.
fn Saucer.paint_leg(self, edit color: Rgba, at: Vec2, side: F32, stage: Stage) {
  foot = if side < 0 { @left_foot } else { @right_foot }
  hip = @at + (vec2(side * 0.42, -0.12) * @radius).rotate(@heading)
  ankle = foot + vec2(0, 0.12)
  bend = sqrt(max((0.2 * @radius + 0.42).powi(2) - (ankle - hip).length_squared() / 4, 0.01))
  knee = hip.mix(ankle, 0.5) + (ankle - hip).normalize_or_zero().perpendicular() * (side * bend)
  metal = steel.mix(rgb(2.2, 0.35, 0.08), smoothstep(0.35, 1.1, @strain))
  paint(edit color, metal * 1.4, stage.cover(to_line(at, knee, ankle) - 0.05))
  paint(edit color, metal * 0.6, stage.cover(to_line(at, hip, knee) - 0.085))
  paint(edit color, @paint * 0.8, stage.cover((at - knee).length() - 0.12))
  pad = max(to_ellipse(at - foot, vec2(0.3, 0.17)), foot.y - 0.03 - at.y)
  paint(edit color, steel * (0.4 + (at.y - foot.y) * 5), stage.cover(pad))
}

fn Saucer.paint_nozzle(self, edit color: Rgba, local: Vec2, stage: Stage) {
  bell = to_box(local - vec2(0, -0.26), vec2(0.27 - (local.y + 0.2) * 0.55, 0.1), rounding: 0.02)
  ribs = 0.22 + 0.1 * sin(local.x * 55) - local.x * 0.3
  heat = flame_color * ((0.15 + @throttle * 7) * smoothstep(-0.315, -0.35, local.y))
  paint(edit color, steel * ribs + heat, stage.cover(bell * @radius))
}

// A runabout has tail fins, a camper has a dish and a bedroll, and a hauler has crates.
fn Saucer.paint_load(self, edit color: Rgba, local: Vec2, stage: Stage) {
  mirrored = vec2(local.x.abs(), local.y)
  match @model {
    :scooter => {}
    :runabout => {
      fin = to_box(mirrored - vec2(0.6 + local.y * 0.7, 0.2), vec2(0.19 - local.y * 0.42, 0.2))
      paint(edit color, @paint * (0.25 + local.y * 1.3), stage.cover(fin * @radius))
    }
    :camper => {
      from_dish = local - vec2(-0.66, 0.42)
      dish = max(from_dish.length() - 0.14, from_dish.dot(vec2(-0.6, 0.8)))
      mast = to_line(local, vec2(-0.56, 0.15), vec2(-0.71, 0.49)) - 0.012
      paint(edit color, steel * 1.5, stage.cover(min(dish, mast) * @radius))
      roll = (local - vec2(0.57, 0.28)).length()
      paint(
        edit color,
        rgb(0.7, 0.16, 0.1) * (0.8 + sin(roll * 130) * 0.3),
        stage.cover((roll - 0.1) * @radius),
      )
    }
    :hauler => {
      crate = to_box(mirrored - vec2(0.55, 0.25), vec2(0.16, 0.14), rounding: 0.015)
      tint = if local.x < 0 { rgb(0.1, 0.36, 0.5) } else { rgb(0.62, 0.24, 0.08) }
      paint(edit color, tint * (0.8 + 0.2 * sign(sin(local.x * 90))), stage.cover(crate * @radius))
    }
  }
}

fn Saucer.paint_dome(self, edit color: Rgba, local: Vec2, stage: Stage) {
  size = dome_of(@model)
  at = (local - vec2(0, 0.19)) / size
  if at.y < 0 or at.length() > 1.1 { return }
  inside = stage.cover((at.length() - 1) * size * @radius)
  paint(edit color, rgb(0.02, 0.07, 0.12) + @paint * (0.12 * exp(-at.y * 2)), inside * 0.85)
  @alien.paint_on(edit color, at, stage.time, stage.pixel / (size * @radius))
  rim = smoothstep(0.84, 1, at.length()) * 0.5
  glint = smoothstep(0.05, 0.03, (at.length() - 0.84).abs())
    * smoothstep(0.4, 0.3, (at - vec2(-0.55, 0.65)).length())
  paint(edit color, rgb(0.6, 0.9, 1.1), inside * max(rim, glint * 0.85))
}

// An exclamation mark pops up over an alien who has had enough.
fn Saucer.paint_outcry(self, edit color: Rgba, local: Vec2, stage: Stage) {
  at = (local - vec2(0, 0.19 + dome_of(@model))) * @radius - vec2(0, 0.25 + @alarm * 0.06)
  mark = min(at.length() - 0.08, to_line(at, vec2(0, 0.27), vec2(0, 0.62)) - 0.02 - at.y * 0.14)
  paint(edit color, alarm_color * 0.6, stage.cover(mark) * smoothstep(0.45, 0.55, @alien.upset))
}

fn Saucer.paint_hull(self, edit color: Rgba, local: Vec2, stage: Stage) {
  thickness = 0.25 - 0.07 * local.x * local.x
  cover = stage.cover(to_ellipse(local, vec2(1, thickness)) * @radius)
  if cover == 0 { return }

  // The seam sags, so that the hull looks round.
  seam = local.y + 0.045 * sqrt(max(1 - local.x * local.x, 0))
  rise = local.y / thickness
  shine = exp(-((local / vec2(1, thickness)).length() - 0.78).powi(2) * 90)
    * smoothstep(0.1, -0.5, local.x) * smoothstep(0.1, 0.5, rise)
  top = @paint * (0.5 + rise * 0.45 - local.x * 0.2) + rgb(0.5, 0.48, 0.5) * shine
  underlight = stage.flame_light(@at + local * @radius) * 0.25 + flame_color * (@throttle * 0.3)
  belly = steel * (rgb(0.3, 0.28, 0.32) * (1 + rise * 0.6) + underlight)
  var hull = belly.mix(top, stage.cover(-seam * @radius))
  hull =
    hull.mix(@rim_color(vec2(local.x, seam), stage), stage.cover((seam.abs() - 0.046) * @radius))
  paint(edit color, @grime.over(hull, local), cover)
}

// A string of lamps chases round the rim, which flashes all over when the alarm rings.
fn Saucer.rim_color(self, on_rim: Vec2, stage: Stage) -> Rgb {
  around = on_rim.x.clamp(-1, 1).asin() * 3.6 + stage.time * 0.35
  lamp = vec2((fract(around) - 0.5) * 0.27, on_rim.y).length() - 0.028
  chase = 0.5 + 0.5 * sin(around.floor() * 1.3 - stage.time * 3 + @alien.rhythm)
  calm = (steel * 0.12).mix(rgb(1, 0.8, 0.4) * (0.7 + chase * 2.6), stage.cover(lamp * @radius))
  calm + alarm_color * @alarm
}
