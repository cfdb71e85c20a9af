// Boulders, which are dim while they're buried and catch the light once they're bare.
import math { tau }
import shading { Quad, Rgba, Vec2, cos, direction, modulo, noise, rgb, smoothstep, vec2 }
import ../rules/boulder { Boulder }
import ./stage { Stage }

const facets: F32 = 7

pub fn quad(rock: Boulder) -> Quad { Quad.square(rock.at, rock.radius * 1.2) }

pub fn color_at(rock: Boulder, at: Vec2, ground_height: F32, stage: Stage) -> Rgba? {
  offset = (at - rock.at) / rock.radius
  own = offset.rotate(direction(-rock.turn))
  angle = own.y.atan2(own.x + 0.0001)
  uneven = angle + (angle * 2 + rock.radius * 90).sin() * 0.22
  within_facet = modulo(uneven, tau / facets) - tau / facets / 2
  reach = own.length() * cos(within_facet) / 0.96
  if reach > 1.1 { return none }

  // The middle faces the viewer, and a ring of bevels round it faces outward.
  facing = direction(angle - within_facet + rock.turn).dot(vec2(-0.55, 0.83))
  bevel = smoothstep(0.5, 0.56, reach + offset.dot(vec2(0.14, -0.2)))
  light = 0.55 + facing * bevel * 0.42 + noise(own * 5 + rock.radius * 70) * 0.2
  bareness = smoothstep(-0.12, 0.04, at.y - ground_height)
  color = rgb(0.085, 0.08, 0.16).mix(rgb(0.24, 0.27, 0.4), bareness) * light
  color.with_alpha(stage.cover((reach - 1) * rock.radius))
}
