// A hull's shape, and where it meets another's.
part of ship

// The points that stand for the hull when it hits something: its rim, its belly and its dome.
fn Ship.outline(self) -> [Vec2; 6] {
  radius = @model.radius
  [
    @place_of(vec2(-radius, 0)),
    @place_of(vec2(radius, 0)),
    @place_of(vec2(-0.45, -0.22) * radius),
    @place_of(vec2(0.45, -0.22) * radius),
    @place_of(vec2(0, -0.3 * radius)),
    @place_of(vec2(0, 0.6 * radius)),
  ]
}

// The way out of the hull from a point inside it, which is longer the deeper the point is.
pub fn Ship.way_out(self, point: Vec2) -> Vec2? {
  if (point - @at).length_squared() > @model.radius * @model.radius { return none }
  local = (point - @at).rotate(direction(-@angle))
  half_size = vec2(1, if local.y > 0 { 0.45 } else { 0.28 }) * @model.radius
  depth = 1 - (local / half_size).length()
  if depth <= 0 { return none }
  normal = (local / (half_size * half_size)).normalize() else vec2(0, 1)
  normal.rotate(direction(@angle)) * (depth * half_size.y)
}

// A point of one hull that's inside another, and its way out.
pub data Contact { point: Vec2, way_out: Vec2 }

// This ship's points that are inside the other. Two hulls may touch by the points of either.
pub fn Ship.contacts_in(self, other: Ship) -> List<Contact> {
  @outline().filter_map(point => Contact { point, way_out: try other.way_out(point) })
}

pub fn Ship.touches(self, other: Ship) -> Bool {
  not (@contacts_in(other).is_empty() and other.contacts_in(self).is_empty())
}

// How fast two hulls are closing, square on to the surface where they touch. It's 0 if they're
// apart, or parting.
pub fn Ship.blow_speed(self, other: Ship) -> F32 { max(@speed_into(other), other.speed_into(self)) }

fn Ship.speed_into(self, other: Ship) -> F32 {
  var fastest: F32 = 0
  for Contact { point, way_out } in @contacts_in(other) {
    closing = other.velocity_at(point) - @velocity_at(point)
    fastest = max(fastest, closing.dot(way_out.normalize_or_zero()))
  }

  fastest
}
