// A boulder's side stops a foot.
//
// The lot's surface is only a height for each column, so a foot that crossed onto a boulder would
// be thrown up to its top. `is_walled` says which crossings are too high, and a step asks it twice:
//
// 1. Before the ship moves, `level_ground` keeps the legs from leveling for a top that's out of
//    reach.
// 2. After it has moved, `stop_at_boulders` takes back a move that made such a crossing.
part of ship

// The soil has steps of up to 8 cm, so a foot rides up that much of a boulder too.
const highest_step: F32 = 0.0805

// A foot is kept this far from a boulder's side, so that rounding can't leave it inside.
const rounding_room: F32 = 0.0001

// Whether a foot that's at `from` would meet a boulder's side, if it moved across to x.
fn is_walled(lot: Lot, from: Vec2, x: F32) -> Bool {
  column = ground.nearest_column(x)
  if column == ground.nearest_column(from.x) { return false }
  top = lot.surface(x)
  is_boulder = top > lot.soil.height(column) + 0.001
  is_boulder and top > max(from.y, lot.surface(from.x)) + highest_step
}

// The height that a foot would stand at if the ship were level, unless a boulder is in its way.
fn Ship.level_ground(self, side: F32, lot: Lot) -> F32 {
  (foot, x) = (@unloaded_foot(side), @at.x + side * @model.half_stance())
  lot.surface(if is_walled(lot, foot, x) { foot.x } else { x })
}

// A foot that this step took into a boulder's side is put back, and the ship with it.
fn Ship.stop_at_boulders(edit self, before: Ship, lot: Lot) {
  side = sides.first_where(side => @has_entered_boulder(side, before, lot)) else return
  overshoot = @unloaded_foot(side).x - before.unloaded_foot(side).x
  @at.x -= overshoot + sign(overshoot) * rounding_room
  if @velocity.x * overshoot > 0 { @velocity.x = 0 }

  // With a boulder against each foot, it can't turn either.
  if sides.any(other => @has_entered_boulder(other, before, lot)) {
    (@at.x, @angle, @leveling, @spin) = (before.at.x, before.angle, before.leveling, 0)
  }
}

fn Ship.has_entered_boulder(self, side: F32, before: Ship, lot: Lot) -> Bool {
  is_walled(lot, before.unloaded_foot(side), @unloaded_foot(side).x)
}
