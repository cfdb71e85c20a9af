// The exhaust, as a grid of cells that pass gas to their neighbors.
//
// The molecules in a cell don't all move alike. Their speeds are spread evenly around the cell's
// own, and at each step those that reach a side cross it, or bounce back if it's blocked. Nothing
// more is needed for a jet to fan out in the vacuum, pile up on the ground and run along it.
import shading { Vec2, mix, saturate, vec2 }
import ../rules/ground { Ground }
import ../rules/soil { Stress, max_stress }

pub const columns = 128
pub const rows = 64
pub const cell_size: F32 = 0.5

const nozzle_speed: F32 = 21
const flare: F32 = 0.42
const speed_spread: F32 = 8

// A cell that moved faster than this would give away more gas in one step than it has.
const top_speed: F32 = 22

// The share of the gas that's lost each second, which stands for what escapes toward the viewer
// and away.
const thinning: F32 = 2.1

// A cell with less gas than this is a vacuum, and costs nothing to step.
const vacuum: F32 = 0.0004

// A number for each cell, in rows from the bottom.
pub type Field = List<F32> where it.size == columns * rows

// The cells are kept as fields and not as records, which a browser would have to make afresh at
// each step. `openness` is the part of each cell that isn't solid.
pub type Gas {
  pub readonly mass: Field,
  pub readonly momentum_x: Field,
  pub readonly momentum_y: Field,
  openness: Field,
}

fn filled(value: F32) -> Field { List.filled(columns * rows, value) }

pub fn Gas.new() -> Gas {
  Gas { mass: filled(0), momentum_x: filled(0), momentum_y: filled(0), openness: filled(1) }
}

// The gas at one place.
pub data Sample { mass: F32, momentum: Vec2 }

pub inline fn Sample.velocity(self) -> Vec2 { @momentum / max(@mass, vacuum) }

// ## What's in the way

// Makes the ground the only obstacle.
pub fn Gas.fit_to(edit self, soil: Ground) {
  for x in 0..columns {
    height = soil.height(ground.nearest_column((F32(x) + 0.5) * cell_size))
    for y in 0..rows {
      @openness[y * columns + x] = saturate(F32(y + 1) - height / cell_size)
    }
  }
}

pub fn Gas.block(edit self, at: Vec2) {
  if index_at(at) is some(index) { @openness[index] = 0 }
}

fn index_at(at: Vec2) -> Int? {
  x = try (at.x / cell_size).floor().to_int(0, columns - 1)
  y = try (at.y / cell_size).floor().to_int(0, rows - 1)
  y * columns + x
}

// ## Moving

// Adds gas across the mouth of a nozzle, whose bell fans it out a little.
pub fn Gas.blow(edit self, at: Vec2, direction: Vec2, radius: F32, mass: F32) {
  for across in [F32(-1), -0.5, 0, 0.5, 1] {
    heading = direction.rotate(shading.direction(across * flare))
    place = at + direction.perpendicular() * (across * radius)
    for_cells_around(place, (index, share) => {
      @add(index, mass * share / 5, heading * (nozzle_speed * mass * share / 5))
    })
  }
}

// Visits the four cells nearest to a place, with shares that add up to 1 inside the grid.
inline fn for_cells_around(place: Vec2, visit: fn(Int, F32)) {
  corner = place / cell_size - 0.5
  left = corner.x.floor().to_int_clamped(-2, columns)
  bottom = corner.y.floor().to_int_clamped(-2, rows)
  for y in max(bottom, 0)..min(bottom + 2, rows) {
    for x in max(left, 0)..min(left + 2, columns) {
      visit(y * columns + x, (1 - (corner.x - F32(x)).abs()) * (1 - (corner.y - F32(y)).abs()))
    }
  }
}

inline fn Gas.add(edit self, index: Int, mass: F32, momentum: Vec2) {
  @mass[index] += mass
  @momentum_x[index] += momentum.x
  @momentum_y[index] += momentum.y
}

// `seconds` can be at most 1/60, for which `top_speed` was chosen.
pub fn Gas.step(edit self, seconds: F32) {
  @thin_out(seconds)

  // A sweep copies the whole grid, even if there's nothing in it to move.
  if @mass.all(mass => mass < vacuum) { return }
  @sweep(1, 0, seconds)
  @sweep(0, 1, seconds)
}

fn Gas.thin_out(edit self, seconds: F32) {
  for index in 0..columns * rows {
    kept = if @mass[index] < vacuum or @openness[index] == 0 { 0 } else { 1 - thinning * seconds }
    @mass[index] *= kept
    @momentum_x[index] *= kept
    @momentum_y[index] *= kept
  }
}

// Moves the gas along one axis. Gas that crosses the grid's edge is gone.
fn Gas.sweep(edit self, along_x: Int, along_y: Int, seconds: F32) {
  // Each cell gives from what it had before the sweep, so that the order makes no difference.
  (mass, momentum_x, momentum_y) = (copy @mass, copy @momentum_x, copy @momentum_y)
  for index in 0..columns * rows {
    if mass[index] < vacuum { continue }
    cell = Sample { mass: mass[index], momentum: vec2(momentum_x[index], momentum_y[index]) }
    for way in -1..=1 by 2 {
      leaving = cell.outflow(vec2(F32(along_x * way), F32(along_y * way)), seconds)
      @add(index, -leaving.mass, -leaving.momentum)
      next = neighbor(index, along_x * way, along_y * way) else continue
      gap = min(@openness[index], @openness[next])
      @add(next, leaving.mass * gap, leaving.momentum * gap)
      if gap < 1 {
        @bounce(index, leaving.mass * (1 - gap), leaving.momentum * (1 - gap))
      }
    }
  }
}

fn Gas.bounce(edit self, index: Int, mass: F32, momentum: Vec2) {
  normal = @wall_normal(index)
  @add(index, mass, momentum - normal * (2 * min(momentum.dot(normal), 0)))
}

inline fn neighbor(index: Int, across: Int, up: Int) -> Int? {
  (x, y) = (index % columns + across, index / columns + up)
  if 0 <= x < columns and 0 <= y < rows { y * columns + x } else { none }
}

// The gas that reaches one side of the cell in this time.
inline fn Sample.outflow(self, toward: Vec2, seconds: F32) -> Sample {
  velocity = @velocity()
  speed = velocity.dot(toward).clamp(-top_speed, top_speed)
  (slowest, fastest) = (max(speed - speed_spread, 0), max(speed + speed_spread, 0))
  scale = @mass * seconds / (cell_size * 2 * speed_spread)
  mass = scale * (fastest * fastest - slowest * slowest) / 2
  push = scale * (fastest * fastest * fastest - slowest * slowest * slowest) / 3
  sideways = velocity - toward * velocity.dot(toward)
  Sample { mass, momentum: sideways * mass + toward * push }
}

// Which way the wall beside a cell faces. Bouncing off this, and not off the cell's square sides,
// lets gas slide up a crater's wall as it wouldn't up a staircase.
fn Gas.wall_normal(self, index: Int) -> Vec2 {
  var normal = Vec2.zero()
  for up in -1..=1 {
    for across in -1..=1 {
      normal += vec2(F32(across), F32(up)) * @openness[neighbor(index, across, up) else index]
    }
  }

  normal.normalize_or_zero()
}

// ## Reading

pub inline fn Gas.at(self, place: Vec2) -> Sample { sample(@mass, @momentum_x, @momentum_y, place) }

// Blends the four cells nearest to a place. The shader that draws the gas uses this too.
pub inline fn sample(mass: [F32], momentum_x: [F32], momentum_y: [F32], place: Vec2) -> Sample {
  Sample {
    mass: blend(mass, place),
    momentum: vec2(blend(momentum_x, place), blend(momentum_y, place)),
  }
}

inline fn blend(field: [F32], place: Vec2) -> F32 {
  (across, up) = (place.x / cell_size - 0.5, place.y / cell_size - 0.5)
  (x, y) = (across.to_int_clamped(0, columns - 2), up.to_int_clamped(0, rows - 2))
  (index, right) = (y * columns + x, saturate(across - F32(x)))
  lower = mix(field[index], field[index + 1], right)
  upper = mix(field[index + columns], field[index + columns + 1], right)
  mix(lower, upper, saturate(up - F32(y)))
}

// How hard the gas works on a surface, which it both presses on and drags along. The cells are
// much larger than grains, so this averages over the nearest few.
pub fn Gas.stress_on(self, surface: Vec2) -> Stress {
  var pascals: F32 = 0
  for offset in [vec2(-0.7, 0.7), vec2(0, 0.5), vec2(0.7, 0.7)] {
    // Most of the ground has no gas over it, and the mass alone is quicker to read.
    if blend(@mass, surface + offset) == 0 { continue }
    cell = @at(surface + offset)
    pascals += cell.mass * (cell.velocity().length_squared() * 0.55 + 12)
  }

  pascals.to_int_clamped(0, max_stress)
}
