// The exhaust, as a grid of cells that pass gas to their neighbors.
//
// The molecules in a cell don't all move alike. Their speeds are spread evenly around the cell's
// own, and at each step those that reach a side cross it, or bounce back if it's blocked. Nothing
// more is needed for a jet to fan out in the vacuum, pile up on the ground and run along it.
import shading { Vec2, saturate, vec2 }
import ../rules/ground { Ground }
import ../rules/soil { Stress, max_stress }

pub const columns = 128
pub const rows = 64
pub const cell_size: F32 = 0.5

const nozzle_speed: F32 = 21
const flare: F32 = 0.42
const speed_spread: F32 = 8

// A cell that moved faster than this would give away more gas in one step than it has.
const top_speed: F32 = 22

// The share of the gas that's lost each second, which stands for what escapes toward the viewer
// and away.
const thinning: F32 = 2.1

// A cell with less gas than this is a vacuum, and costs nothing to step.
const vacuum: F32 = 0.0004

pub data Cell { mass: F32 = 0, momentum: Vec2 = Vec2.zero() }
pub Cell is vector

// The cells come in rows from the bottom. `openness` is the part of each that isn't solid.
pub type Gas { pub readonly cells: List<Cell>, openness: List<F32> }
  where cells.size == columns * rows and openness.size == columns * rows

pub fn Gas.new() -> Gas {
  Gas { cells: List.filled(columns * rows, Cell {}), openness: List.filled(columns * rows, 1) }
}

pub fn Cell.velocity(self) -> Vec2 { @momentum / max(@mass, vacuum) }

// ## What's in the way

// Makes the ground the only obstacle.
pub fn Gas.fit_to(edit self, soil: Ground) {
  for x in 0..columns {
    height = soil.height(ground.nearest_column((F32(x) + 0.5) * cell_size))
    for y in 0..rows {
      @openness[y * columns + x] = saturate(F32(y + 1) - height / cell_size)
    }
  }
}

pub fn Gas.block(edit self, at: Vec2) {
  if index_at(at) is some(index) { @openness[index] = 0 }
}

fn index_at(at: Vec2) -> Int? {
  x = try (at.x / cell_size).floor().to_int(0, columns - 1)
  y = try (at.y / cell_size).floor().to_int(0, rows - 1)
  y * columns + x
}

// ## Moving

// Adds gas across the mouth of a nozzle, whose bell fans it out a little.
pub fn Gas.blow(edit self, at: Vec2, direction: Vec2, radius: F32, mass: F32) {
  for across in [F32(-1), -0.5, 0, 0.5, 1] {
    heading = direction.rotate(shading.direction(across * flare))
    added = Cell { mass, momentum: heading * (nozzle_speed * mass) } / 5
    place = at + direction.perpendicular() * (across * radius)
    for_cells_around(place, (index, share) => @cells[index] += added * share)
  }
}

// `seconds` can be at most 1/60, for which `top_speed` was chosen.
pub fn Gas.step(edit self, seconds: F32) {
  @cells = @swept(1, 0, seconds)
  @cells = @swept(0, 1, seconds)
}

// The cells after their gas has moved along one axis. Gas that crosses the grid's edge is gone.
fn Gas.swept(self, along_x: Int, along_y: Int, seconds: F32) -> List<Cell> {
  claim result.size == columns * rows

  var after = List.filled(columns * rows, Cell {})
  for index, before in @cells {
    if before.mass < vacuum or @openness[index] == 0 { continue }
    cell = before * (1 - thinning / 2 * seconds)
    after[index] += cell
    for way in [-1, 1] {
      toward = vec2(F32(along_x * way), F32(along_y * way))
      leaving = cell.outflow(toward, seconds)
      after[index] -= leaving
      next = neighbor(index, along_x * way, along_y * way) else continue
      gap = min(@openness[index], @openness[next])
      after[next] += leaving * gap
      if gap < 1 {
        after[index] += leaving.reflected(@wall_normal(index)) * (1 - gap)
      }
    }
  }

  after
}

fn neighbor(index: Int, across: Int, up: Int) -> Int? {
  (x, y) = (index % columns + across, index / columns + up)
  if 0 <= x < columns and 0 <= y < rows { y * columns + x } else { none }
}

// The gas that reaches one side of the cell in this time.
fn Cell.outflow(self, toward: Vec2, seconds: F32) -> Cell {
  velocity = @velocity()
  speed = velocity.dot(toward).clamp(-top_speed, top_speed)
  (slowest, fastest) = (max(speed - speed_spread, 0), max(speed + speed_spread, 0))
  scale = @mass * seconds / (cell_size * 2 * speed_spread)
  mass = scale * (fastest * fastest - slowest * slowest) / 2
  push = scale * (fastest * fastest * fastest - slowest * slowest * slowest) / 3
  sideways = velocity - toward * velocity.dot(toward)
  Cell { mass, momentum: sideways * mass + toward * push }
}

// Which way the wall beside a cell faces. Bouncing off this, and not off the cell's square sides,
// lets gas slide up a crater's wall as it wouldn't up a staircase.
fn Gas.wall_normal(self, index: Int) -> Vec2 {
  var normal = Vec2.zero()
  for up in -1..=1 {
    for across in -1..=1 {
      normal += vec2(F32(across), F32(up)) * @openness[neighbor(index, across, up) else index]
    }
  }

  normal.normalize_or_zero()
}

fn Cell.reflected(self, normal: Vec2) -> Cell {
  Cell { mass: @mass, momentum: @momentum - normal * (2 * min(@momentum.dot(normal), 0)) }
}

// ## Reading

pub fn Gas.at(self, place: Vec2) -> Cell {
  var blend = Cell {}
  for_cells_around(place, (index, share) => blend += @cells[index] * share)
  blend
}

// How hard the gas works on a surface, which it both presses on and drags along. The cells are
// much larger than grains, so this averages over the nearest few.
pub fn Gas.stress_on(self, surface: Vec2) -> Stress {
  var pascals: F32 = 0
  for offset in [vec2(-0.7, 0.7), vec2(0, 0.5), vec2(0.7, 0.7)] {
    cell = @at(surface + offset)
    pascals += cell.mass * (cell.velocity().length_squared() * 0.55 + 12)
  }

  pascals.to_int_clamped(0, max_stress)
}

// Visits the four cells nearest to a place, with shares that add up to 1 inside the grid.
inline fn for_cells_around(place: Vec2, visit: fn(Int, F32)) {
  corner = place / cell_size - 0.5
  left = corner.x.floor().to_int_clamped(-2, columns)
  bottom = corner.y.floor().to_int_clamped(-2, rows)
  for y in max(bottom, 0)..min(bottom + 2, rows) {
    for x in max(left, 0)..min(left + 2, columns) {
      visit(y * columns + x, (1 - (corner.x - F32(x)).abs()) * (1 - (corner.y - F32(y)).abs()))
    }
  }
}
