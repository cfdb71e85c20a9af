// The ground, as a row of columns that are each a stack of grains, along with the grains that have
// been blown off it. Other modules can change it only through these methods, so its claims hold
// whatever they do.
//
// Places are in meters. x runs right from the map's left edge, and y runs up from its bottom.
import shading { Vec2, vec2 }
import ./soil { Soil, Stress }

pub const column_count = 640
pub const grain_width_mm = 100
pub const grain_height_mm = 20
pub const grain_width: F32 = F32(grain_width_mm) / 1000
pub const grain_height: F32 = F32(grain_height_mm) / 1000
pub const map_width: F32 = F32(column_count) * grain_width

pub type Column = Int where 0 <= it < column_count

// A grain that's loose. `thrower` is the number of the ship that blew it off, and `seed`, from 0 to
// 1, sets it apart from the others.
pub data Grain { soil: Soil, at: Vec2, velocity: Vec2, thrower: Int?, seed: F32 }

// Each of `columns` lists its grains from the bottom up, and `original` is how they first lay.
// `gone` counts the grains of each soil that have left the map.
pub type Ground {
  pub readonly original: List<List<Soil>>,
  pub readonly columns: List<List<Soil>>,
  pub readonly airborne: List<Grain> = [],
  pub readonly gone: List<Int>,
  pub readonly loosened: Int = 0,
  pub readonly landed: Int = 0,
}
  where columns.size == column_count
    and original.size == column_count
    and gone.size == Soil.all.size
  // No grain is ever made, lost or turned into another soil.
  claim every soil: Soil {
    grains_of(soil, @columns) + @airborne.count(grain => grain.soil == soil) + @gone[Int(soil)]
      == grains_of(soil, @original)
  }
  // Every grain that was blown loose has landed, is still in the air, or has left the map.
  claim @loosened == @landed + @airborne.size + @gone.sum()

spec fn grains_of(soil: Soil, columns: [List<Soil>]) -> Int {
  columns.sum(column => column.count(grain => grain == soil))
}

pub fn Ground.new(columns: List<List<Soil>>) -> Ground {
  require columns.size == column_count
  claim result.columns == columns and result.original == columns and result.loosened == 0

  Ground { original: columns, columns, gone: List.filled(Soil.all.size, 0) }
}

// The column that's at x, or none if that's off the map.
pub fn column_at(x: F32) -> Column? {
  // The map is 64 m wide and a column 0.1 m, and rounding blurs their edges by under a millimeter.
  claim if 0.001 <= x <= 63.999 { result is not none }
  claim if result is some(column) { -0.01 <= F64(x) * 10 - F64(column) <= 1.01 }

  (x / grain_width).floor().to_int(0, column_count - 1)
}

pub fn nearest_column(x: F32) -> Column {
  (x / grain_width).floor().to_int_clamped(0, column_count - 1)
}

pub fn middle_of(column: Column) -> F32 {
  claim column_at(result) == column

  (F32(column) + 0.5) * grain_width
}

pub fn Ground.height(self, column: Column) -> F32 {
  // It's the surface that a landing is judged by, at 20 mm for each grain.
  spec grains = @columns[column].size
  claim if grains <= 10_000 { (F64(result) - F64(grains) * 0.02).abs() <= 0.001 }

  F32(@columns[column].size) * grain_height
}

// How many grains higher the columns on its left and its right are.
pub fn Ground.steps_beside(self, column: Column) -> (Int, Int) {
  (left, right) = (max(column - 1, 0), min(column + 1, column_count - 1))
  (@columns[left].size - @columns[column].size, @columns[right].size - @columns[column].size)
}

// Whether exhaust of this strength can move the grain that's on top of a column.
pub fn Ground.yields_to(self, column: Column, stress: Stress) -> Bool {
  @columns[column].last() is some(top) and top.yields_to(stress)
}

// Blows the top grain off a column, if the exhaust there is stronger than that grain.
pub fn Ground.scour(
  edit self,
  column: Column,
  stress: Stress,
  velocity: Vec2,
  thrower: Int? = none,
  seed: F32 = 0,
) {
  spec before = old @columns[column]
  spec is_overcome = before.last() is some(top) and stress > top.resistance
  claim if is_overcome {
    @columns[column] == before[..before.size - 1] and @airborne.size == old @airborne.size + 1
  } else {
    identical(self, old self)
  }

  claim every other in 0..column_count {
    other == column or @columns[other] == (old @columns)[other]
  }

  // The grain sets off from the top of its own column.
  claim if is_overcome {
    @airborne.last() is some(grain)
      and identical(grain.at, vec2(middle_of(column), (old self).height(column)))
  }

  claim @original == old @original and @gone == old @gone

  if not @yields_to(column, stress) { return }
  at = vec2(middle_of(column), @height(column))
  soil = @columns[column].pop() else return
  @airborne.push(Grain { soil, at, velocity, thrower, seed })
  @loosened += 1
}

// ## Loose grains
// Only `carry`, `rebound`, `skip` and `tumble` move one, so it can't be put just anywhere.

// Whether a grain is over a column, and has yet to come down to its surface.
pub fn Ground.is_aloft(self, grain: Grain) -> Bool {
  column_at(grain.at.x) is some(column) and grain.at.y > @height(column)
}

// Nothing has changed but the place and the velocity of one loose grain.
pub spec fn Ground.has_moved(self, earlier: Ground, index: Int, at: Vec2) -> Bool {
  identical(self, Ground { ..earlier, airborne: @airborne })
    and @airborne.size == earlier.airborne.size
    and every other, grain in earlier.airborne {
      moved = Grain { ..grain, at, velocity: @airborne[other].velocity }
      identical(@airborne[other], if other == index { moved } else { grain })
    }
}

// A grain flies on at this velocity.
pub fn Ground.carry(edit self, index: Size, velocity: Vec2, seconds: F32) {
  require index < @airborne.size
  claim @has_moved(old self, index, (old @airborne[index]).at + velocity * seconds)

  @airborne[index].at += velocity * seconds
  @airborne[index].velocity = velocity
}

// A grain that has struck something goes back to where it was, and leaves at this velocity.
pub fn Ground.rebound(edit self, index: Size, velocity: Vec2, seconds: F32) {
  require index < @airborne.size
  spec grain = old @airborne[index]
  claim @has_moved(old self, index, grain.at - grain.velocity * seconds)

  @airborne[index].at -= @airborne[index].velocity * seconds
  @airborne[index].velocity = velocity
}

// A grain that has come down on a column sets off again from its surface.
pub fn Ground.skip(edit self, index: Size, column: Column, velocity: Vec2) {
  require index < @airborne.size
  proved require @has_come_down(@airborne[index], column)
  claim @has_moved(old self, index, vec2((old @airborne[index]).at.x, @height(column)))

  @airborne[index].at.y = @height(column)
  @airborne[index].velocity = velocity
}

// A grain that has come down on a column rolls off it, and drops toward a lower one beside it.
pub fn Ground.tumble(edit self, index: Size, column: Column, onto: Column, speed: F32) {
  require index < @airborne.size
  proved require @has_come_down(@airborne[index], column)
  proved require (onto - column).abs() == 1 and @columns[onto].size < @columns[column].size
  claim @has_moved(old self, index, vec2(middle_of(onto), @height(column)))

  @airborne[index].at = vec2(middle_of(onto), @height(column))
  @airborne[index].velocity = vec2(0, -speed)
}

spec fn Ground.has_come_down(self, grain: Grain, column: Column) -> Bool {
  column_at(grain.at.x) == column and not (grain.at.y > @height(column))
}

// Ends the flight of a grain that has come down or left the map. It lands on the column that it's
// over, and is counted as gone only if it's over none. The last of the airborne grains takes its
// index.
pub fn Ground.land(edit self, index: Size) {
  require index < @airborne.size
  proved require not @is_aloft(@airborne[index])

  // Only a bug could lose a grain's place, and that mustn't pass for its leaving the map.
  require not @airborne[index].at.x.is_nan()
  spec falling = old @airborne[index]
  spec below = column_at(falling.at.x)
  claim every column in 0..column_count {
    @columns[column]
      == if below == column {
        (old @columns)[column] + [falling.soil]
      } else {
        (old @columns)[column]
      }
  }

  claim @gone.sum() == old @gone.sum() + (if below is none { 1 } else { 0 })
  claim if @gone.sum() > old @gone.sum() { falling.at.x < 0.001 or falling.at.x > 63.999 }
  claim @airborne.size == old @airborne.size - 1 and @original == old @original

  grain = @airborne.swap_remove(index)
  if column_at(grain.at.x) is some(column) {
    @columns[column].push(grain.soil)
    @landed += 1
  } else {
    @gone[Int(grain.soil)] += 1
  }
}
