// The lot without its ships: the ground, its boulders, and the exhaust that works on them.
import random { Rng }
import ../rules/boulder { Boulder }
import ../rules/ground { Column, Ground, column_count }
import ../rules/landing
import ../rules/soil { Stress }
import ./erosion { Engine }
import ./gas { Gas }
import ./pelting { Hit }
import ./ship { Ship }
import ./spray
import ./terrain

// The length of every step, in seconds.
pub const tick: F32 = 1.0 / 60

// It pulls on ships and grains alike, in meters a second each second.
pub const gravity: F32 = 2

// `stress` is what the exhaust did to each column in the latest step.
pub type Lot {
  pub readonly soil: Ground,
  pub readonly boulders: List<Boulder>,
  pub readonly stress: List<Stress>,
  pub exhaust: Gas,
  rng: Rng,
} where stress.size == column_count

pub fn Lot.new(seed: u32) -> Lot {
  var rng = random.new(seed)
  soil = terrain.layered_ground(edit rng)
  boulders = terrain.buried_boulders(soil, edit rng)
  Lot { soil, boulders, stress: List.filled(column_count, 0), exhaust: Gas(), rng }
}

// The height of whatever a foot would stand on at x, in meters.
pub fn Lot.surface(self, x: F32) -> F32 {
  F32(landing.surface_mm(@soil, @boulders, ground.nearest_column(x))) / 1000
}

// How far the ground at x is below where it first was. It's negative under a blanket of debris.
pub fn Lot.depth_dug(self, x: F32) -> F32 {
  column = ground.nearest_column(x)
  F32(@soil.original[column].size - @soil.columns[column].size) * ground.grain_height
}

// `engines` only say whom to blame for the spray, since their gas is in `exhaust` already.
pub fn Lot.step(edit self, engines: [Engine] = []) {
  claim every column in 0..column_count {
    erosion.is_fairly_worn((old @soil).columns[column], @soil.columns[column], @stress[column])
  }

  claim @soil.original == (old @soil).original

  @exhaust.step(tick)
  @stress = erosion.stresses(@soil, @exhaust)
  erosion.erode(edit @soil, @stress, @exhaust, engines, edit @rng)
  spray.fly(edit @soil, @stress, @exhaust, edit @rng, tick)
  boulder.settle_all(edit @boulders, @soil, tick)
  @exhaust.fit_to(@soil)
}

pub fn Lot.pelt(edit self, ship: Ship) -> List<Hit> {
  claim @soil.columns == (old @soil).columns and @stress == old @stress
  claim @soil.original == (old @soil).original

  spray.deflect(edit @soil, ship, tick)
}
