// Everything that moves, with no drawing.
import ./lot { Lot, tick }

pub type World { pub readonly lot: Lot, pub readonly steps: Int = 0 }

pub fn World.new(seed: u32) -> World { World { lot: Lot(seed) } }

pub fn World.seconds(self) -> F32 { F32(@steps) * tick }

pub fn World.step(edit self) {
  @steps += 1
  @lot.step()
}
