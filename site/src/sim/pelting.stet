// What the spray does to a parked ship. Grains bounce off it and fly on, so it keeps only scuffs.
import ../rules/soil { Soil }
import ./lot { tick }

// One grain that struck a hull, on its left side or its right. `thrower` is as in Grain.
pub data Hit { soil: Soil, is_on_left: Bool, thrower: Int? }

// `scuffs` counts the hits by each soil. `annoyance` runs from 0 to 1, and wears off.
pub type Pelting {
  pub readonly scuffs: [Int; 6] = [0; 6],
  pub readonly on_left: Int = 0,
  pub readonly on_right: Int = 0,
  pub readonly annoyance: F32 = 0,
}

pub fn Pelting.new() -> Pelting { Pelting {} }

// Call this once for each step.
pub fn Pelting.endure(edit self, hits: [Hit]) {
  for hit in hits {
    @scuffs[Int(hit.soil)] += 1
    if hit.is_on_left { @on_left += 1 } else { @on_right += 1 }
  }

  @annoyance = (@annoyance + F32(hits.size) * 0.008 - 0.22 * tick).clamp(0, 1)
}

pub fn Pelting.is_alarm_ringing(self) -> Bool { @annoyance > 0.5 }
