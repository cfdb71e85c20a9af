// The marked places to park.
import ../rules/ground { map_width }

pub const bay_count = 8
pub const bay_width: F32 = 7

pub type Bay = Int where 0 <= it < bay_count

pub fn middle_of(bay: Bay) -> F32 {
  map_width / 2 + (F32(bay) - F32(bay_count - 1) / 2) * bay_width
}

pub fn nearest(x: F32) -> Bay {
  ((x - middle_of(0)) / bay_width).round().to_int_clamped(0, bay_count - 1)
}
