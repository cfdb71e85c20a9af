import ../../rules/landing { Landing }
import ../lot { terraced }

// Its legs end at x = 30.362 and x = 33.638, at a height of 3.9 m.
const posed = Ship { model: :runabout, at: vec2(32, 5.38) }

// Whether a ship that kept exactly this pose would count as landed.
fn would_land(ship: Ship, lot: Lot) -> Bool {
  var landing = Landing()
  for _ in 0..45 { landing.watch(ship.stance(lot), lot.soil, lot.boulders) }
  landing.counts()
}

test "each foot is reported in its own column, at its own height" {
  stance = posed.stance(terraced(4000, 4200))
  expect stance.left == Foot { column: 303, height_mm: 4000 }
  expect stance.right == Foot { column: 336, height_mm: 4200 }
}

test "the feet turn with the hull, and move apart as the legs level it" {
  pit = terraced(0, 0)
  tilted = Ship { ..posed, angle: 0.5 }.stance(pit)
  expect tilted.left == Foot { column: 312, height_mm: 3296 }
  expect tilted.right == Foot { column: 341, height_mm: 4866 }

  leveled = Ship { ..posed, leveling: 0.25 }.stance(pit)
  expect leveled.left?.height_mm == 3650 and leveled.right?.height_mm == 4150
}

test "a ship lands just when the ground is within both legs' travel" {
  heights = [3000, 3880, 3900, 4200, 4440, 4480, 5000]
  for left in heights {
    for right in heights {
      is_in_travel = 3900 <= left <= 4450 and 3900 <= right <= 4450
      expect would_land(posed, terraced(left, right)) == is_in_travel
    }
  }
}

test "a ship that's sliding, bouncing, spinning or under power hasn't landed" {
  (lot, way) = (terraced(4000, 4000), F32(each(-1, 1)))
  expect would_land(Ship { ..posed, velocity: vec2(0.29 * way, 0), spin: 0.14 * way }, lot)
  expect not would_land(Ship { ..posed, velocity: vec2(0.31 * way, 0) }, lot)
  expect not would_land(Ship { ..posed, velocity: vec2(0, 0.31 * way) }, lot)
  expect not would_land(Ship { ..posed, spin: 0.16 * way }, lot)
  expect not would_land(Ship { ..posed, throttle: 0.03 }, lot)
}

test "a ship that's broken or overturned hasn't landed, even with both feet on the ground" {
  lot = terraced(4000, 4000)
  expect would_land(Ship { ..posed, strain: 0.99 }, lot)
  expect not would_land(Ship { ..posed, strain: 1 }, lot)

  // Upside down, its legs end at the same height as `posed`'s.
  flipped = Ship { ..posed, at: vec2(32, 2.42), angle: 3.14159 }
  expect sides.all(side => flipped.foot(side, lot).y == 4)
  expect not would_land(flipped, lot)
}

test "a ship with a foot off the map, or with no height, hasn't landed" {
  lot = terraced(4000, 4000)
  expect would_land(Ship { ..posed, at: vec2(1.7, 5.38) }, lot)
  expect not would_land(Ship { ..posed, at: vec2(1.6, 5.38) }, lot)
  expect not would_land(Ship { ..posed, at: vec2(62.4, 5.38) }, lot)
  expect not would_land(Ship { ..posed, at: vec2(32, F32(-1).sqrt()) }, lot)
}
