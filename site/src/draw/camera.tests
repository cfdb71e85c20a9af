test "in any window, the picture isn't stretched, stays on the map and has the ground in it" {
  aspect = each(F32(0.45), 1, 1.6, 2.4, 5)
  frame =
    Camera { x: each(F32(0), 30, 64), height: each(closest_height, farthest_height) }.frame(aspect)
  expect (frame.size.x / -frame.size.y).is_near(aspect, 0.001)
  expect frame.top_left.x >= 0 and frame.top_left.x + frame.size.x <= 64.001
  expect frame.top_left.y + frame.size.y < ground_level - 3 and frame.top_left.y > ground_level + 8
}

test "the camera keeps up with a ship that's flown across the lot" {
  var world = World(1), camera = Camera(world)
  for _ in 0..480 {
    world.step(:toward(vec2(60, 24)))
    camera.follow(world)
    frame = camera.frame(0.5)
    seen = (world.arriving().ship.at - frame.top_left) / frame.size
    expect 0.05 < seen.x < 0.95 and 0.2 < seen.y < 0.8
  }
}

test "on a phone that's held sideways, the ship that waits for the player is in the picture" {
  var world = World(1), camera = Camera(world)
  for _ in 0..600 {
    world.step(:toward(vec2(28.5, 23)))
    camera.follow(world)
  }

  expect camera.frame(844.0 / 330).top_left.y > world.arriving().ship.at.y + 2
}

// A ship waits for the player at 24.5 m, and the largest reaches 2.9 m from its center.
test "in any window, the camera settles with the whole ship in view, up to where it waits" {
  at = vec2(each(F32(2.9), 30, 61.1), each(F32(4), 8, 14, 20, 24.5))
  frame = ideal_at(at).frame(each(F32(0.45), 1, 1.6, 2, 2.3, 2.5, 2.6))
  for corner in [at - 2.89, at + 2.89] {
    seen = (corner - frame.top_left) / frame.size
    expect 0 <= seen.x <= 1 and 0 <= seen.y <= 1
  }
}
