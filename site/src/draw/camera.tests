import ../sim/lot { hollowed }
import ../sim/ship { Command, Model, Ship, sides }
import ../sim/visitor { Input }
import ../sim/world { arriving_alone }

test "in any window, the picture isn't stretched, stays on the map and has the ground in it" {
  aspect = each(F32(0.45), 1, 1.6, 2.4, 5)
  frame =
    Camera { x: each(F32(0), 30, 64), height: each(closest_height, farthest_height) }.frame(aspect)
  expect (frame.size.x / -frame.size.y).is_near(aspect, 0.001)
  expect frame.top_left.x >= 0 and frame.top_left.x + frame.size.x <= 64.001
  expect frame.top_left.y + frame.size.y < ground_level - 3 and frame.top_left.y > ground_level + 8
}

test "the camera keeps up with a ship that's flown across the lot" {
  var world = World(1), camera = Camera(world)
  for _ in 0..480 {
    world.step(:toward(vec2(60, 24)))
    camera.follow(world)
    frame = camera.frame(0.5)
    seen = (world.arriving().ship.at - frame.top_left) / frame.size
    expect 0.05 < seen.x < 0.95 and 0.2 < seen.y < 0.8
  }
}

test "on a phone that's held sideways, the ship that waits for the player is in the picture" {
  var world = World(1), camera = Camera(world)
  for _ in 0..600 {
    world.step(:toward(vec2(28.5, 23)))
    camera.follow(world)
  }

  expect camera.frame(844.0 / 330).top_left.y > world.arriving().ship.at.y + 2
}

// A ship waits for the player at 24.5 m, and the largest reaches 2.9 m from its center.
test "in any window, the camera settles with the whole ship in view, up to where it waits" {
  at = vec2(each(F32(2.9), 30, 61.1), each(F32(4), 8, 14, 20, 24.5))
  frame = ideal_at(at).frame(each(F32(0.45), 1, 1.6, 2, 2.3, 2.5, 2.6))
  for corner in [at - 2.89, at + 2.89] {
    seen = (corner - frame.top_left) / frame.size
    expect 0 <= seen.x <= 1 and 0 <= seen.y <= 1
  }
}

// These points surround all that's drawn of any model: its feet, its rim, its load and its dome.
fn extremes_of(ship: Ship) -> List<Vec2> {
  sides.flat_map(side => [
    ship.unloaded_foot(side),
    ship.place_of(vec2(side * ship.model.radius, 0)),
    ship.place_of(vec2(side * 0.9 * ship.model.radius, 0.9)),
    ship.place_of(vec2(side * 0.75 * ship.model.radius, 1.55)),
  ])
}

pub fn is_in_view(ship: Ship, frame: Camera2d) -> Bool {
  extremes_of(ship).all(point => {
    seen = (point - frame.top_left) / frame.size
    0 <= seen.x <= 1 and 0 <= seen.y <= 1
  })
}

test "a ship stays in the picture, unharmed, through ten seconds of full thrust" {
  aspect: F32 = each(F32(1200) / 700, 390.0 / 800, 800.0 / 360)
  steer = each(F32(0), 1)
  var world = World(1)
  for _ in 0..each(0, 60) { world.step(:idle) }
  var camera = Camera(world)
  for _ in 0..600 {
    world.step(:keys(Command { thrust: 1, steer }))
    camera.follow(world)
    expect is_in_view(world.arriving().ship, camera.frame(aspect))
  }

  ship = world.arriving().ship
  expect ship.strain == 0 and ship.at.y >= 24.5
  expect ship.at.x.is_near(if steer == 0 { 28.5 } else { 61.9 }, 0.5)
}

type Altitude = Int where 5 <= it <= 24
type Move = climb | climb_left | climb_right | point_overhead | coast
type Moves = List<Move> where it.size <= 8

table input_for(move: Move) -> Input {
  :climb          => :keys(Command { thrust: 1 })
  :climb_left     => :keys(Command { thrust: 1, steer: -1 })
  :climb_right    => :keys(Command { thrust: 1, steer: 1 })
  :point_overhead => :toward(vec2(32, 60))
  :coast          => :keys(Command {})
}

// Each move lasts a second. The lot has a hollow down to the bedrock, under the ship.
test "however any ship is flown, it never leaves by the top of any window" (
  model: Model,
  altitude: Altitude,
  moves: Moves,
) {
  set_time_limit(6m)
  var world = arriving_alone(Ship { model, at: vec2(32, F32(altitude)) }, hollowed(0.7))
  var camera = Camera(world)
  for move in moves + List.filled(8, Move.climb) {
    for _ in 0..60 {
      world.step(input_for(move))
      if world.reviewed > 0 { return }
      camera.follow(world)
      for aspect in [F32(0.45), 1, 1.6, 2, 2.3, 2.6] {
        top = camera.frame(aspect).top_left.y
        expect extremes_of(world.arriving().ship).all(point => point.y <= top)
      }
    }
  }
}

pub fn watching(x: F32, height: F32) -> Camera { Camera { x, height } }
