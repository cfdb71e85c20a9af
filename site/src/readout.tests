import shading { vec2 }
import ./sim/ship { Command }
import ./sim/world { struck_roof }

fn gauge_values(world: World) -> List<Text> { Readout(world).gauges.map(gauge => gauge.value) }

test "the gauges follow a ship that's dropped from 4.5 m" {
  var world = World(1)
  expect Readout(world).status == "On autopilot"

  // In one second it gains 2 m/s.
  for _ in 0..60 { world.step(:keys(Command {})) }
  expect gauge_values(world) == ["2.0 m/s", "0%", "0", "0.0 m"]
  expect Readout(world).status == "You're flying"

  for _ in 0..90 { world.step(:idle) }
  expect gauge_values(world)[1] == "100%" and Readout(world).gauges[1].is_over
  expect Readout(world).status == "Legs broken" and Readout(world).standing == 5
}

test "the gauges show the hole and the hits of a ship that hovers" {
  var world = World(1)
  for _ in 0..480 { world.step(:idle) }
  [descent, strain, hits, hole] = Readout(world).gauges else panic("there are four gauges")
  expect hits.is_over and not descent.is_over and not strain.is_over
  expect 0.3 < hole.fullness < 0.5
}

test "the gauges show a blow's strain, and warn of a bump from then on" {
  (speed, strain, is_bump) = each((F32(0.7), "17%", false), (F32(1.5), "36%", true))
  var world = struck_roof(speed)
  for _ in 0..120 {
    world.step(:toward(vec2(21.5, 15)))
    hits = Readout(world).gauges[2]
    expect gauge_values(world)[1] == strain
    expect hits.is_over == is_bump and (hits.fullness == 1) == is_bump
  }
}

test "the player is told why a ship that's down hasn't landed" {
  lot = Lot(1)
  standing = Ship { model: :runabout, at: vec2(32, lot.surface(32) + 1.35) }
  expect advice_for(Ship { ..standing, throttle: 0.3 }, lot) == "Cut the engine"
  expect advice_for(Ship { ..standing, angle: 0.3 }, lot) == "A foot is up"
  expect advice_for(Ship { ..standing, at: vec2(32, 15), throttle: 0.3 }, lot) == "You're flying"
}

test "a ship is counted as parked, and said to have landed, only while its landing counts" {
  var world = World(1)
  world.step(:idle)
  expect Readout(world).standing == 0
  while not world.arriving().landing.counts() {
    expect Readout(world).status == "On autopilot"
    world.step(:idle)
  }

  expect Readout(world).status == "Landed" and Readout(world).standing == 6
}
