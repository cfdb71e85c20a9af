import ./draw/camera
import ./sim/autopilot
import ./sim/job { earning, job_after }
import ./sim/ship { Command }
import ./sim/world { descend_to, finish_arrival, struck_roof }

fn gauge_values(world: World) -> List<Text> { Readout(world).gauges.map(gauge => gauge.value) }

test "the gauges follow a ship that's dropped from 4.5 m" {
  var world = World(1)
  expect Readout(world).status == "On autopilot"

  // In one second it gains 2 m/s.
  for _ in 0..60 { world.step(:keys(Command {})) }
  expect gauge_values(world) == ["2.0 m/s", "0%", "0", "0.0 m"]
  expect Readout(world).status == "You're flying"

  for _ in 0..90 { world.step(:idle) }
  expect gauge_values(world)[1] == "100%" and Readout(world).gauges[1].is_over
  expect Readout(world).status == "Legs broken" and Readout(world).standing == 5
}

test "the gauges show the hole and the hits of a ship that hovers" {
  var world = World(1)
  for _ in 0..480 { world.step(:idle) }
  [descent, strain, hits, hole] = Readout(world).gauges else panic("there are four gauges")
  expect hits.is_over and not descent.is_over and not strain.is_over
  expect 0.3 < hole.fullness < 0.5
}

test "the gauges show a blow's strain, and warn of a bump from then on" {
  (speed, strain, is_bump) = each((F32(0.7), "17%", false), (F32(1.5), "36%", true))
  var world = struck_roof(speed)
  for _ in 0..120 {
    world.step(:toward(vec2(21.5, 15)))
    hits = Readout(world).gauges[2]
    expect gauge_values(world)[1] == strain
    expect hits.is_over == is_bump and (hits.fullness == 1) == is_bump
  }
}

test "the player is told why a ship that's down hasn't landed" {
  lot = Lot(1)
  standing = Ship { model: :runabout, at: vec2(32, lot.surface(32) + 1.35) }
  expect advice_for(Ship { ..standing, throttle: 0.3 }, lot) == "Cut the engine"
  expect advice_for(Ship { ..standing, angle: 0.3 }, lot) == "A foot is up"
  expect advice_for(Ship { ..standing, at: vec2(32, 15), throttle: 0.3 }, lot) is none
}

test "a player who taps a key 15 cm up is told that it's too low, on each of five ships" {
  set_time_limit(6m)
  var world = World(1)
  for _ in 0..5 {
    descend_to(edit world, 0.15)
    world.step(:keys(Command {}))
    expect Readout(world).status == "Too low for stars"
    finish_arrival(edit world, :idle)
  }
}

// Lowers the arriving ship at 0.8 m/s, and waits until it's reviewed.
fn land_by_hand(edit world: World) {
  while world.arriving().ship.clearance(world.lot) > 0.05 {
    world.step(:keys(autopilot.match_velocity(world.arriving().ship, vec2(0, -0.8))))
  }

  finish_arrival(edit world, :keys(Command {}))
}

test "a ship that's taken over at 50 cm becomes the player's as it climbs past 1 m" {
  var world = World(1), clearance: F32 = 0.5
  descend_to(edit world, clearance)
  while clearance < 1.5 {
    world.step(:keys(autopilot.match_velocity(world.arriving().ship, vec2(0, 0.8))))
    expect Readout(world).status
      == if clearance > 1 { "You're flying" } else { "Too low for stars" }
    clearance = world.arriving().ship.clearance(world.lot)
  }

  land_by_hand(edit world)
  expect Readout(world).stars == 2 and world.latest_review?.stars() == 2
}

// The page shows a lot from its first second on, so its six seconds are the world's seven.
test "the first ship's stars are the player's if they take it over as it hovers" {
  var world = World(1)
  for _ in 0..each(6, 7) * 60 { world.step(:idle) }
  world.step(:keys(Command {}))
  expect Readout(world).status == "You're flying"
  land_by_hand(edit world)
  expect Readout(world).stars == 2 and world.latest_review?.stars() == 2
}

test "a ship is counted as parked, and said to have landed, only while its landing counts" {
  var world = World(1)
  world.step(:idle)
  expect Readout(world).standing == 0
  while not world.arriving().landing.counts() {
    expect Readout(world).status == "On autopilot"
    world.step(:idle)
  }

  expect Readout(world).status == "Landed" and Readout(world).standing == 6
}

test "a card gives each review of its shift with the stars that the player got" {
  expect card_for(job_after(earning(18) + [:three])) is none
  card = card_for(job_after(earning(18) + [:three, :two, :wreck, :autopilot, :give_up, :one]))
  expect card == Card {
    verdict: :short_of_quota,
    progress: Progress { shift: 2, turn: 6, stars: 6, quota: 10, wrecks: 1 },
    entries: [
      Entry { stars: 3, text: "Zib's scooter parked perfectly." },
      Entry { stars: 2, text: "Zib's scooter came down hard." },
      Entry { stars: 0, text: "Zib's scooter is wrecked, and has to be towed." },
      Entry { stars: 0, text: "Zib's scooter parked perfectly. Not your landing." },
      Entry { stars: 0, text: "Zib's scooter couldn't find its feet, and has given up." },
      Entry { stars: 1, text: "Zib's scooter came down hard and sandblasted the neighbors." },
    ],
    total: 24,
    is_new_best: false,
  }
}

// The first job's marked bay has its middle at x = 14.5, and the ground is at y = 6.5.
test "the arrow is at the edge that the marked bay is beyond, just above the ground" {
  (left, arrow) = each<(F32, Arrow?)>(
    (15, Arrow { edge: :left, top: 0.5 }),
    (14, none),
    (5, none),
    (4, Arrow { edge: :right, top: 0.5 }),
  )

  frame = Camera2d { top_left: vec2(left, 18.5), size: vec2(10, -20) }
  expect arrow_for(World.for_job(), frame) == arrow
}

// On a sideways phone the button is level with the ground, and takes the outer fifth of the width.
test "wherever a ship is down, it's clear of the side that Park it takes" {
  ship = Ship { model: :hauler, at: vec2(F32(each(3..62)), 7) }
  frame = camera.watching(ship.at.x, each(F32(17), 25, 36)).frame(800.0 / 360)
  for rim in [ship.at.x - 2.9, ship.at.x + 2.9] {
    seen = (rim - frame.top_left.x) / frame.size.x
    expect if park_edge_for(ship) == :left { seen > 0.2 } else { seen < 0.8 }
  }
}
