import ./lot { steps_in, terraced }
import ./ship { Model }

const flat = terraced(4000, 4000)
const aloft = Ship { model: :runabout, at: vec2(28.5, 15) }
const standing = Ship { model: :runabout, at: vec2(28.5, 5.37) }
const cut: Input = :keys(Command {})
const full_thrust: Input = :keys(Command { thrust: 1 })

fn arriving(ship: Ship) -> Visitor {
  Visitor { number: 0, ship, bay: 3, pilot: Autopilot(:careful) }
}

// Lets time pass while the ship is pinned where it is, so that only the visitor's clocks move on.
fn run_pinned(edit guest: Visitor, input: Input, seconds: F32) {
  held = copy guest.ship
  for _ in 0..steps_in(seconds) {
    guest.step(input, flat)
    guest.ship = held
  }
}

// Whether the next step would open the throttle.
fn would_thrust(take guest: Visitor, input: Input) -> Bool {
  guest.step(input, flat)
  guest.ship.throttle > 0
}

test "the autopilot takes back a ship that's left for eight seconds, and not before" {
  var guest = arriving(Ship { ..aloft, velocity: vec2(0, -5) })
  run_pinned(edit guest, cut, 1)
  run_pinned(edit guest, :idle, 7.9)
  expect guest.is_flown_by_player() and not would_thrust(guest, :idle)
  run_pinned(edit guest, :idle, 0.2)
  expect not guest.is_flown_by_player() and would_thrust(guest, :idle)
}

test "any input takes the ship over, and starts the eight seconds again" {
  input = each(cut, Input.toward(vec2(28.5, 12)))
  var guest = arriving(aloft)
  for _ in 0..3 {
    run_pinned(edit guest, input, 0.02)
    run_pinned(edit guest, :idle, 7.9)
    expect guest.is_flown_by_player()
  }
}

test "a ship that lands just before the eight seconds are up is still the player's" {
  var guest = arriving(aloft)
  run_pinned(edit guest, cut, 1)
  run_pinned(edit guest, :idle, 7)
  guest.ship = standing
  run_pinned(edit guest, :idle, 4)
  expect guest.phase == :parked and guest.is_flown_by_player()
}

test "a pilot who can't land gives up after 50 seconds, and not before" {
  var guest = arriving(aloft)
  run_pinned(edit guest, :idle, 49.9)
  expect guest.phase == :arriving
  run_pinned(edit guest, :idle, 0.2)
  expect guest.phase == :leaving
}

test "the player has as long as they like, and the pilot's 50 seconds start when they let go" {
  var guest = arriving(aloft)
  run_pinned(edit guest, cut, 120)
  run_pinned(edit guest, :idle, 49.9)
  expect guest.phase == :arriving
  run_pinned(edit guest, :idle, 0.2)
  expect guest.phase == :leaving
}

test "the player can take over a ship that the autopilot has landed, and keep it" {
  var guest = Visitor { ..arriving(standing), pilot: Autopilot(:reckless) }
  run_pinned(edit guest, :idle, 2)
  expect guest.landing.counts()
  run_pinned(edit guest, :keys(Command { thrust: 0.2 }), 60)
  expect guest.phase == :arriving and guest.is_flown_by_player()
  run_pinned(edit guest, :idle, 2.6)
  expect guest.phase == :parked and not guest.is_players_landing()
}

test "a ship that lands or is wrecked as its 50 seconds run out doesn't give up" {
  (ship, ending) = each((standing, Phase.parked), (Ship { ..standing, strain: 1 }, Phase.towed))
  var guest = Visitor { ..arriving(ship), pilot: Autopilot(:reckless), waited: 49 }
  while guest.phase == :arriving { run_pinned(edit guest, :idle, 0.02) }
  expect guest.phase == ending
}

test "a ship is parked once its landing has counted for two and a half seconds" {
  var guest = arriving(standing)
  run_pinned(edit guest, cut, 0.7)
  expect not guest.landing.counts()
  run_pinned(edit guest, cut, 0.05)
  expect guest.landing.counts()
  run_pinned(edit guest, cut, 2.4)
  expect guest.phase == :arriving
  run_pinned(edit guest, cut, 0.2)
  expect guest.phase == :parked
}

test "thrust, or a foot that lifts, starts the two and a half seconds again" {
  var guest = arriving(standing)
  run_pinned(edit guest, cut, 3)
  run_pinned(edit guest, :keys(Command { thrust: 1 }), 0.02)
  run_pinned(edit guest, cut, 2.4)
  expect guest.phase == :arriving and guest.landing.counts()

  guest.ship = aloft
  run_pinned(edit guest, cut, 0.02)
  guest.ship = standing
  run_pinned(edit guest, cut, 3.15)
  expect guest.phase == :arriving
  run_pinned(edit guest, cut, 0.2)
  expect guest.phase == :parked
}

test "a wreck is towed after two seconds, whatever the player does" {
  broken = Ship { ..aloft, strain: 1 }
  overturned = Ship { ..aloft, angle: 2 }
  var guest = Visitor {
    ..arriving(each(broken, overturned)),
    phase: each(Phase.arriving, Phase.parked),
  }

  run_pinned(edit guest, cut, 1.9)
  expect guest.phase != :towed
  run_pinned(edit guest, cut, 0.2)
  expect guest.phase == :towed
}

test "a ship that's tumbling through the air isn't a wreck yet" {
  var guest = arriving(Ship { ..aloft, angle: 2, velocity: vec2(0, -1) })
  run_pinned(edit guest, cut, 5)
  expect guest.phase == :arriving
}

test "a ship that can't get away is towed after 20 seconds" {
  var guest = Visitor { ..arriving(standing), phase: :leaving }
  run_pinned(edit guest, :idle, 19.9)
  expect guest.phase == :leaving and not guest.is_gone()
  run_pinned(edit guest, :idle, 0.2)
  expect guest.phase == :towed
}

test "the player flies only the arriving ship" {
  expect would_thrust(arriving(aloft), full_thrust)
  expect not would_thrust(Visitor { ..arriving(standing), phase: :parked }, full_thrust)
}

test "a climb is braked smoothly, and ends at the ceiling with no bounce and no strain" {
  model = each(Model.all)
  var guest = arriving(Ship { model, at: vec2(28.5, each(F32(6), 15, 24)), throttle: 1 })
  for _ in 0..20 * 60 {
    before = copy guest.ship
    guest.step(full_thrust, flat)
    expect before.at.y <= guest.ship.at.y <= 25

    // It's slowed no harder than its own engine could push it.
    expect before.velocity.y - guest.ship.velocity.y <= model.power / 60
  }

  expect guest.ship.at.y > 24.9 and guest.ship.strain == 0
}

test "a newcomer comes in from above, and full thrust can't keep it there" {
  var guest = arriving(Ship { model: each(Model.all), at: vec2(28.5, 29), velocity: vec2(0, -4) })
  for _ in 0..10 * 60 {
    before = copy guest.ship
    guest.step(full_thrust, flat)
    expect guest.ship.at.y <= max(before.at.y, 25)
    expect (guest.ship.velocity.y - before.velocity.y).abs() < 0.1
  }

  expect guest.ship.at.y.is_near(25, 0.1)
}

test "a ship can be steered at the ceiling" {
  steer = each(F32(-1), 1)
  var guest = arriving(Ship { ..aloft, at: vec2(28.5, 25), throttle: 1 })
  for _ in 0..120 { guest.step(:keys(Command { thrust: 1, steer }), flat) }
  expect (guest.ship.at.x - 28.5) * steer > 5 and guest.ship.at.y == 25
}

test "a ship that's leaving or towed goes out through the top" {
  phase = each(Phase.leaving, Phase.towed)
  var guest = Visitor { ..arriving(standing), phase }
  for _ in 0..12 * 60 { guest.step(:idle, flat) }
  expect guest.is_gone() and guest.phase == phase
}
