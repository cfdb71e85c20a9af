import ./sim/bays { Bay }
import ./sim/job { Turn, Verdict, earning }
import ./sim/ship { Command }
import ./sim/world { arrange, break_one }

fn job_of(game: Game) -> read Job { game.job else panic("it's free play") }

fn take_turns(edit game: Game, turns: [Turn]) {
  for turn in turns {
    game.start_next_shift()
    expect not game.is_stopped()
    reviewed = game.world.reviewed
    arrange(edit game.world, turn)
    while game.world.reviewed == reviewed { game.step(:idle) }
  }
}

fn is_unmoved(before: Game, after: Game) -> Bool {
  (was, now) = (before.world, after.world)
  now.lot.soil.columns == was.lot.soil.columns
    and now.lot.soil.airborne == was.lot.soil.airborne
    and now.visitors.map(guest => guest.ship) == was.visitors.map(guest => guest.ship)
    and now.steps == was.steps
    and after.frame() == before.frame()
}

test "a shift's six arrivals are counted, and the lot stands still until the next shift" {
  var game = Game.for_job()
  take_turns(edit game, [:three, :two, :wreck, :autopilot, :two, :one])
  job = copy job_of(game)
  expect job.reviews.map(review => review.players_stars()) == [3, 2, 0, 0, 2, 1]
  expect job.reviews[3].stars() > 0
  expect (job.verdict(), job.total(), game.world.player_stars) == (Verdict.shift_done, 8, 8)

  stopped = copy game
  for _ in 0..60 * 60 { game.step(:keys(Command { thrust: 1 })) }
  expect is_unmoved(stopped, game)

  game.start_next_shift()
  expect is_unmoved(stopped, game) and game.world.lot.soil.loosened > 0
  next = copy job_of(game)
  expect (next.shift(), next.shift_stars(), next.wrecks()) == (:second, 0, 1)
  expect game.world.arriving().ship.model == :runabout and game.world.arriving().pilot.is_waiting()
  game.step(:idle)
  expect game.world.steps == stopped.world.steps + 1
}

test "a job that has ended stays stopped" {
  wrecks: List<Turn> = [:wreck, :autopilot_wreck, :wreck]
  (turns, verdict) = each((earning(7), Verdict.short_of_quota), (wrecks, Verdict.too_many_wrecks))
  var game = Game.for_job()
  take_turns(edit game, turns)
  ended = copy game
  game.start_next_shift()
  game.step(:idle)
  expect is_unmoved(ended, game) and job_of(game).verdict() == verdict
}

test "giving up uses a turn, but neither that nor towing a parked or leaving ship is a wreck" {
  var game = Game.for_job()
  take_turns(edit game, [:give_up])
  broken = [break_one(edit game.world, :parked), break_one(edit game.world, :leaving)]
  for _ in 0..150 { game.step(:idle) }
  towed = game.world.visitors.filter(guest => guest.phase == :towed)
  expect towed.map(guest => guest.number) == broken
  expect (job_of(game).turn(), job_of(game).wrecks()) == (2, 0)
}

test "free play never stops" {
  var game = Game(1)
  take_turns(edit game, List.filled(7, Turn.wreck))
  expect game.job is none and not game.is_stopped()
}

// ## A player who has only the keys

// `braking` is the share of the engine's spare power that it counts on, and `cut` is the height at
// which it lets go.
pub table Style | braking: F32 | cut: F32 | is_in_marked_bay: Bool {
  neat          | 0.85         | 0.2      | true
  sloppy        | 0.05         | 1.6      | false
}

// Crosses high up to a bay, falls, and brakes.
pub fn keys_to_hold(world: World, style: Style) -> Input {
  ship = world.arriving().ship
  clearance = ship.clearance(world.lot)
  if clearance < style.cut { return :idle }
  bay = if style.is_in_marked_bay { world.arriving().bay } else { other_free_bay(world) }
  way = bays.middle_of(bay) - ship.at.x
  lacking = (way * 0.7).clamp(-6, 6) - ship.velocity.x
  braking = 2 * (ship.model.power - 2) * style.braking
  room = if way.abs() > 1.5 { ship.at.y - 14 } else { clearance }
  is_too_fast = room < 0 or -ship.velocity.y > (1 + braking * room).sqrt()
  command = Command {
    thrust: if is_too_fast { 1 } else { 0 },
    steer: if clearance < 1 or lacking.abs() < 0.25 { 0 } else if lacking > 0 { 1 } else { -1 },
  }

  if command == Command {} and world.arriving().is_flown_by_player() {
    :idle
  } else {
    :keys(command)
  }
}

fn other_free_bay(world: World) -> Bay {
  for bay in 0..bays.bay_count {
    is_taken =
      world.visitors.any(guest => guest.phase == :parked and bays.nearest(guest.ship.at.x) == bay)
    if bay != world.arriving().bay and not is_taken { return bay }
  }

  panic("no other bay is free")
}

test "a job can be won in about five minutes, changing keys 15 times a second" {
  set_time_limit(6m)
  var game = Game.for_job()
  for _ in 0..5 {
    game.start_next_shift()
    while not game.is_stopped() {
      held = keys_to_hold(game.world, :neat)
      for _ in 0..4 { game.step(held) }
    }
  }

  expect job_of(game).verdict() == :valet_of_the_month and 240 < game.world.seconds() < 360
  expect job_of(game).total() == game.world.player_stars
}
