import ./review { Marks, Outcome }

// The ways that a turn can go. The first four are landings of the player's, by their stars.
pub table Turn    | stars: Int {
  three           | 3
  two             | 2
  one             | 1
  zero            | 0
  autopilot       | 0
  wreck           | 0
  autopilot_wreck | 0
  give_up         | 0
}

pub fn review_of(turn: Turn) -> Review {
  stars = if turn == :autopilot { 3 } else { turn.stars }
  outcome: Outcome = match turn {
    :wreck | :autopilot_wreck => :wrecked
    :give_up => :gave_up
    else => :parked(Marks {
      is_gentle: stars >= 3,
      is_tidy: stars >= 2,
      has_bumped: false,
      parking: if stars >= 1 { :square } else { :wrong_bay },
    })
  }

  Review { name: "Zib's scooter", is_players: turn is not :autopilot | :autopilot_wreck, outcome }
}

// Six landings that earn this many stars.
pub fn earning(stars: Int) -> List<Turn> {
  List.filled_by(6, turn => Turn.all[3 - (stars + turn) / 6])
}

pub fn job_after(turns: [Turn]) -> Job {
  var job = Job()
  for turn in turns {
    job.start_next_shift()
    job.record(review_of(turn))
  }

  job
}

// The verdict, the shift's stars, its quota and the total.
fn card_after(turns: [Turn]) -> (Verdict?, Int, Int, Int) {
  job = job_after(turns)
  (job.verdict(), job.shift_stars(), job.shift().quota, job.total())
}

test "a wreck and an autopilot's landing each use a turn, and earn nothing" {
  expect card_after([:three, :two, :wreck, :autopilot, :two]) == (none, 7, 8, 7)
  expect card_after([:three, :two, :wreck, :autopilot, :two, :zero]) == (:short_of_quota, 7, 8, 7)
  expect card_after([:three, :two, :wreck, :autopilot, :two, :one]) == (:shift_done, 8, 8, 8)
}

test "the next shift keeps the wrecks and the total, and starts its stars and turns afresh" {
  var job = job_after([:three, :two, :wreck, :autopilot, :two, :one])
  expect job.turn() == 6
  job.start_next_shift()
  expect (job.shift(), job.turn(), job.shift_stars(), job.wrecks(), job.total())
    == (:second, 1, 0, 1, 8)
}

test "spare stars don't count toward the next quota" {
  expect card_after(earning(18) + earning(9)) == (:short_of_quota, 9, 10, 27)
}

test "a third wreck ends the job at once, whoever was flying, and even with the quota met" {
  first: List<Turn> = [:three, :three, :wreck, :three, :three, :three]
  expect card_after(first + [:three, :three, :wreck, :three, :three, :wreck])
    == (:too_many_wrecks, 12, 10, 27)
  expect card_after([:wreck, :autopilot_wreck, :wreck]) == (:too_many_wrecks, 0, 8, 0)
  expect card_after([:wreck, :give_up, :wreck, :give_up]) == (none, 0, 8, 0)
}

test "just meeting all five quotas makes the valet of the month" {
  four_shifts = [8, 10, 12, 13].flat_map(earning)
  expect card_after(four_shifts + earning(14)) == (:valet_of_the_month, 14, 14, 57)
  expect card_after(four_shifts + earning(13)) == (:short_of_quota, 13, 14, 56)
}

// Most turns are perfect, or few jobs would get past their first shift.
test "a job agrees with a plain count of its turns" (slips: List<(u8, Turn)>) {
  var turns = List.filled(30, Turn.three), job = Job()
  for (at, turn) in slips { turns[at % 30] = turn }
  for done in 1..=30 {
    job.start_next_shift()
    job.record(review_of(turns[done - 1]))
    shift = (done - 1) / 6
    stars = turns[shift * 6..done].sum(turn => turn.stars)
    wrecks = turns[..done].count(turn => turn is :wreck | :autopilot_wreck)
    is_short = done % 6 == 0 and stars < [8, 10, 12, 13, 14][shift]
    expect (Int(job.shift()), job.shift_stars(), job.wrecks()) == (shift, stars, wrecks)
    expect job.total() == turns[..done].sum(turn => turn.stars)
    if wrecks == 3 or is_short or done == 30 {
      job.start_next_shift()
      expect job.verdict()
        == if wrecks == 3 {
          Verdict.too_many_wrecks
        } else if is_short {
          Verdict.short_of_quota
        } else {
          Verdict.valet_of_the_month
        }

      return
    }

    expect job.verdict() == if done % 6 == 0 { some(Verdict.shift_done) } else { none }
  }
}
