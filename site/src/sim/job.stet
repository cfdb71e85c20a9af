// How a job is going: the reviews that it has had, and what they come to.
import ./review { Review }
import ./shifts { Shift, ships_per_shift }

pub const wreck_limit = 3

// What a card says. Only `shift_done` lets the job go on.
pub type Verdict = shift_done | short_of_quota | too_many_wrecks | valet_of_the_month

// `reviews` are this shift's, and `earlier` has those of each shift before it.
pub type Job {
  pub readonly earlier: List<List<Review>> = [],
  pub readonly reviews: List<Review> = [],
} where earlier.size < Shift.all.size and reviews.size <= ships_per_shift

pub fn Job.new() -> Job { Job {} }

pub fn Job.shift(self) -> Shift { Shift.all[@earlier.size] }

// The ship's turn, from 1. It stays at the last ship's while a card is up.
pub fn Job.turn(self) -> Int {
  if @verdict() is none { @reviews.size + 1 } else { @reviews.size }
}

pub fn Job.shift_stars(self) -> Int { stars_in(@reviews) }

pub fn Job.total(self) -> Int { @earlier.sum(shift => stars_in(shift)) + stars_in(@reviews) }

pub fn Job.wrecks(self) -> Int {
  @earlier.sum(shift => wrecks_in(shift)) + wrecks_in(@reviews)
}

fn stars_in(reviews: [Review]) -> Int { reviews.sum(Review.players_stars) }

fn wrecks_in(reviews: [Review]) -> Int { reviews.count(review => review.outcome == :wrecked) }

// It's none while the shift goes on.
pub fn Job.verdict(self) -> Verdict? {
  if @wrecks() >= wreck_limit { return :too_many_wrecks }
  if @reviews.size < ships_per_shift { return none }
  if @shift_stars() < @shift().quota { return :short_of_quota }
  if @shift() == :fifth { :valet_of_the_month } else { :shift_done }
}

// Uses a turn for an arrival that has ended.
pub fn Job.record(edit self, take review: Review) {
  require @verdict() is none

  @reviews.push(review)
}

// It does nothing unless a shift has just been done.
pub fn Job.start_next_shift(edit self) {
  if @verdict() == :shift_done { @earlier.push(replace(edit @reviews, [])) }
}
