// How a job is going: the reviews that it has had, and what they come to.
import ./review { Review }
import ./shifts { Shift, ships_per_shift }

pub const wreck_limit = 3

// What a card says. Only `shift_done` lets the job go on.
pub type Verdict = shift_done | short_of_quota | too_many_wrecks | valet_of_the_month

// `reviews` are this shift's, and `earlier` has those of each shift before it.
pub type Job {
  pub readonly earlier: List<List<Review>> = [],
  pub readonly reviews: List<Review> = [],
} where earlier.size < Shift.all.size and reviews.size <= ships_per_shift
  // No shift begins unless every earlier one had its six ships, and met its quota by itself.
  claim every index, shift in @earlier { shift.size == 6 and earned_in(shift) >= quota_of(index) }
  // None begins after a third wreck either, and there's never a fourth.
  claim @earlier.sum(shift => wrecked_in(shift)) < 3 and @wrecked() <= 3

// These have their own sums and numbers, so that a slip in the code's shows.
pub spec fn Job.earned(self) -> Int {
  @earlier.sum(shift => earned_in(shift)) + earned_in(@reviews)
}

spec fn Job.wrecked(self) -> Int {
  @earlier.sum(shift => wrecked_in(shift)) + wrecked_in(@reviews)
}

spec fn wrecked_in(reviews: [Review]) -> Int { reviews.count(review => review.outcome == :wrecked) }

spec fn earned_in(reviews: [Review]) -> Int {
  reviews.sum(review => if review.is_players { review.stars() } else { 0 })
}

spec fn quota_of(index: Int) -> Int {
  match index {
    0 => 8
    1 => 10
    2 => 12
    3 => 13
    else => 14
  }
}

pub fn Job.new() -> Job { Job {} }

pub fn Job.shift(self) -> Shift { Shift.all[@earlier.size] }

// The ship's turn, from 1. It stays at the last ship's while a card is up.
pub fn Job.turn(self) -> Int {
  if @verdict() is none { @reviews.size + 1 } else { @reviews.size }
}

pub fn Job.shift_stars(self) -> Int { stars_in(@reviews) }

pub fn Job.total(self) -> Int {
  claim result == @earned()

  @earlier.sum(shift => stars_in(shift)) + stars_in(@reviews)
}

pub fn Job.wrecks(self) -> Int {
  claim result == @wrecked()

  @earlier.sum(shift => wrecks_in(shift)) + wrecks_in(@reviews)
}

fn stars_in(reviews: [Review]) -> Int { reviews.sum(Review.players_stars) }

fn wrecks_in(reviews: [Review]) -> Int { reviews.count(review => review.outcome == :wrecked) }

// It's none while the shift goes on.
pub fn Job.verdict(self) -> Verdict? {
  spec is_met = @reviews.size == 6 and earned_in(@reviews) >= quota_of(@earlier.size)
  claim (result is none) == (@wrecked() < 3 and @reviews.size < 6)
  claim (result == :too_many_wrecks) == (@wrecked() == 3)
  claim (result == :shift_done) == (@wrecked() < 3 and is_met and @earlier.size < 4)
  claim (result == :valet_of_the_month) == (@wrecked() < 3 and is_met and @earlier.size == 4)

  if @wrecks() >= wreck_limit { return :too_many_wrecks }
  if @reviews.size < ships_per_shift { return none }
  if @shift_stars() < @shift().quota { return :short_of_quota }
  if @shift() == :fifth { :valet_of_the_month } else { :shift_done }
}

// Uses a turn for an arrival that has ended.
pub fn Job.record(edit self, take review: Review) {
  require @verdict() is none
  claim @earned() == old @earned() + if review.is_players { review.stars() } else { 0 }
  claim @wrecked() == old @wrecked() + Int(review.outcome == :wrecked)

  @reviews.push(review)
}

// It does nothing unless a shift has just been done.
pub fn Job.start_next_shift(edit self) {
  claim @earned() == old @earned() and @wrecked() == old @wrecked()
  claim if old @verdict() == :shift_done {
    @earlier.size == old @earlier.size + 1 and @reviews.is_empty()
  } else {
    identical(self, old self)
  }

  if @verdict() == :shift_done { @earlier.push(replace(edit @reviews, [])) }
}
