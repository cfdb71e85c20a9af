// Everything that moves, with no drawing.
import random { Rng }
import ../rules/ground { column_count }
import ./erosion
import ./lot { Lot, tick }
import ./pelting { Hit }
import ./review { Review }
import ./shifts
import ./traffic
import ./visitor { Input, Visitor }

// The page opens on this lot, and every job is on a fresh copy of it.
pub const first_seed: u32 = 1

// `visitors` are in the order that they came, and `reviewed` counts the arrivals that have ended.
pub type World {
  pub readonly lot: Lot,
  pub readonly visitors: List<Visitor>,
  pub readonly steps: Int = 0,
  pub readonly reviewed: Int = 0,
  pub readonly latest_review: Review? = none,
  pub readonly player_stars: Int = 0,
  is_job: Bool = false,
  rng: Rng,
}
  // A ship is always arriving, so none is reviewed twice.
  claim @visitors.last() is some(guest) and guest.phase == :arriving

pub fn World.new(seed: u32) -> World {
  lot = Lot(seed)
  World { lot, visitors: traffic.opening_crowd(lot), rng: random.stream(seed, 1) }
}

pub fn World.for_job() -> World {
  lot = Lot(first_seed)
  var visitors = traffic.settled_crowd(lot), rng = random.stream(first_seed, 1)
  admit_next(edit visitors, edit rng, reviewed: 0, is_job: true)
  World { lot, visitors, is_job: true, rng }
}

pub fn World.seconds(self) -> F32 { F32(@steps) * tick }

// The ship that the player can fly.
pub fn World.arriving(self) -> read Visitor {
  @visitors.last() else panic("a ship is always arriving")
}

// The latest review, if there has been one since the count of them was `reviewed`.
pub fn World.review_since(self, reviewed: Int) -> Review? {
  if @reviewed > reviewed { @latest_review } else { none }
}

pub fn World.step(edit self, input: Input) {
  // A column loses nothing, unless the exhaust there is stronger than its top grain. Even then, it
  // loses only that grain.
  claim every column in 0..column_count {
    erosion.is_fairly_worn(
      (old @lot).soil.columns[column],
      @lot.soil.columns[column],
      @lot.stress[column],
    )
  }

  // The ground's own claims count grains against `original`, so that must never change.
  claim @lot.soil.original == (old @lot).soil.original

  // A landing counts only if both feet rest on the ground as this step has left it.
  claim every guest in @visitors { guest.is_fairly_judged(@lot) }

  // So must those of a ship that this step parks.
  claim every guest in @visitors { is_fairly_parked(guest, old @visitors, @lot) }

  // Stars are never taken away. They come three at most, for such a landing of the player's ship.
  claim 0 <= @player_stars - old @player_stars <= 3
  claim if @player_stars > old @player_stars {
    any guest in @visitors {
      is_landed_by_player(guest, (old self).arriving().number, @lot)
    }
  }

  // They're those of this step's review, if it has one and the landing was the player's.
  claim if @reviewed == old @reviewed {
    @player_stars == old @player_stars
  } else {
    @reviewed == old @reviewed + 1
      and @latest_review is some(said)
      and @player_stars == old @player_stars + if said.is_players { said.stars() } else { 0 }
  }

  // An arrival is marked just when it strikes a parked ship at more than 1 m/s. It keeps the mark
  // until it's reviewed, and then can't have all three stars.
  spec arrival = (old self).arriving()
  spec has_bumped = arrival.has_bumped or traffic.is_bumping(arrival.ship, old @visitors)
  claim if @reviewed == old @reviewed { @arriving().has_bumped == has_bumped }
  claim if @reviewed != old @reviewed and has_bumped {
    @latest_review is some(review)
      and review.stars() <= 2
      and @player_stars - old @player_stars <= 2
  }

  // A landing becomes the player's only in a step that begins with both feet more than 1 m up.
  claim if @arriving().is_players_landing() or @player_stars > old @player_stars {
    arrival.is_players_landing() or arrival.ship.has_feet_above(1, @lot)
  }

  @steps += 1
  for guest in @visitors { guest.ship.stir(edit @lot.exhaust) }
  @lot.step(engines: @visitors.map(Visitor.engine))
  blow = traffic.hardest_blow(@arriving().ship, @visitors)
  @visitors[@visitors.size - 1].take_blow(blow)
  @pelt_neighbors()
  traffic.tow_the_pinned(edit @visitors)
  traffic.push_apart(edit @visitors)

  // Nothing so far has moved the arrival, changed whose it is, or parked a ship.
  prove @arriving().is_players_landing() == arrival.is_players_landing()
  prove @arriving().ship.has_feet_above(1, @lot) == arrival.ship.has_feet_above(1, @lot)
  prove every guest in @visitors {
    guest.phase != :parked
      or any other in old @visitors { other.number == guest.number and other.phase == :parked }
  }

  // Every ship moves, and its landing is judged.
  for edit guest in @visitors { guest.step(input, @lot) }
  prove every guest in @visitors { guest.is_fairly_judged(@lot) }
  prove every guest in @visitors { is_fairly_parked(guest, old @visitors, @lot) }

  // An arrival that has just ended is reviewed, and the next begins.
  latest = @visitors[@visitors.size - 1]
  if latest.phase != :arriving {
    review = Review(latest, needs_marked_bay: @is_job)
    @reviewed += 1
    @player_stars += review.players_stars()
    @latest_review = review
    admit_next(edit @visitors, edit @rng, reviewed: @reviewed, is_job: @is_job)

    // Making room only sends parked ships away.
    prove every guest in @visitors { guest.is_fairly_judged(@lot) }
    prove every guest in @visitors { is_fairly_parked(guest, old @visitors, @lot) }
  }

  @visitors.retain(guest => not guest.is_gone())
}

// If it's parked, then it either was among the `earlier` visitors already, or has just landed.
spec fn is_fairly_parked(guest: Visitor, earlier: [Visitor], lot: Lot) -> Bool {
  guest.phase != :parked
    or has_landed(guest, lot)
    or any other in earlier { other.number == guest.number and other.phase == :parked }
}

spec fn is_landed_by_player(guest: Visitor, number: Int, lot: Lot) -> Bool {
  guest.number == number
    and guest.is_flown_by_player()
    and guest.is_players_landing()
    and has_landed(guest, lot)
}

spec fn has_landed(guest: Visitor, lot: Lot) -> Bool {
  guest.landing.counts() and guest.ship.is_on_its_feet(lot)
}

fn World.pelt_neighbors(edit self) {
  claim traffic.are_same_stays(old @visitors, @visitors)

  var all_hits = List<Hit>()
  for edit guest in @visitors {
    hits = if guest.phase == :parked { @lot.pelt(guest.ship) } else { [] }
    guest.pelting.endure(hits)
    all_hits.extend(hits)
  }

  edit arrival = @visitors[@visitors.size - 1]
  arrival.neighbor_hits += all_hits.count(hit => hit.thrower == arrival.number)
}

// Lets in the ship that follows the last of the `visitors`. It waits for the player if they flew
// that one. On a job it always does, and the shifts choose its model.
fn admit_next(edit visitors: List<Visitor>, edit rng: Rng, reviewed: Int, is_job: Bool) {
  last = visitors[visitors.size - 1]
  (number, should_wait) = (last.number + 1, is_job or last.is_flown_by_player())
  booked = if is_job { shifts.model_after(reviewed) } else { none }
  var newcomer = traffic.admit(edit visitors, number, edit rng, booked: booked)
  if should_wait { newcomer.pilot.wait_for_player() }
  visitors.push(newcomer)
}
