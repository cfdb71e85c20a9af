// Everything that moves, with no drawing.
import random { Rng }
import ../rules/ground { column_count }
import ../rules/landing
import ./erosion
import ./lot { Lot, tick }
import ./pelting { Hit }
import ./review { Review }
import ./traffic
import ./visitor { Input, Visitor }

// `visitors` are in the order that they came, and `admitted` counts all that ever have.
pub type World {
  pub readonly lot: Lot,
  pub readonly visitors: List<Visitor>,
  pub readonly steps: Int = 0,
  pub readonly admitted: Int,
  pub readonly latest_review: Review? = none,
  pub readonly player_stars: Int = 0,
  rng: Rng,
}

pub fn World.new(seed: u32) -> World {
  lot = Lot(seed)
  visitors = traffic.opening_crowd(lot)
  World { lot, admitted: visitors.size, visitors, rng: random.stream(seed, 1) }
}

pub fn World.seconds(self) -> F32 { F32(@steps) * tick }

// The ship that the player can fly.
pub fn World.arriving(self) -> read Visitor {
  @visitors.last() else panic("a ship is always arriving")
}

pub fn World.step(edit self, input: Input) {
  // A column loses nothing, unless the exhaust there is stronger than its top grain. Even then, it
  // loses only that grain.
  claim every column in 0..column_count {
    erosion.is_fairly_worn(
      (old @lot).soil.columns[column],
      @lot.soil.columns[column],
      @lot.stress[column],
    )
  }

  // The ground's own claims count grains against `original`, so that must never change.
  claim @lot.soil.original == (old @lot).soil.original

  // A landing counts only if both feet rest on the ground as this step has left it.
  claim every guest in @visitors {
    if guest.landing.counts() {
      landing.is_standing(guest.ship.stance(@lot), @lot.soil, @lot.boulders)
    }
  }

  @steps += 1
  for guest in @visitors { guest.ship.stir(edit @lot.exhaust) }
  @lot.step()
  @pelt_neighbors()
  traffic.bump(edit @visitors)
  for edit guest in @visitors { guest.step(input, @lot) }
  @direct_traffic()
  for edit guest in @visitors {
    guest.landing.watch(guest.ship.stance(@lot), @lot.soil, @lot.boulders)
  }
}

fn World.pelt_neighbors(edit self) {
  var all_hits = List<Hit>()
  for edit guest in @visitors {
    hits = if guest.phase == :parked { @lot.pelt(guest.ship) } else { [] }
    guest.pelting.endure(hits)
    all_hits.extend(hits)
  }

  @visitors[@visitors.size - 1].neighbor_hits += all_hits.count(hit => @is_arrival_to_blame(hit))
}

// A grain that came from nearer to a departing ship was thrown by that one.
fn World.is_arrival_to_blame(self, hit: Hit) -> Bool {
  distance = (hit.from - @arriving().ship.at.x).abs()
  not @visitors.any(
    guest => guest.phase == :leaving and (hit.from - guest.ship.at.x).abs() < distance
  )
}

fn World.direct_traffic(edit self) {
  if @arriving().phase != :arriving {
    @note(Review(@arriving()))
    var newcomer = traffic.admit(edit @visitors, @admitted, edit @rng)
    if @arriving().is_flown_by_player() { newcomer.pilot.wait_for_player() }
    @visitors.push(newcomer)
    @admitted += 1
  }

  @visitors.retain(guest => not guest.is_gone())
}

fn World.note(edit self, take review: Review) {
  if review.is_players { @player_stars += review.stars() }
  @latest_review = review
}
