// Keeps the lot crowded. One ship is always arriving, and the earliest leaves to make room.
import random { Rng }
import shading { vec2 }
import ./autopilot { Autopilot, Temper }
import ./bays { Bay, bay_count, bay_width }
import ./chance { between }
import ./lot { Lot }
import ./ship { Contact, Model, Ship }
import ./visitor { Phase, Visitor, sky_top }

// About how far a ship's weight squeezes its legs.
const sag: F32 = 0.11

const settling_steps = 60

const spare_bays = 3
const least_crowd = 4

// How far a ship may stray to either side on its way down.
const straying: F32 = 2.5

// A ship that takes off has this long to slip past a neighbor's rim, while its exhaust digs away
// the ground under them both.
const clearing_seconds: F32 = 5

// The ships that are there when the lot opens. The last is already coming down among the others.
pub fn opening_crowd(lot: Lot) -> List<Visitor> {
  var crowd = parked_crowd(lot)
  crowd.push(Visitor { ..placed(crowd.size, :runabout, 3, 4.5, lot), pilot: Autopilot(:nervous) })
  crowd
}

// The same parked ships, which have stood for long enough that their landings count.
pub fn settled_crowd(lot: Lot) -> List<Visitor> {
  var crowd = parked_crowd(lot)
  for edit guest in crowd {
    for _ in 0..settling_steps { guest.step(:idle, lot) }
  }

  crowd
}

fn parked_crowd(lot: Lot) -> List<Visitor> {
  var crowd = List<Visitor>()
  for (bay, model) in [
    (5, Model.scooter),
    (0, Model.runabout),
    (2, Model.camper),
    (7, Model.hauler),
    (4, Model.runabout),
  ] {
    crowd.push(Visitor { ..placed(crowd.size, model, bay, -sag, lot), phase: :parked })
  }

  crowd
}

fn placed(number: Int, model: Model, bay: Bay, altitude: F32, lot: Lot) -> Visitor {
  x = bays.middle_of(bay)
  ship = Ship { model, at: vec2(x, lot.surface(x) + model.stature() + altitude) }
  Visitor { number, ship, bay, pilot: Autopilot(:careful) }
}

// A bay is free if no ship that's staying reaches far into it.
fn free_bays(visitors: [Visitor]) -> List<Bay> {
  var free = List<Bay>()
  for bay in 0..bay_count {
    if not visitors.any(other => is_in_the_way(other, bay)) { free.push(bay) }
  }

  free
}

fn is_in_the_way(other: Visitor, bay: Bay) -> Bool {
  gap = (other.ship.at.x - bays.middle_of(bay)).abs() - other.ship.model.radius
  other.phase == :parked and gap < bay_width / 2 - 0.5
}

// A ship that's parked badly blocks two bays, so the lot can be short of bays with few ships in it.
fn is_too_full(visitors: [Visitor]) -> Bool {
  free = free_bays(visitors).size
  free == 0 or (free < spare_bays and visitors.count(guest => guest.phase == :parked) > least_crowd)
}

// Returns the next ship to arrive, having sent away enough of the others to leave it a bay. It may
// be of any model, unless one is `booked`.
pub fn admit(
  edit visitors: [Visitor],
  number: Int,
  edit rng: Rng,
  booked: Model? = none,
) -> Visitor {
  claim result.phase == :arriving and not result.landing.counts()
  claim not result.is_flown_by_player()
  claim every index, guest in old visitors {
    identical(visitors[index], guest)
      or (guest.phase == :parked
        and identical(visitors[index], Visitor { ..guest, phase: :leaving, waited: 0 }))
  }

  // A bay that's free already is chosen first, so that the newcomer seldom has to give way.
  already_free = free_bays(visitors)
  for index in 0..visitors.size {
    if visitors[index].phase == :parked and is_too_full(visitors) {
      visitors[index].begin(:leaving)
    }
  }

  bay = rng.choice(already_free) else rng.choice(free_bays(visitors)) else panic("no bay is free")
  model = booked else rng.choice(Model.all) else panic("there are no models")
  lane = clear_lane(visitors, model, bays.middle_of(bay))
  ship = Ship {
    model,
    at: vec2(lane + between(edit rng, -1.5, 1.5), sky_top - 1),
    velocity: vec2(between(edit rng, -2, 2), -4),
    throttle: 0.4,
  }

  var pilot = Autopilot(random_temper(edit rng))
  if lane != bays.middle_of(bay) { pilot.give_way() }
  Visitor { number, ship, bay, pilot }
}

// The nearest place to x where a ship can come down clear of those that are going up, or failing
// that, the clearest. The places that it tries include the middle of every bay.
fn clear_lane(visitors: [Visitor], model: Model, x: F32) -> F32 {
  rising = visitors.filter(guest => guest.phase == :leaving).map(guest => guest.ship)
  lanes = List.filled_by(56, k => F32(k) + 4.5)
  lanes.min_by(lane => (overlap(rising, model, lane), (lane - x).abs()))
    else panic("there are no lanes")
}

fn overlap(rising: [Ship], model: Model, lane: F32) -> F32 {
  rising.sum(ship => max(ship.model.radius + model.radius + straying - (ship.at.x - lane).abs(), 0))
}

fn random_temper(edit rng: Rng) -> Temper {
  match rng.below(12) {
    0 => :reckless
    1..=4 => :hasty
    5..=7 => :nervous
    else => :careful
  }
}

// Both lists have the same visitors, which may only have been pelted or pushed.
pub spec fn are_same_stays(earlier: [Visitor], later: [Visitor]) -> Bool {
  earlier.size == later.size
    and every index in 0..later.size { is_same_stay(earlier[index], later[index]) }
}

spec fn is_same_stay(earlier: Visitor, later: Visitor) -> Bool {
  later.number == earlier.number
    and later.phase == earlier.phase
    and later.has_bumped == earlier.has_bumped
    and later.is_players_landing() == earlier.is_players_landing()
    and identical(later.ship, Ship {
      ..earlier.ship,
      velocity: later.ship.velocity,
      spin: later.ship.spin,
    })
}

// The ship is striking a parked one at more than 1 m/s.
pub spec fn is_bumping(ship: Ship, visitors: [Visitor]) -> Bool {
  any other in visitors { other.phase == :parked and ship.blow_speed(other.ship) > 1 }
}

// The speed of the hardest blow that a ship is striking on a parked one, or 0 if there's none.
pub fn hardest_blow(ship: Ship, visitors: [Visitor]) -> F32 {
  claim (result > 1) == is_bumping(ship, visitors)

  var hardest: F32 = 0
  for index, other in visitors {
    invariant hardest >= 0 and (hardest > 1) == is_bumping(ship, visitors[..index])

    if other.phase != :parked { continue }
    speed = ship.blow_speed(other.ship)
    if speed > hardest { hardest = speed }
  }

  hardest
}

// A ship that's leaving can't move a parked one, so it's towed if it can't slip out from under it.
pub fn tow_the_pinned(edit visitors: [Visitor]) {
  claim every index, guest in old visitors {
    identical(visitors[index], guest)
      or (guest.phase == :leaving
        and identical(visitors[index], Visitor { ..guest, phase: :towed, waited: 0 }))
  }

  for index in 0..visitors.size {
    if is_pinned(visitors[index], visitors) { visitors[index].begin(:towed) }
  }
}

fn is_pinned(guest: Visitor, visitors: [Visitor]) -> Bool {
  guest.phase == :leaving
    and guest.waited > clearing_seconds
    and visitors.any(other => other.phase == :parked and guest.ship.touches(other.ship))
}

// Pushes apart the ships that touch, so far as they can move each other.
pub fn push_apart(edit visitors: [Visitor]) {
  claim are_same_stays(old visitors, visitors)

  for first in 0..visitors.size {
    for second in 0..visitors.size {
      if first == second { continue }
      (one, other) = (visitors[first].phase, visitors[second].phase)
      for Contact { point, way_out } in visitors[first].ship.contacts_in(visitors[second].ship) {
        closing = visitors[second].ship.velocity - visitors[first].ship.velocity
        force = way_out * 40 + closing * 2
        if can_move(other, one) { visitors[first].ship.push(point, force) }
        if can_move(one, other) { visitors[second].ship.push(point, -force) }
      }
    }
  }
}

// A leaving ship and the arriving one slip past each other, so that neither can pin the other.
table can_move(pusher: Phase, pushed: Phase) -> Bool {
  :towed    | _                    => false
  _         | :towed               => false
  :leaving  | :arriving or :parked => false
  :arriving | :leaving             => false
  _         | _                    => true
}
