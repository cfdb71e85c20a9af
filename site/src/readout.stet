// The words and figures that the page shows over the picture.
import shading { Camera2d, vec2 }
import ./rules/soil { Stress }
import ./sim/bays
import ./sim/job { Job, Verdict }
import ./sim/lot { Lot }
import ./sim/review { Review }
import ./sim/ship { Ship, sides }
import ./sim/terrain { ground_level }
import ./sim/visitor { Visitor }
import ./sim/world { World }

// `fullness` is 1 at the end of the dial, and `is_over` warns that a star or a leg is at risk.
pub data Gauge { key label: Text, value: Text, fullness: F32, is_over: Bool = false }

// Where the grains are that have been blown loose.
pub data Ledger { loosened: Int, landed: Int, airborne: Int, gone: Int }

// How far a job has got. Shifts and turns count from 1, and `stars` are this shift's.
pub data Progress { shift: Int, turn: Int, stars: Int, quota: Int, wrecks: Int }

pub fn Progress.new(job: Job) -> Progress {
  Progress {
    shift: Int(job.shift()) + 1,
    turn: job.turn(),
    stars: job.shift_stars(),
    quota: job.shift().quota,
    wrecks: job.wrecks(),
  }
}

// A review, with the stars that the player got from it.
pub data Entry { stars: Int, text: Text }

// What's shown when a shift or the job ends. `total` is the whole job's.
pub data Card {
  verdict: Verdict,
  progress: Progress,
  entries: List<Entry>,
  total: Int,
  is_new_best: Bool,
}

// It's none while the shift goes on.
pub fn card_for(job: Job, is_new_best: Bool = false) -> Card? {
  Card {
    verdict: try job.verdict(),
    progress: Progress(job),
    entries: job.reviews.map(entry_for),
    total: job.total(),
    is_new_best,
  }
}

fn entry_for(said: Review) -> Entry {
  aside = if said.outcome is :parked(_) and not said.is_players { " Not your landing." } else { "" }
  Entry { stars: said.players_stars(), text: said.sentence() + aside }
}

// An arrow at an edge of the picture. `top` runs from 0 at the picture's top to 1 at its bottom.
pub data Arrow { edge: Edge, top: F32 }
pub type Edge = left | right

// It points to the marked bay, and is none while that bay's middle is in the picture.
pub fn arrow_for(world: World, frame: Camera2d) -> Arrow? {
  beacon = vec2(bays.middle_of(world.arriving().bay), ground_level + 2)
  place = (beacon - frame.top_left) / frame.size
  if 0 <= place.x <= 1 { return none }
  Arrow { edge: if place.x < 0 { :left } else { :right }, top: place.y }
}

// The side of the window for "Park it". The camera stops at the map's side, so a ship in the last
// two bays may be seen in the right-hand corner.
pub fn park_edge_for(ship: Ship) -> Edge {
  if bays.nearest(ship.at.x) >= bays.bay_count - 2 { :left } else { :right }
}

// `stress` is the strongest that the exhaust is anywhere on the ground.
pub data Readout {
  ship_name: Text,
  status: Text,
  gauges: List<Gauge>,
  stress: Stress,
  ledger: Ledger,
  standing: Int,
  stars: Int,
  progress: Progress?,
}

pub fn Readout.new(world: World, job: Job? = none) -> Readout {
  claim result.ledger.loosened == result.ledger.landed + result.ledger.airborne + result.ledger.gone

  dirt = world.lot.soil
  Readout {
    ship_name: review.name_of(world.arriving()),
    status: status_of(world.arriving(), world.lot),
    gauges: gauges_for(world),
    stress: world.lot.stress.max() else 0,
    ledger: Ledger {
      loosened: dirt.loosened,
      landed: dirt.landed,
      airborne: dirt.airborne.size,
      gone: dirt.gone.sum(),
    },
    standing: world.visitors.count(guest => guest.landing.counts()),
    stars: world.player_stars,
    progress: job.map(Progress.new),
  }
}

fn status_of(guest: Visitor, lot: Lot) -> Str {
  if guest.ship.is_broken() { return "Legs broken" }
  if guest.landing.counts() { return "Landed" }
  if guest.is_players_landing() { return advice_for(guest.ship, lot) else "You're flying" }
  if guest.is_flown_by_player() { return advice_for(guest.ship, lot) else "Too low for stars" }
  if guest.pilot.is_waiting() { "Waiting for you" } else { "On autopilot" }
}

// Tells the player why a ship that's down hasn't landed.
fn advice_for(ship: Ship, lot: Lot) -> Str? {
  feet_down = sides.count(side => ship.foot_gap(side, lot) <= 0)
  if feet_down > 0 and ship.is_engine_on() { return "Cut the engine" }
  if feet_down < 2 and ship.stance(lot).is_still and ship.clearance(lot) < 1 {
    return "A foot is up"
  }

  none
}

fn gauges_for(world: World) -> List<Gauge> {
  guest = world.arriving()
  ship = guest.ship
  descent = max(-ship.velocity.y, 0)
  depth = max(world.lot.depth_dug(ship.at.x), 0)
  forgiven = review.forgiven_hits(ship.model)
  [
    Gauge {
      label: "Descent",
      value: "{descent.to_fixed(1)} m/s",
      fullness: descent / ship.model.breaking_speed,
      is_over: descent / ship.model.breaking_speed > review.gentle_strain,
    },
    Gauge {
      label: "Leg strain",
      value: "{(min(ship.strain, 1) * 100).to_fixed(0)}%",
      fullness: ship.strain,
      is_over: ship.strain > review.gentle_strain,
    },
    Gauge {
      label: "Neighbors hit",
      value: guest.neighbor_hits.with_commas(),
      // The warning is the color of the bar, so a bump has to fill it.
      fullness: if guest.has_bumped { 1 } else { F32(guest.neighbor_hits) / F32(2 * forgiven) },
      is_over: guest.has_bumped or guest.neighbor_hits > forgiven,
    },
    Gauge { label: "Hole below", value: "{depth.to_fixed(1)} m", fullness: depth / 4 },
  ]
}
