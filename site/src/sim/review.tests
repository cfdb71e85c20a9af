import shading { vec2 }
import ./autopilot { Autopilot }
import ./lot { terraced }
import ./ship { Ship, sides }

// A runabout in the bay whose middle is at x = 28.5. Its feet are 1.64 m to either side.
fn parked(x: F32 = 28.5, angle: F32 = 0, strain: F32 = 0.2, hits: Int = 0) -> Visitor {
  Visitor {
    number: 5,
    ship: Ship { model: :runabout, at: vec2(x, 8), angle, strain },
    bay: 3,
    pilot: Autopilot(:careful),
    phase: :parked,
    neighbor_hits: hits,
  }
}

fn said_of(guest: Visitor) -> Text { Review(guest).summary() }

expect said_of(parked()) == "★★★ Zib's runabout parked perfectly."
expect said_of(parked(x: 30.3, angle: -0.17, strain: 0.5, hits: 1560)) == said_of(parked())
expect said_of(parked(x: 42.5)) == said_of(parked())
expect said_of(parked(strain: 0.51)) == "★★☆ Zib's runabout came down hard."
expect said_of(parked(hits: 1561)) == "★★☆ Zib's runabout sandblasted the neighbors."
expect said_of(parked(x: 30.4)) == "★★☆ Zib's runabout parked crooked."
expect said_of(parked(x: 26.5)) == "★★☆ Zib's runabout parked crooked."

// A lean to the left swings the feet 25 cm to the right.
expect said_of(parked(x: 30.3, angle: 0.17)) == "★★☆ Zib's runabout parked crooked."
expect said_of(parked(x: 30.5, angle: -0.17)) == said_of(parked())

expect said_of(parked(angle: -0.18, strain: 0.9))
  == "★☆☆ Zib's runabout came down hard and parked crooked."

expect said_of(parked(angle: 0.5, strain: 0.9, hits: 9000))
  == "☆☆☆ Zib's runabout came down hard, sandblasted the neighbors and parked crooked."

expect said_of(Visitor { ..parked(strain: 0.9), has_bumped: true })
  == "★☆☆ Zib's runabout came down hard and bumped the neighbors."

fn said_on_job(guest: Visitor) -> Text { Review(guest, needs_marked_bay: true).summary() }

expect said_on_job(parked()) == "★★★ Zib's runabout parked perfectly."
expect said_on_job(parked(x: 42.5)) == "★★☆ Zib's runabout parked in the wrong bay."
expect said_on_job(parked(x: 32)) == "★★☆ Zib's runabout parked crooked."
expect said_on_job(parked(x: 42.5, angle: 0.18)) == "★★☆ Zib's runabout parked crooked."

expect said_on_job(parked(x: 21.5, strain: 0.9, hits: 9000))
  == "☆☆☆ Zib's runabout came down hard, sandblasted the neighbors and parked in the wrong bay."

test "a ship that didn't park gets no stars" {
  expect Review(Visitor { ..parked(), phase: :towed }).stars() == 0
  expect Review(Visitor { ..parked(), phase: :leaving }).outcome == :gave_up
}

type Degrees = Int where -15 <= it <= 15
type Leveling = Int where -30 <= it <= 30

// The stakes are 7 m apart, from x = 4 to x = 60.
test "the third star is for a ship that's level, with both feet between the same two stakes" (
  model: Model,
  degrees: Degrees,
  leveling_cm: Leveling,
) {
  lot = terraced(0, 0)
  (angle, leveling) = (F32(degrees).to_radians(), F32(leveling_cm) / 100)
  for decimeters in 30..610 {
    ship = Ship { model, at: vec2(F32(decimeters) / 10, 8), angle, leveling }
    [left, right] = sides.map(side => ship.foot(side, lot).x) else panic("a ship has two feet")
    is_in_bay =
      [F32(4), 11, 18, 25, 32, 39, 46, 53].any(stake => stake <= left and right <= stake + 7)
    guest = Visitor { ..parked(), ship }
    anywhere: Parking = if is_in_bay and degrees.abs() <= 10 { :square } else { :crooked }
    expect marks_for(guest, false).parking == anywhere

    // On the job, those have to be the marked bay's stakes.
    is_wrong = anywhere == :square and not (25 <= left and right <= 32)
    expect marks_for(guest, true).parking == if is_wrong { :wrong_bay } else { anywhere }
  }
}
