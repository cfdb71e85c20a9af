import shading { vec2 }
import ./autopilot { Autopilot }
import ./ship { Ship }

// A runabout in the bay whose middle is at x = 28.5. Its feet are 1.64 m to either side.
fn parked(x: F32 = 28.5, angle: F32 = 0, strain: F32 = 0.2, hits: Int = 0) -> Visitor {
  Visitor {
    number: 5,
    ship: Ship { model: :runabout, at: vec2(x, 8), angle, strain },
    bay: 3,
    pilot: Autopilot(:careful),
    phase: :parked,
    neighbor_hits: hits,
  }
}

fn said_of(guest: Visitor) -> Text { Review(guest).summary() }

expect said_of(parked()) == "★★★ Zib's runabout parked perfectly."
expect said_of(parked(x: 30.3, angle: -0.17, strain: 0.5, hits: 1560)) == said_of(parked())
expect said_of(parked(x: 42.5)) == said_of(parked())
expect said_of(parked(strain: 0.51)) == "★★☆ Zib's runabout came down hard."
expect said_of(parked(hits: 1561)) == "★★☆ Zib's runabout sandblasted the neighbors."
expect said_of(parked(x: 30.4)) == "★★☆ Zib's runabout parked crooked."
expect said_of(parked(x: 26.5)) == "★★☆ Zib's runabout parked crooked."

// A lean to the left swings the feet 25 cm to the right.
expect said_of(parked(x: 30.3, angle: 0.17)) == "★★☆ Zib's runabout parked crooked."
expect said_of(parked(x: 30.5, angle: -0.17)) == said_of(parked())

expect said_of(parked(angle: -0.18, strain: 0.9))
  == "★☆☆ Zib's runabout came down hard and parked crooked."

expect said_of(parked(angle: 0.5, strain: 0.9, hits: 9000))
  == "☆☆☆ Zib's runabout came down hard, sandblasted the neighbors and parked crooked."

test "a ship that didn't park gets no stars" {
  expect Review(Visitor { ..parked(), phase: :towed }).stars() == 0
  expect Review(Visitor { ..parked(), phase: :leaving }).outcome == :gave_up
}
