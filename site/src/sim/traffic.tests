fn parked_at(x: F32, model: Model = :runabout) -> Visitor {
  ship = Ship { model, at: vec2(x, 5) }
  Visitor { number: 0, ship, bay: 0, pilot: Autopilot(:careful), phase: :parked }
}

type Meters = Int where 0 <= it <= 64

test "however badly the others have parked, a newcomer's bay is left clear" (
  spots: List<(Meters, Model)>,
  seed: u8,
) {
  var crowd = spots.map(((x, model)) => parked_at(F32(x), model)), rng = random.new(seed)
  newcomer = admit(edit crowd, 99, edit rng)
  for guest in crowd.filter(guest => guest.phase == :parked) {
    expect (guest.ship.at.x - bays.middle_of(newcomer.bay)).abs() >= guest.ship.model.radius + 2.99
  }

  // Those that came first leave first.
  for index in 1..crowd.size {
    expect crowd[index].phase == :parked or crowd[index - 1].phase == :leaving
  }
}

test "a newcomer isn't sent to a bay that a ship is just leaving, if another is free" (seed: u8) {
  var crowd = List.filled_by(7, bay => parked_at(bays.middle_of(bay))), rng = random.new(seed)
  expect admit(edit crowd, 7, edit rng).bay == 7
  expect crowd.count(guest => guest.phase == :leaving) == 2
}

test "ships that touch push each other apart, unless one is being towed" {
  var pair = [parked_at(30), parked_at(33.5)]
  bump(edit pair)
  expect pair[0].ship.velocity.x < 0 and pair[1].ship.velocity.x == -pair[0].ship.velocity.x

  pair = [parked_at(30), Visitor { ..parked_at(33.5), phase: :towed }]
  bump(edit pair)
  expect pair.all(guest => guest.ship.velocity == vec2(0, 0))
}
