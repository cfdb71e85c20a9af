import ./lot { terraced }

const flat = terraced(6500, 6500)

fn parked_at(x: F32, model: Model = :runabout) -> Visitor {
  ship = Ship { model, at: vec2(x, 6.5 + model.stature()) }
  Visitor { number: 0, ship, bay: 0, pilot: Autopilot(:careful), phase: :parked }
}

type Meters = Int where 0 <= it <= 64

test "however badly the others have parked, a newcomer's bay is left clear" (
  spots: List<(Meters, Model)>,
  seed: u8,
) {
  var crowd = spots.map(((x, model)) => parked_at(F32(x), model)), rng = random.new(seed)
  newcomer = admit(edit crowd, 99, edit rng)
  for guest in crowd.filter(guest => guest.phase == :parked) {
    expect (guest.ship.at.x - bays.middle_of(newcomer.bay)).abs() >= guest.ship.model.radius + 2.99
  }

  // Those that came first leave first.
  for index in 1..crowd.size {
    expect crowd[index].phase == :parked or crowd[index - 1].phase == :leaving
  }
}

test "a newcomer isn't sent to a bay that a ship is just leaving, if another is free" (seed: u8) {
  var crowd = List.filled_by(7, bay => parked_at(bays.middle_of(bay))), rng = random.new(seed)
  expect admit(edit crowd, 7, edit rng).bay == 7
  expect crowd.count(guest => guest.phase == :leaving) == 2
}

// Flies everyone for ten seconds, by when the ships that are leaving are above the newcomer.
fn meets_a_departure(take newcomer: Visitor, crowd: [Visitor]) -> Bool {
  var leaving = crowd.filter(guest => guest.phase == :leaving)
  for _ in 0..600 {
    newcomer.step(:idle, flat)
    for edit guest in leaving { guest.step(:idle, flat) }
    if leaving.any(guest => guest.ship.touches(newcomer.ship)) { return true }
  }

  false
}

test "on a full lot, a newcomer doesn't fly into the ship whose bay it's taking" {
  var crowd = List.filled_by(8, bay => parked_at(bays.middle_of(bay))), rng = random.new(1)
  newcomer = admit(edit crowd, 8, edit rng)
  expect not meets_a_departure(newcomer, crowd)
}

test "however the others stand, a newcomer meets none that's leaving, even if it waits" (
  seed: u16,
) {
  var rng = random.new(seed), crowd = List<Visitor>(), edge: F32 = 0
  loop {
    model = rng.choice(Model.all) else panic("there are no models")
    x = edge + between(edit rng, 0.5, 9) + model.radius
    edge = x + model.radius
    if edge > 64 { break }
    crowd.push(parked_at(x, model))
  }

  rng.shuffle(edit crowd)
  has_given_up = each(false, true)
  if has_given_up { crowd[crowd.size - 1].begin(:leaving) }
  var newcomer = admit(edit crowd, 99, edit rng)
  if each(false, true) { newcomer.pilot.wait_for_player() }
  expect not meets_a_departure(newcomer, crowd)
}

test "ships that touch push each other apart, unless one is being towed" {
  var pair = [parked_at(30), parked_at(33.5)]
  push_apart(edit pair)
  expect pair[0].ship.velocity.x < 0 and pair[1].ship.velocity.x == -pair[0].ship.velocity.x

  pair = [parked_at(30), Visitor { ..parked_at(33.5), phase: :towed }]
  push_apart(edit pair)
  expect pair.all(guest => guest.ship.velocity == vec2(0, 0))
}
