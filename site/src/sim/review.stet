// How an arrival went, and the stars that it earns.
import ./bays
import ./ship { Model, sides }
import ./visitor { Visitor }

pub const gentle_strain: F32 = 0.5
const level_degrees: F32 = 10

const names: [Str; 13] = [
  "Oolo", "Brix", "Fenn", "Quib", "Mozz", "Zib", "Yara", "Plim", "Gorp", "Tuli", "Vex", "Noodle",
  "Kesh",
]

pub fn name_of(guest: Visitor) -> Text {
  "{names[guest.number.floor_mod(names.size)]}'s {guest.ship.model.title}"
}

// The neighbors make allowances for a bigger engine.
pub fn forgiven_hits(model: Model) -> Int { (model.exhaust * 1300).round().to_int_clamped() }

pub type Outcome = parked(Marks) | wrecked | gave_up

// A ship is crooked unless it stands level, with both feet in one bay.
pub type Parking = square | wrong_bay | crooked

// A star is given for sparing the legs, for sparing the neighbors, and for parking square.
// `is_tidy` is whether its spray was forgiven.
pub data Marks { is_gentle: Bool, is_tidy: Bool, has_bumped: Bool, parking: Parking }

pub data Review { name: Text, is_players: Bool, outcome: Outcome }

// Reviews a visitor whose arrival has just ended.
pub fn Review.new(guest: Visitor, needs_marked_bay: Bool = false) -> Review {
  claim result.is_players == guest.is_players_landing()
  claim (result.outcome is :parked(_)) == (guest.phase == :parked)
  claim if result.outcome is :parked(marks) { marks.has_bumped == guest.has_bumped }

  outcome: Outcome = match guest.phase {
    :parked => :parked(marks_for(guest, needs_marked_bay))
    :towed => :wrecked
    :arriving | :leaving => :gave_up
  }

  Review { name: name_of(guest), is_players: guest.is_players_landing(), outcome }
}

fn marks_for(guest: Visitor, needs_marked_bay: Bool) -> Marks {
  Marks {
    is_gentle: guest.ship.strain <= gentle_strain,
    is_tidy: guest.neighbor_hits <= forgiven_hits(guest.ship.model),
    has_bumped: guest.has_bumped,
    parking: parking_of(guest, needs_marked_bay),
  }
}

fn parking_of(guest: Visitor, needs_marked_bay: Bool) -> Parking {
  ship = guest.ship
  bay = bays.nearest(ship.at.x)
  middle = bays.middle_of(bay)
  is_in_bay = sides.all(side => (ship.unloaded_foot(side).x - middle).abs() <= bays.bay_width / 2)
  is_level = ship.angle.cos() >= level_degrees.to_radians().cos()
  if not (is_in_bay and is_level) { return :crooked }
  if needs_marked_bay and bay != guest.bay { :wrong_bay } else { :square }
}

pub fn Review.stars(self) -> Int {
  claim 0 <= result <= 3
  claim if @outcome is not :parked(_) { result == 0 }

  // A ship that bumped a neighbor has only the other two stars to earn.
  claim if @outcome is :parked(earned) and earned.has_bumped {
    result == Int(earned.is_gentle) + Int(earned.parking == :square)
  }

  :parked(marks) = @outcome else return 0
  spares_neighbors = marks.is_tidy and not marks.has_bumped
  [marks.is_gentle, spares_neighbors, marks.parking == :square].count(is_earned => is_earned)
}

pub fn Review.players_stars(self) -> Int {
  if @is_players { @stars() } else { 0 }
}

pub fn out_of_three(stars: Int) -> Text { "★".repeat(stars) + "☆".repeat(3 - stars) }

pub fn Review.summary(self) -> Text {
  if @outcome is :parked(_) { "{out_of_three(@stars())} {@sentence()}" } else { @sentence() }
}

pub fn Review.sentence(self) -> Text {
  match @outcome {
    :wrecked => "{@name} is wrecked, and has to be towed."
    :gave_up => "{@name} couldn't find its feet, and has given up."
    :parked(marks) => "{@name} {remark(marks)}."
  }
}

table complaint(has_bumped: Bool, is_tidy: Bool) -> Str? {
  true  | false => "bumped and sandblasted the neighbors"
  true  | true  => "bumped the neighbors"
  false | false => "sandblasted the neighbors"
  false | true  => none
}

fn remark(marks: Marks) -> Text {
  var faults = List<Str>()
  if not marks.is_gentle { faults.push("came down hard") }
  if complaint(marks.has_bumped, marks.is_tidy) is some(fault) { faults.push(fault) }
  if marks.parking == :crooked { faults.push("parked crooked") }
  if marks.parking == :wrong_bay { faults.push("parked in the wrong bay") }
  match faults {
    [] => "parked perfectly"
    [first, second, third] => "{first}, {second} and {third}"
    else => faults.join(" and ")
  }
}
