// The shifts of a job: the ships that each one brings, and the stars that it asks for.
import ./ship { Model }

pub const ships_per_shift = 6

// A shift's two models take turns.
pub table Shift | odd_ships: Model | even_ships: Model | quota: Int {
  first         | :scooter         | :runabout         | 8
  second        | :runabout        | :runabout         | 10
  third         | :runabout        | :camper           | 12
  fourth        | :camper          | :hauler           | 13
  fifth         | :hauler          | :hauler           | 14
}

// The model that comes after this many of a job's ships, or none if that was all of them.
pub fn model_after(ships: Int) -> Model? {
  shift = try Shift.all.get(ships / ships_per_shift)
  if ships % 2 == 0 { shift.odd_ships } else { shift.even_ships }
}
