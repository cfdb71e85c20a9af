test "each shift brings its six ships in turn" {
  expect List
      .filled_by(30, ships => model_after(ships)?.name else "")
      .chunks(6)
      .map(s => s.join(" "))
    == [
      "scooter runabout scooter runabout scooter runabout",
      "runabout runabout runabout runabout runabout runabout",
      "runabout camper runabout camper runabout camper",
      "camper hauler camper hauler camper hauler",
      "hauler hauler hauler hauler hauler hauler",
    ]

  expect model_after(30) is none
}
