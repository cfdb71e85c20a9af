import ../rules/landing

test "fresh ground has dust on top, bedrock below and no boulder showing" (seed: u8) {
  var rng = random.new(seed)
  soil = layered_ground(edit rng)
  boulders = buried_boulders(soil, edit rng)
  expect boulders.size >= 15
  for column in 0..640 by 7 {
    grains = soil.columns[column]
    expect grains.last() == Soil.dust and grains.first() == Soil.bedrock
    expect grains.sorted_by(grain => -Int(grain)) == grains
    expect landing.surface_mm(soil, boulders, column) == grains.size * 20
  }
}
