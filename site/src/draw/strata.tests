// The picture blurs neighboring grains, so the page's tests wouldn't notice a few out of order.
test "a shader finds each grain where it lies" (first: List<Soil>, second: List<Soil>) {
  columns = List.filled_by(column_count, column => if column % 2 == 0 { first } else { second })
  strata = Strata(Packed(columns))
  for column in [0, 1, 638, 639] {
    for row, soil in columns[column] {
      middle = vec2((F32(column) + 0.5) * grain_width, (F32(row) + 0.5) * grain_height)
      expect strata.soil_at(middle) == u32(Int(soil))
    }
  }
}
