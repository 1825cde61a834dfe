import ./rules/stretches { in_ticks }

test "the list has a line for each batch, to the nearest millimeter" {
  expect text(in_ticks([(:vanilla, 73_549), (:cherry, 29_750), (:sky, 500), (:mint, 1_799_950)]))
    == "1. Vanilla 73.5 cm\n2. Cherry 29.8 cm\n3. Sky 0.5 cm\n4. Mint 1800.0 cm\n"
}

test "a color's batches are added up before they're rounded" {
  batches = in_ticks([(:sky, 540), (:lemon, 700), (:sky, 540), (:lemon, 700), (:sky, 540)])
  expect totals(batches).map(label) == ["Lemon 1.4 cm", "Sky 1.6 cm"]
  expect totals([]).is_empty()
}
