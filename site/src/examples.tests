import ./design { Design }

test "every example is legal as it stands, and gets home by itself" (example: Example) {
  design = Design { drawing: example.drawing() }
  expect design.slips().is_empty()
  expect design.plait().comes_round() and design.plait().rows.size == design.drawing.size
  expect (design.plait().repeat_count() > 0) == (example == :stubborn)
}
