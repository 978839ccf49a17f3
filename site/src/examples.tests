import test_tabs { open_tab }
import ./design { Design }
import ./helpers { as_digits, written_path }

test "every example is legal as it stands, and gets home by itself" (example: Example) {
  design = example.applied_to(Design {})
  expect design.slips().is_empty()
  expect design.is_method() == (example == :plain_bob)
  row_count = if design.is_method() { 61 } else { design.drawing.size }
  expect design.plait().comes_round() and design.plait().rows.size == row_count
  expect (design.plait().repeat_count() > 0) == (example == :stubborn)
}

test "an example resets the weave's number and keeps the settings, but for Plain Bob's two switches" (
  example: Example,
  design: Design,
) {
  picked = example.applied_to(design)
  is_tenor_behind = design.options.is_tenor_behind and example != :plain_bob
  expect picked.options == Options { ..design.options, is_tenor_behind, variation: 0 }
  expect picked.is_method() == (design.is_method() or example == :plain_bob)
}

test "an example replaces the line, and is rung" with test_tabs {
  tab = open_tab("/")
  tab.click("Treble Bob")
  expect as_digits(written_path(tab, 1)) == "1212343456566565434321211"
  expect tab.is_visible("Stop")
}
