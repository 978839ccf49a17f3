import test_tabs { css, open_tab, wait }
import ./design { Design }
import ./helpers { as_digits, rows, written_path }
import ./samples { hunt_as_method, plain_hunt_rows }

test "every example is legal as it stands, and gets home by itself" (example: Example) {
  design = example.applied_to(Design {})
  expect design.slips().is_empty()
  expect design.is_method() == (example == :plain_bob)
  row_count = if design.is_method() { 61 } else { design.drawing.size }
  expect design.plait().comes_round() and design.plait().rows.size == row_count
  expect (design.plait().repeat_count() > 0) == (example == :stubborn)
}

test "an example resets the weave's number and keeps the settings, but for Plain Bob's two switches" (
  example: Example,
  design: Design,
) {
  picked = example.applied_to(design)
  is_tenor_behind = design.options.is_tenor_behind and example != :plain_bob
  expect picked.options == Options { ..design.options, is_tenor_behind, weave_number: 0 }
  expect picked.is_method() == (design.is_method() or example == :plain_bob)
}

test "an example replaces the line, and is rung" with test_tabs {
  tab = open_tab("/")
  tab.click("Treble Bob")
  expect as_digits(written_path(tab, 1)) == "1212343456566565434321211"
  expect tab.is_visible("Stop")
}

test "an example replaces a link's own lead, even on the same line" with test_tabs {
  address = "{hunt_as_method}-x.16.x.16.x.16.x.16.x.16.x.16"
  tab = open_tab(address)
  expect rows(tab).size == 13 and tab.count(css(".lead-end")) == 1
  tab.click("Plain Hunt")
  wait(1s)
  expect tab.address() == hunt_as_method
  expect rows(tab).size == 73 and tab.count(css(".lead-end")) == 6
  tab.click("Undo")
  wait(1s)
  expect rows(tab).size == 13 and tab.address() == address and tab.is_disabled("Undo")
}

test "the example that's already shown is rung, and leaves nothing to undo" with test_tabs {
  tab = open_tab("/?plait=1234566543211-flowing-0-home")
  expect rows(tab).join(" ") == plain_hunt_rows
  tab.click("Plain Hunt")
  wait(1s)
  expect tab.is_visible("Stop") and tab.count(css(".struck")) == 1 and tab.is_disabled("Undo")
}
