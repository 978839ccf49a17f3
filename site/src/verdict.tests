import test_tabs { css, open_tab }
import ./helpers { draw, said, written_path }

with test_tabs

test "the verdict counts the rows, and those that were added" {
  tab = open_tab("/")
  expect said(tab)
    == ["It’s home in the starting order at row 23.", "No order is repeated along the way."]
  draw(tab, [(1, 1), (4, 4)])
  expect said(tab)[0] == "It’s home in the starting order at row 7, with 3 added after your line."
  tab.click("Clear")
  expect said(tab) == ["There’s nothing to weave until a line is drawn."]
  expect tab.is_disabled("Weave again")
}

test "the verdict counts the rows that were snapped" {
  tab = open_tab("/")
  draw(tab, [(1, 1), (1, 2), (4, 3), (4, 6)])
  expect said(tab)[2].starts_with("2 rows were snapped")
  draw(tab, [(1, 1), (3, 2), (3, 4)])
  expect said(tab)[2].starts_with("1 row was snapped")
}

test "without added rows, the plait stops with the line, and the verdict says why it isn't home" {
  tab = open_tab("/")
  tab.click("Add rows to get home")
  draw(tab, [(2, 1), (5, 4)])
  expect written_path(tab, 2) == [2, 3, 4, 5] and tab.count(css(".finish")) == 0
  expect said(tab)[0]
    == "It doesn’t finish in the starting order. For that, your line has to end under bell 2."

  // Only one change has been rung, so the row can't be rounds.
  draw(tab, [(2, 1), (2, 2)])
  expect said(tab)[0]
    .ends_with("The search found no way there, or none that didn’t cost another repeat.")
}

// The bell leaves 12 orders to fill 20 rows, and the last row is the finish.
test "the verdict counts the repeats" {
  tab = open_tab("/")
  tab.click("Add rows to get home")
  draw(tab, [(3, 1), (3, 20)])
  expect said(tab)[1].starts_with("7 rows repeat an earlier order")
    and tab.count(css(".repeat")) == 7
}
