// The page with "Repeat as a method" on.
import test_tabs { css, open_tab }
import ./helpers { knotted_path, method_switch, rows, said }
import ./samples { hunt_as_method, plain_hunt_rows }

with test_tabs

test "a method has no added rows, and they're back when the method's switch is turned off" {
  tab = open_tab("/?plait=23434345-flowing-0-home")
  before = rows(tab)
  expect before.join(" ")
    == "123456 132465 314265 312456 134256 312465 134265 143625 413265 142356 124365 123456"
  expect not tab.is_checked(method_switch) and tab.count(css(".added")) == 4

  tab.click(method_switch)
  expect tab.count(css(".added")) == 0 and not said(tab)[0].contains("added")
  expect tab.is_disabled("Add rows to get home") and tab.is_checked("Add rows to get home")

  tab.click(method_switch)
  expect rows(tab) == before and tab.count(css(".added")) == 4 and tab.count(css(".lead-end")) == 0
  expect tab.is_enabled("Add rows to get home")
}

test "flipping the method's switch is one step for Undo and Redo" {
  tab = open_tab("/?plait=123-calm-0-open")
  tab.click(method_switch)
  course = rows(tab)
  expect course.size == 13 and not tab.is_checked("Add rows to get home")
  tab.click("Undo")
  expect rows(tab).size == 3 and not tab.is_checked(method_switch) and tab.is_disabled("Undo")
  tab.click("Redo")
  expect rows(tab) == course and tab.is_checked(method_switch)
}

test "Plain Hunt and Treble Bob give six leads with no repeat, however often they're rewoven" {
  set_time_limit(2m)
  (example, row_count) = each(("Plain Hunt", 73), ("Treble Bob", 145))
  tab = open_tab("/")
  tab.click("Ring each new line")
  tab.click(method_switch)
  tab.click(example)
  for _ in 0..3 {
    before = rows(tab)
    expect before.size == row_count and tab.count(css(".repeat")) == 0
    expect said(tab)[2].starts_with("It has 6 leads")
    tab.click("Weave again")
    expect rows(tab) != before
  }
}

test "with the method's switch off again, Plain Hunt is its own 13 rows" {
  tab = open_tab(hunt_as_method)
  tab.click(method_switch)
  expect rows(tab).join(" ") == plain_hunt_rows
}

test "a method's knots and hollow dots are all in its first lead" {
  tab = open_tab("/?plait=1166-flowing-0-home-method")
  expect knotted_path(tab, 1) == [1, 1, 2, 3] and rows(tab).size == 19
  expect tab.count(css(".slip")) == 2 and tab.count(css(".slip[cy='138'], .slip[cy='165']")) == 2
}
