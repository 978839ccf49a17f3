// Plain Bob, the one example that comes with a lead of its own.
import test_tabs { BrowserTab, css, open_tab, wait }
import ./helpers {
  as_digits, draw, lanes, method_switch, open_copied_link, rows, said, tenor_switch, written_path,
}
import ./samples { longest_line }

with test_tabs

fn pick_plain_bob() -> BrowserTab {
  tab = open_tab("/")
  for control in ["Ring each new line", "Calm", "Plain Bob"] { tab.click(control) }
  tab
}

test "Plain Bob is the real method, whatever the texture, and so is its link" {
  tab = pick_plain_bob()
  shown = rows(tab)
  expect tab.is_checked(method_switch) and tab.count(css(".knot")) == 13
  expect as_digits(written_path(tab, 2)) == longest_line
  expect [13, 25, 37, 49, 61].map(number => shown[number - 1]).join(" ")
    == "135264 156342 164523 142635 123456"
  expect said(tab) == [
    "It’s home in the starting order at row 61.",
    "No order is repeated along the way.",
    "It has 5 leads of 12 changes. In place notation, the lead is x 16 x 16 x 16 x 16 x 16 x 12",
  ]

  friend = open_copied_link(tab)
  expect rows(friend) == shown and friend.is_checked(method_switch)

  tab.click("Undo")
  expect rows(tab).size == 23 and not tab.is_checked(method_switch)
  tab.click("Redo")
  wait(1s)
  tab.reload()
  expect rows(tab) == shown and tab.is_checked(method_switch)
}

test "a change hands Plain Bob back to the search, and Undo brings the real one back" {
  set_time_limit(2m)
  tab = pick_plain_bob()
  real = rows(tab)
  (control, code) = each(
    ("Dodging", "2112345665434-dodging-0-home-method"),
    ("Weave again", "2112345665434-calm-1-home-method"),
    ("Repeat as a method", "2112345665434-calm-0-home"),
    ("Tenor behind", "2112345665434-calm-0-home-tenor-method"),
    ("Plain Hunt", "1234566543211-calm-0-home-method"),
    ("up", "211234566543-calm-0-home-method"),
  )
  if control == "up" { tab.press_in(lanes, "up") } else { tab.click(control) }
  wait(1s)
  expect rows(tab) != real and tab.address() == "/?plait={code}"
  tab.click("Undo")
  expect rows(tab) == real and tab.is_checked(method_switch)
}

test "Plain Bob outlasts a tap on a bell or a knot, and a click on the texture that's chosen" {
  tab = pick_plain_bob()
  real = rows(tab)
  draw(tab, [(5, 0)])
  draw(tab, [(3, 5)])
  tab.click("Calm")
  expect rows(tab) == real
}

test "Plain Bob's link opens with the tenor's switch off, and picking it turns that off and says so" {
  linked = open_tab("/?plait=2112345665434-calm-0-home-method-x.16.x.16.x.16.x.16.x.16.x.12")
  expect as_digits(written_path(linked, 2)) == longest_line
  expect not linked.is_checked(tenor_switch)

  tab = open_tab("/?plait=123-calm-0-home-tenor", browser: "other")
  before = rows(tab)
  for control in ["Ring each new line", "Plain Bob"] { tab.click(control) }
  expect rows(tab) == rows(linked) and not tab.is_checked(tenor_switch)
  expect tab.is_visible("Plain Bob moves all six bells, so “Tenor behind” is now off.")
  tab.click("Undo")
  expect rows(tab) == before and tab.is_checked(tenor_switch) and tab.is_disabled("Undo")
}
