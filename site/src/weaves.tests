// Choosing among the weaves of a line: the textures, "Weave again", and going back to the first.
import random
import test_tabs { BrowserTab, css, open_tab, wait }
import ./helpers {
  all_end_in_six, draw, knotted_path, lanes, notice, open_copied_link, rows, said, tenor_switch,
}
import ./link
import ./plait { Plait }
import ./samples { plain_hunt_rows }

with test_tabs

test "each texture and each new weave moves the others, and leaves the line where it is" {
  tab = open_tab("/")
  line = knotted_path(tab, 2)
  var seen = [rows(tab)].map(shown => shown.join(" "))
  for button in ["Dodging", "Calm", "Weave again", "Weave again"] {
    tab.click(button)
    expect knotted_path(tab, 2) == line and not seen.has(rows(tab).join(" "))
    seen.push(rows(tab).join(" "))
  }

  expect tab.texts(css("[aria-pressed=true]")) == ["Calm", "Tower bells"]
  tab.click("Undo")
  expect rows(tab).join(" ") == seen[3]
}

test "after Weave again, picking Plain Hunt or clearing and drawing it gives the real one" {
  tab = open_tab("/?plait=1234566543211-flowing-1-home")
  expect rows(tab)[1] == "213465"
  tab.click("Plain Hunt")
  expect rows(tab).join(" ") == plain_hunt_rows
  tab.click("Undo")
  expect rows(tab)[1] == "213465" and tab.is_disabled("Undo")

  tab.click("Clear")
  draw(tab, [(1, 1), (6, 6), (6, 7), (1, 12), (1, 13)])
  expect rows(tab).join(" ") == plain_hunt_rows
  for _ in 0..2 { tab.click("Undo") }
  expect rows(tab)[1] == "213465" and tab.is_disabled("Undo")
}

test "an example goes back to the first weave, and keeps the texture and the tenor" {
  tab = open_tab("/")
  for control in ["Calm", tenor_switch, "Weave again", "Stubborn"] { tab.click(control) }
  linked = open_tab("/?plait=3333333333333333-calm-0-home-tenor", browser: "other")
  expect rows(tab) == rows(linked)
}

// Each is a control's label, or a key. The first five start afresh.
table Edit | control: Str {
  clear    | "Clear"
  hunt     | "Plain Hunt"
  treble   | "Treble Bob"
  bob      | "Plain Bob"
  stubborn | "Stubborn"
  calm     | "Calm"
  home     | "Add rows to get home"
  tenor    | "Tenor behind"
  method   | "Repeat as a method"
  new_line | "3"
  step     | "down"
  rub_out  | "up"
}

type Edits = List<Edit> where it.size <= 4

test "whatever is pressed, it's just an example or Clear that goes back to the first weave" (
  edits: Edits,
) {
  set_time_limit(5m)
  tab = open_tab("/?plait=1234-flowing-7-home")
  tab.click("Ring each new line")
  var weave_number: Str = "7"
  for pressed in edits {
    if pressed is :new_line | :step | :rub_out {
      tab.press_in(lanes, pressed.control)
    } else if tab.is_enabled(pressed.control) {
      tab.click(pressed.control)
      if Int(pressed) < 5 { weave_number = "0" }
    }

    wait(400ms)
    expect tab.address().split('-').list()[2] == weave_number
  }
}

test "a stroke keeps the weave's number, even if it starts a new line" {
  tab = open_tab("/?plait=1234-flowing-7-home")
  draw(tab, [(3, 1), (5, 3)])
  wait(1s)
  expect tab.address() == "/?plait=345-flowing-7-home"
}

const found_nothing = "The search found no other weave as good as this one."

// Presses until the rows change, and says whether they did.
fn reweaves_within(tab: BrowserTab, press_count: Int) -> Bool {
  (before, address) = (rows(tab), tab.address())
  for _ in 0..press_count {
    tab.click("Weave again")
    if rows(tab) != before { return true }
    expect tab.is_visible(found_nothing) and tab.is_disabled("Undo")
    wait(10s)
    expect tab.address() == address and not tab.is_visible(found_nothing)
  }

  false
}

test "pressing Weave again once more gets past weaves that are all the same or worse" {
  set_time_limit(2m)
  (code, row_count) = each(("233223-flowing-0-home", 7), ("12345543211-dodging-23-home-tenor", 11))
  tab = open_tab("/?plait={code}")
  before = rows(tab)
  expect reweaves_within(tab, 10)
  after = rows(tab)
  expect after.size == row_count and after.last() == "123456" and tab.count(css(".repeat")) == 0
  expect all_end_in_six(tab) or not code.ends_with("tenor")
  expect rows(open_copied_link(tab)) == after
  tab.click("Undo")
  expect rows(tab) == before and tab.is_disabled("Undo")
}

test "where no other weave is as good, every press says so and changes nothing" {
  set_time_limit(2m)
  tab = open_tab("/?plait=234-flowing-0-home-tenor-method")
  expect rows(tab).size == 11 and rows(tab)[..3] == ["123456", "132546", "315246"]
  expect said(tab)[2].starts_with("It has 5 leads") and not reweaves_within(tab, 10)
}

fn plait_of(code: Str) -> Plait { (link.read(code) else panic("the link is damaged")).plait() }

// How many weaves on it is to another that's just as good, if that's within sixty.
fn distance_to_an_equal(line: Str, number: Int, switches: Str) -> Int? {
  first = plait_of("{line}-flowing-{number}-{switches}")
  for distance in 1..=60 {
    other = plait_of("{line}-flowing-{(number + distance) % 65536}-{switches}")
    if other != first
        and other.rows.size == first.rows.size
        and other.repeat_count() == first.repeat_count()
        and other.comes_round() == first.comes_round() {
      return distance
    }
  }

  none
}

// A press tries at least six weaves. This draws short lines until it has some for which one press
// won't do. The weaves' numbers run out at 65,535, and then start again.
test "if there's an equal among the next sixty weaves, ten presses find a new one" {
  set_time_limit(5m)
  switches = each("home", "home-tenor", "home-method", "home-tenor-method")
  var dice = random.new(1), tried = 0
  while tried < 3 {
    line = List.filled_by(4 + dice.below(5), _ => "{1 + dice.below(5)}").join("")
    number = [0, 65_525, dice.below(1000)][tried]
    if distance_to_an_equal(line, number, switches) is some(distance) and distance > 12 {
      expect reweaves_within(open_tab("/?plait={line}-flowing-{number}-{switches}"), 10)
      tried += 1
    }
  }
}

test "a change that's undone doesn't send Weave again back to where it has looked" {
  tab = open_tab("/?plait=233223-flowing-0-home")
  before = rows(tab)
  for control in ["Weave again", "Calm", "Undo"] { tab.click(control) }
  expect rows(tab) == before
  tab.click("Weave again")
  expect rows(tab) != before
}

test "after weave 65,535, Weave again goes round to the first" {
  tab = open_tab("/?plait=1234566543211-flowing-65535-home")
  tab.click("Weave again")
  wait(1s)
  expect tab.address() == "/?plait=1234566543211-flowing-0-home"
  expect rows(tab).join(" ") == plain_hunt_rows
}

test "a reload forgets where Weave again has looked, and undoing what it found doesn't" {
  tab = open_tab("/?plait=233223-flowing-0-home")
  expect not reweaves_within(tab, 1)
  tab.reload()
  expect not reweaves_within(tab, 1)
  for _ in 0..2 {
    tab.click("Weave again")
    wait(1s)
    expect tab.address() == "/?plait=233223-flowing-10-home"
    expect rows(tab).join(" ") == "123456 132546 132564 123654 123645 132465 123456"
    tab.click("Undo")
    wait(1s)
    expect tab.address() == "/?plait=233223-flowing-0-home"
  }
}

test "a line of one row has nothing to weave again, and one step is enough" {
  address = "/?plait=3-flowing-0-home-tenor-method"
  tab = open_tab(address)
  tab.press("w")
  wait(1s)
  expect rows(tab) == ["123456"] and tab.is_visible(css(".invitation"))
  expect tab.is_disabled("Weave again") and tab.is_disabled("Undo")
  expect tab.address() == address and tab.count(notice) == 0

  tab.press_in(lanes, "down")
  expect not tab.is_visible(css(".invitation")) and tab.is_enabled("Weave again")
  expect rows(tab) == ["123456", "213546", "123456"]
  expect said(tab).has("It has 2 leads of 1 change. In place notation, the lead is 36")
}
