// What a finger does on the sheet: it draws, taps, scrolls or zooms.
import test_tabs { BrowserTab, css, open_blank_tab }
import ./helpers { draw, knotted_path, lanes, x_of, y_of }

with test_tabs

const first_line = "23456654543211232344322"

fn open_with_touch(address: Str) -> BrowserTab {
  tab = open_blank_tab()
  tab.add_touch_screen()
  tab.resize(390, 844)
  tab.visit(address)
  tab
}

fn line(tab: BrowserTab, bell: Int) -> Text {
  knotted_path(tab, bell).map(place => "{place}").join("")
}

fn is_untouched(tab: BrowserTab) -> Bool {
  line(tab, 2) == first_line and tab.is_visible("Ring it") and tab.is_disabled("Undo")
}

// Comes down on the first (place, row), and is lifted at the last. Returns how far that scrolled.
fn touch(tab: BrowserTab, corners: [(Int, Int)]) -> F64 {
  tab.finger_down(lanes, x_of(corners[0].0), y_of(corners[0].1))
  top = tab.bounding_box(lanes).y
  for (place, row) in corners[1..] { tab.finger_move(lanes, x_of(place), y_of(row)) }
  tab.finger_up()
  top - tab.bounding_box(lanes).y
}

test "a swipe that starts away from the line scrolls the page, where a mouse would draw" {
  tab = open_with_touch("/")

  // Fourteen rows are 300 pixels.
  expect touch(tab, [(2, 19), (2, 5)]) > 100.0 and is_untouched(tab)
  draw(tab, [(2, 19), (2, 17)])
  expect line(tab, 2) == "23456654543211232224322"
}

test "a pinch that starts away from the line leaves the plait alone" {
  tab = open_with_touch("/")
  tab.finger_down(lanes, x_of(1), y_of(6))
  tab.finger_down(lanes, x_of(2), y_of(7), finger: 2)
  tab.finger_move(lanes, x_of(4), y_of(12), finger: 2)
  tab.finger_move(lanes, x_of(1), y_of(3))
  tab.finger_up(finger: 2)
  tab.finger_up()
  expect is_untouched(tab)
}

test "a finger draws from a bell, a knot and the end circle, and taps, and the page stays still" {
  tab = open_with_touch("/")
  expect touch(tab, [(1, 0), (1, 1), (3, 3), (1, 5)]) == 0.0 and line(tab, 1) == "12321"
  expect touch(tab, [(3, 3), (2, 3)]) == 0.0 and line(tab, 1) == "12221"
  expect touch(tab, [(1, 5), (2, 6)]) == 0.0 and line(tab, 1) == "122212"
  expect touch(tab, [(2, 9)]) == 0.0 and line(tab, 1) == "122212222"
}
