// What a finger does on the sheet: it draws, taps, scrolls or zooms.
import random
import test_tabs { BrowserTab, css, wait }
import ./helpers {
  as_digits, begin_stroke, draw, knotted_path, lanes, loom, on_loom, open_on_phone, rows, x_of,
  y_of,
}
import ./line { snap }
import ./listener { Listener, heard }
import ./press
import ./samples { hunt_as_method }
import ./sheet
import ./speaker { Speaker }
import ./stroke { Drawing }

with test_tabs

const first_line = "23456654543211232344322"

fn line(tab: BrowserTab, bell: Int) -> Text { as_digits(knotted_path(tab, bell)) }

fn is_untouched(tab: BrowserTab) -> Bool {
  line(tab, 2) == first_line and tab.is_visible("Ring it") and tab.is_disabled("Undo")
}

// Comes down on the first (place, row), and is lifted at the last. Returns how far that scrolled.
fn touch(tab: BrowserTab, corners: [(Int, Int)]) -> F64 {
  tab.finger_down(lanes, x_of(corners[0].0), y_of(corners[0].1))
  top = tab.bounding_box(lanes).y
  for (place, row) in corners[1..] { tab.finger_move(lanes, x_of(place), y_of(row)) }
  tab.finger_up()
  top - tab.bounding_box(lanes).y
}

test "a swipe that starts away from the line scrolls the page, where a mouse would draw" {
  tab = open_on_phone("/")

  // Fourteen rows are 300 pixels.
  expect touch(tab, [(2, 19), (2, 5)]) > 100.0 and is_untouched(tab)
  draw(tab, [(2, 19), (2, 17)])
  wait(1s)
  expect tab.address() == "/?plait=23456654543211232224322-flowing-0-home"
}

test "a pinch that starts away from the line leaves the plait alone" {
  tab = open_on_phone("/")
  tab.finger_down(lanes, x_of(1), y_of(6))
  tab.finger_down(lanes, x_of(2), y_of(7), finger: 2)
  tab.finger_move(lanes, x_of(4), y_of(12), finger: 2)
  tab.finger_move(lanes, x_of(1), y_of(3))
  tab.finger_up(finger: 2)
  tab.finger_up()
  expect is_untouched(tab)
}

test "a finger draws from a bell, a knot and the end circle, and taps, and the page stays still" {
  tab = open_on_phone("/")
  expect touch(tab, [(1, 0), (1, 1), (3, 3), (1, 5)]) == 0.0 and line(tab, 1) == "12321"
  expect touch(tab, [(3, 3), (2, 3)]) == 0.0 and line(tab, 1) == "12221"
  expect touch(tab, [(1, 5), (2, 6)]) == 0.0 and line(tab, 1) == "122212"
  expect touch(tab, [(2, 9)]) == 0.0 and line(tab, 1) == "122212222"
}

test "a swipe or a pinch doesn't stop the bells, or show a line while the finger is down" {
  tab = open_on_phone("/")
  tab.tap("Ring it")
  tab.finger_down(lanes, x_of(6), y_of(19))
  expect line(tab, 2) == first_line and tab.count(css(".whole")) == 6
  if each(false, true) { tab.finger_down(lanes, x_of(2), y_of(12), finger: 2) }
  tab.finger_move(lanes, x_of(6), y_of(23))
  tab.finger_up()
  expect line(tab, 2) == first_line and tab.is_visible("Stop") and tab.is_disabled("Undo")
}

test "two fingers that are lifted where they came down aren't a tap" {
  tab = open_on_phone("/")
  tab.finger_down(lanes, x_of(1), y_of(6))
  tab.finger_down(lanes, x_of(6), y_of(12), finger: 2)
  for finger in each([1, 2], [2, 1]) { tab.finger_up(finger: finger) }
  expect is_untouched(tab)
}

test "a finger that slips a little still taps, unless Escape or Undo comes before it's lifted" {
  tab = open_on_phone("/?plait=123-calm-0-home")
  pixel = 288.0 / tab.bounding_box(lanes).width
  tab.finger_down(lanes, x_of(6), y_of(6))
  tab.finger_move(lanes, x_of(6) - 4.0 * pixel, y_of(6))
  tab.finger_up()
  wait(1s)
  expect line(tab, 1) == "123456" and tab.is_visible("Stop")

  for (key, left) in [("escape", "123456"), ("ctrl+z", "123")] {
    tab.finger_down(lanes, x_of(1), y_of(12))
    tab.press(key)
    tab.finger_up()
    wait(1s)
    expect line(tab, 1) == left and tab.is_visible("Ring it")
  }

  expect tab.is_disabled("Undo")
}

test "a mouse draws while a finger is resting, and the finger then doesn't tap" {
  tab = open_on_phone("/?plait=123-calm-0-home")
  tab.finger_down(lanes, x_of(6), y_of(12))
  begin_stroke(tab, [(3, 3), (4, 4)])
  is_finger_lifted_first = each(true, false)
  if is_finger_lifted_first { tab.finger_up() }
  tab.pointer_up()
  if not is_finger_lifted_first { tab.finger_up() }
  expect line(tab, 1) == "1234"
}

test "until there's a line, a finger draws anywhere" {
  tab = open_on_phone("/?plait={each("", "5")}-flowing-0-home")
  expect touch(tab, [(5, 5), (4, 6)]) == 0.0 and line(tab, 5) == "555554"
}

test "a finger draws, a second one is ignored, and an interrupted stroke is forgotten" {
  tab = open_on_phone("/", size: each((390, 844), (1280, 800)))
  tab.finger_down(lanes, x_of(1), y_of(1))
  tab.finger_down(lanes, x_of(6), y_of(8), finger: 2)
  tab.finger_move(lanes, x_of(5), y_of(9), finger: 2)
  tab.finger_up(finger: 2)
  tab.finger_move(lanes, x_of(4), y_of(4))
  tab.finger_up()
  expect knotted_path(tab, 1) == [1, 2, 3, 4]

  tab.finger_down(lanes, x_of(6), y_of(1))
  tab.finger_move(lanes, x_of(3), y_of(4))
  tab.cancel_touch()
  expect knotted_path(tab, 1) == [1, 2, 3, 4] and tab.count(css(".whole")) == 6
}

test "a stray finger sounds nothing while another is holding a bell" with Speaker = Listener {} {
  tab = open_on_phone("/")
  tab.finger_down(lanes, x_of(5), y_of(0))
  tab.finger_down(lanes, x_of(1), y_of(8), finger: 2)
  tab.finger_up(finger: 2)
  tab.finger_up()
  expect heard() == "5"
}

test "a finger draws on the first lead, and scrolls below it" {
  tab = open_on_phone(hunt_as_method, size: (390, 1100))
  tab.finger_down(lanes, x_of(1), y_of(13))
  tab.finger_move(lanes, x_of(2), y_of(11))
  tab.finger_up()
  expect tab.count(css(".knot")) == 11

  (before, top) = (rows(tab), tab.bounding_box(loom).y)
  (x, y) = on_loom(tab, 3, 12)
  tab.finger_down(loom, x, y)
  tab.finger_move(loom, x, y - 200.0)
  tab.finger_up()
  expect rows(tab) == before and tab.bounding_box(loom).y < top - 100.0
}

// How far a point is from straight lines between the knots, in the sheet's units.
fn distance_from(knots: [Int], x: F64, y: F64) -> F64 {
  var least = 1000.0
  for row in 1..knots.size {
    (from_x, from_y) = (x - x_of(knots[row - 1]), y - y_of(row))
    (run, fall) = (x_of(knots[row]) - x_of(knots[row - 1]), 27.0)
    share = ((from_x * run + from_y * fall) / (run * run + fall * fall)).clamp(0.0, 1.0)
    least = min(least, (from_x - share * run).hypot(from_y - share * fall))
  }

  least
}

// Gives the rows that a gesture left, and takes it back.
fn undone(tab: BrowserTab) -> List<Text> {
  shown = rows(tab)
  if tab.is_enabled("Undo") { tab.press("ctrl+z") }
  shown
}

// The second line is snapped, and has added rows. The third is a method.
test "wherever a finger comes down, it draws as a mouse does, or scrolls and changes nothing" {
  set_time_limit(5m)
  code =
    each("{first_line}-flowing-0-home", "1166661155-calm-0-home", "6543456543-calm-0-home-method")
  tab = open_on_phone("/?plait={code}")
  (before, knots) = (rows(tab), knotted_path(tab, Int(code[0]) - '0'))
  lowest_row = knots.size + (if code.ends_with("method") { 0 } else { 3 })
  var dice = random.new(1), stroke_count = 0, swipe_count = 0
  while min(stroke_count, swipe_count) < 8 {
    (x, y) = (4.0 + 280.0 * dice.float(), 10.0 + y_of(lowest_row) * dice.float())
    distance = if y < y_of(1) + 13.5 { 0.0 } else { distance_from(knots, x, y) }

    // Half a place is 24 units, and the curve strays up to four from the straight lines.
    if 20.0 < distance < 28.0 { continue }
    (to_x, to_y) = (x + 60.0 * dice.float() - 30.0, if y < 150.0 { y + 90.0 } else { y - 90.0 })
    tab.scroll_by(lanes, 0.0, -1000.0)
    tab.finger_down(lanes, x, y)
    top = tab.bounding_box(lanes).y
    tab.finger_move(lanes, to_x, to_y)
    expect (tab.bounding_box(lanes).y != top) == (distance > 24.0)
    tab.finger_up()
    if distance > 24.0 {
      expect rows(tab) == before and tab.is_visible("Ring it") and tab.is_disabled("Undo")
      swipe_count += 1
    } else {
      by_finger = undone(tab)
      tab.point_at(lanes, x, y)
      tab.pointer_down()
      tab.point_at(lanes, to_x, to_y)
      tab.pointer_up()
      expect undone(tab) == by_finger
      stroke_count += 1
    }
  }
}

type Across = Int where 0 <= it <= 288
type Down = Int where -40 <= it <= 40

test "around any line, a finger draws from within half a place, and from no further" (
  drawing: Drawing,
  row: u8,
  across: Across,
  down: Down,
) {
  if drawing.size < 2 { return }
  places = snap(drawing).places
  (x, y) = (F64(across), y_of(1 + Int(row) % drawing.size) + F64(down))
  distance = if y < y_of(1) + 13.5 {
    0.0
  } else {
    distance_from(places.map(place => place + 1), x, y)
  }

  if 20.0 < distance < 28.0 { return }
  expect press.lets_finger_draw(places, sheet.point_at(x, y)) == (distance < 24.0)
}

test "the reach is 24 units, beside the line and all round its end" {
  (x, y) = each((1.0, 0.0), (-1.0, 0.0), (0.0, 1.0), (0.6, 0.8))
  for (reach, draws) in [(23.9, true), (24.1, false)] {
    point = sheet.point_at(x_of(3) + reach * x, y_of(4) + reach * y)
    expect press.lets_finger_draw([2, 2, 2, 2], point) == draws
  }
}
