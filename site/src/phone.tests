// The page on a phone: its first screen, its drawer of settings, and where its window goes. What a
// finger does on the sheet is in touch.tests.
import random
import test_tabs { BrowserTab, css, role, wait }
import ./helpers {
  begin_stroke, draw, lanes, method_switch, notice, open_on_phone, rows, said, tenor_switch, x_of,
  y_of,
}
import ./listener { Listener }
import ./samples { hunt_as_method }
import ./speaker { Speaker }

with test_tabs

const small_phones = [(667, 375), (740, 360), (568, 320), (360, 640), (320, 568)]

const methods: List<Text> = [
  "123-calm-0-home-method",
  "2112345665434-calm-0-home-method-x.16.x.16.x.16.x.16.x.16.x.12",
  "{"123456654321".repeat(5)}1-calm-0-home-tenor-method",
]

// This has a verdict that's about as long as one can be.
const long_verdict: Text = "16{"1".repeat(58)}6-calm-0-home-tenor-method"

fn check_bells(tab: BrowserTab) {
  bells = tab.bounding_boxes(css(".bell .body"))
  bar = tab.bounding_box(css(".toolbar"))
  notices = if tab.count(notice) > 0 { tab.bounding_boxes(notice) } else { [] }
  expect bells.size == 6
  for bell in bells {
    expect bell.x >= 0.0 and bell.x + bell.width <= bar.width
    expect bell.y > 0.0 and bell.y + bell.height < bar.y
    expect not notices.any(box => box.overlaps(bell))
  }
}

test "all six bells are in sight when the page opens, with a method's link or with none" {
  set_time_limit(5m)
  addresses = (methods + [long_verdict]).map(code => "/?plait={code}") + ["/"]
  phones = small_phones[..] + [(390, 844)]
  check_bells(open_on_phone(addresses[each(0..5)], size: phones[each(0..6)]))
}

// The smallest phone, the sizes on each side of where a second column comes, and some others.
fn check_bells_on_any_phone(tab: BrowserTab, edit dice: random.Rng) {
  var phones: List<(Int, Int)> = [(320, 568), (320, 752), (320, 753)]
  for _ in 0..4 { phones.push((320 + dice.below(130), 568 + dice.below(400))) }
  for (narrow, long) in phones {
    for (width, height) in [(narrow, long), (long, narrow)] {
      tab.resize(width, height)
      check_bells(tab)
    }
  }
}

// These lines leap and linger, which makes for long verdicts.
test "whatever the link and the phone, nothing pushes the bells out of sight" {
  set_time_limit(5m)
  number = each(0..8)
  var dice = random.new(number)
  places = List.filled_by([61, 0, 30, 1, 12, 2, 45, 61][number], _ => "{1 + dice.below(6)}")
  switches = ["-tenor-method", "-method", "-method", "-tenor", ""][number % 5]
  tab = open_on_phone("/?plait={places.join("")}-calm-0-open{switches}", size: (320, 568))
  check_bells_on_any_phone(tab, edit dice)
}

test "the notice that a link is damaged doesn't cover the bells" {
  set_time_limit(5m)
  var dice = random.new(1)
  tab = open_on_phone("/?plait=12x", size: (320, 568))
  check_bells_on_any_phone(tab, edit dice)
  expect tab.count(notice) == 1
}

test "the toolbar fits a narrow phone" {
  tab = open_on_phone("/")
  for width in [320, 377, 390] {
    tab.resize(width, 700)
    for box in tab.bounding_boxes(css(".toolbar button")) {
      expect box.x >= 0.0 and box.x + box.width <= F64(width) and box.y + box.height <= 700.0
    }
  }
}

test "the sheet stays where it is when a longer lead makes the verdict grow" {
  tab = open_on_phone("/?plait=123-calm-0-home-method", size: (390, 1100))
  (top, height) = (tab.bounding_box(lanes).y, tab.bounding_box(css(".verdict")).height)
  draw(tab, [(3, 3), (3, 20)])
  expect tab.bounding_box(css(".verdict")).height > height + 20.0
  expect (tab.bounding_box(lanes).y - top).abs() <= 1.0
}

test "the sheet stays where it is when it grows while the verdict is in sight" {
  tab = open_on_phone("/?plait=12345-calm-0-home{each("-method", "")}")
  tab.scroll_by(css(".toolbar"), 0.0, 3000.0)
  begin_stroke(tab, [(5, 5)])
  top = tab.bounding_box(lanes).y
  expect top < 0.0 and tab.bounding_box(css(".verdict")).y < 700.0
  tab.point_at(lanes, x_of(1), y_of(26))
  tab.pointer_up()
  expect tab.count(css(".knot")) == 26 and tab.bounding_box(lanes).y == top
}

// The pauses keep two taps in one place from counting as a double tap.
fn tap_all(tab: BrowserTab, controls: [Text]) {
  for control in controls {
    wait(1s)
    tab.tap(control)
  }
}

// A click by itself would scroll to its target.
fn click_in_sight(tab: BrowserTab, target: Str) {
  box = tab.bounding_box(target)
  expect box.x >= 0.0
    and box.x + box.width <= 390.0
    and box.y >= 0.0
    and box.y + box.height <= 844.0
  tab.click(target)
}

test "the settings are in reach from the top of a course, and from its middle" {
  set_time_limit(2m)
  tab = open_on_phone(hunt_as_method)
  expect rows(tab).size == 73
  tab.scroll_by(css("h1"), 0.0, each(0.0, 900.0))
  for control in ["Settings", tenor_switch, "Calm", "Weave again", "Handbells"] {
    click_in_sight(tab, control)
  }

  expect tab.texts(css(".drawer [aria-pressed=true]")) == ["Calm", "Handbells"]
  wait(1s)
  expect tab.address() == "/?plait=1234566543211-calm-1-home-tenor-method"

  // An example closes the drawer, and the window goes to where it's being rung.
  click_in_sight(tab, "Treble Bob")
  wait(1s)
  expect tab.count(css(".drawer")) == 0 and tab.count(css(".knot")) == 25 and tab.is_visible("Stop")
  expect 0.0 < tab.bounding_box(css("[aria-current]")).y < 780.0
}

test "the tenor can be flipped and heard again without closing the settings" {
  tab = open_on_phone("/?plait=12345543211-flowing-0-home")
  ring = css(".drawer .ring")
  for control in ["Settings", ring] { click_in_sight(tab, control) }
  expect tab.texts(ring) == ["Stop"]
  click_in_sight(tab, tenor_switch)
  expect tab.texts(ring) == ["Ring it"]
  for control in [ring, "Close"] { click_in_sight(tab, control) }
  expect tab.count(css(".drawer")) == 0 and tab.is_visible("Stop") and tab.is_focused("Settings")
  expect rows(tab).all(row => row.ends_with("6"))
}

test "a small phone scrolls the settings inside their drawer, and a wide page has no drawer" {
  tab = open_on_phone("/", size: (320, 500))
  tab.click("Settings")
  tab.scroll_by(css(".drawer-body"), 0.0, 1000.0)
  box = tab.bounding_box(role(:switch, "Ring each new line"))
  expect box.y > 0.0 and box.y + box.height < tab.bounding_box("Close").y < 460.0
  expect not tab.overflows_horizontally(css(".drawer-body"))

  tab.click("Close")
  expect tab.is_visible("Settings") and not tab.is_visible("Weave again")
  tab.resize(each(760, 1280), 800)
  expect not tab.is_visible("Settings") and tab.is_visible("Weave again")
}

test "the notice that Weave again found nothing doesn't stop it from being pressed again" {
  tab = open_on_phone("/?plait=234-flowing-0-home-tenor-method", size: each((320, 568), (360, 640)))
  tab.tap("Settings")
  for _ in 0..4 {
    wait(1s)
    tab.tap("Weave again")
    expect not tab.bounding_boxes(notice).any(box => box.overlaps(tab.bounding_box("Weave again")))
  }
}

test "a method's switch is on the first screen, and its whole verdict is a tap away" {
  set_time_limit(5m)
  tab = open_on_phone("/?plait={methods[each(0..3)]}", size: small_phones[each(0..5)])
  (remarks, top) = (said(tab), tab.bounding_box(css(".loom")).y)
  for control in [role(:switch, method_switch), "Verdict"] {
    box = tab.bounding_box(control)
    expect box.y > 0.0 and box.y + box.height < top
  }

  tab.tap("Verdict")
  (body, verdict) = (css(".drawer-body"), css(".drawer .verdict"))
  frame = tab.bounding_box(body)
  expect tab.texts(css(".drawer .verdict p")) == remarks and not tab.overflows_horizontally(body)
  expect frame.y <= tab.bounding_box(verdict).y < frame.y + frame.height - 100.0

  tab.scroll_by(body, 0.0, 2000.0)
  for target in [verdict, css(".drawer .extras")] {
    box = tab.bounding_box(target)
    expect frame.y < box.y + box.height <= frame.y + frame.height
  }

  expect tab.bounding_box(css(".loom")).y == top
}

test "the settings end with a method's verdict, and a plait that's rung once has no need of that" {
  tab = open_on_phone("/?plait=123-calm-0-home")
  for is_method in [false, true] {
    expect tab.is_visible("Verdict") == is_method
    tab.tap("Settings")
    expect tab.is_visible(css(".drawer .verdict")) == is_method
    expect tab.bounding_box("Plain Hunt").y > tab.bounding_box(css(".drawer")).y

    // Close is where Settings was, so any sooner would count as a double tap.
    wait(1s)
    for control in ["Close", method_switch] { tab.tap(control) }
  }
}

test "the settings stay open when their help is closed, and when their link is copied" {
  code = "123-calm-0-home-method"
  tab = open_on_phone("/?plait={code}")
  tap_all(tab, ["Verdict", css(".drawer button", text: "How it works")])
  expect tab.is_visible(css(".help"))
  if each(true, false) {
    tap_all(tab, [css(".help [aria-label=Close]")])
  } else {
    tab.press("escape")
  }

  expect tab.count(css(".help")) == 0 and tab.is_visible(css(".drawer"))

  tap_all(tab, [css(".drawer button", text: "Copy link")])
  expect tab.copied()?.ends_with("/?plait={code}") == true
  expect tab.is_visible("The link to this plait is copied.") and tab.is_visible(css(".drawer"))
}

const minute_long_course = "/?plait=12345543211-flowing-0-home-tenor-method"

fn is_row_in_sight(tab: BrowserTab) -> Bool {
  row = tab.bounding_box(css("[aria-current]"))
  row.y >= 0.0 and row.y + row.height <= tab.bounding_box(css(".toolbar")).y
}

test "once the settings are closed, the window follows the bells until it's scrolled"
    with Speaker = Listener {} {
  set_time_limit(5m)
  tab = open_on_phone(minute_long_course)
  tab.set_frame_rate(2)
  if each(true, false) {
    tap_all(tab, ["Settings", css(".drawer .ring"), "Close"])
  } else {
    tap_all(tab, ["Ring it", "Settings", "Handbells", "Close"])
  }

  for _ in 0..50 {
    wait(1s)
    expect is_row_in_sight(tab)
  }

  later_leads = css(".later-leads")
  tab.finger_down(later_leads, 150.0, 100.0)
  tab.finger_move(later_leads, 150.0, 400.0)
  tab.finger_up()
  top = tab.bounding_box(lanes).y
  wait(4s)
  expect tab.bounding_box(lanes).y == top and not is_row_in_sight(tab)
}

type Opening = bar_button | drawer_button | new_line | example | space_key
type Closing = close_button | escape_key | tap_outside

test "however the ringing began and the settings are closed, its row comes into sight and stays"
    with Speaker = Listener {} {
  set_time_limit(5m)
  (opening, closing) = (Opening.all[each(0..5)], Closing.all[each(0..3)])
  tab = open_on_phone(minute_long_course)
  tab.set_frame_rate(2)
  match opening {
    :bar_button => tap_all(tab, ["Ring it"])
    :drawer_button => tap_all(tab, ["Settings", css(".drawer .ring"), "Close"])
    :new_line => draw(tab, [(1, 11), (1, 12)])
    :example => tap_all(tab, ["Settings", "Plain Bob"])
    :space_key => tab.press_in(lanes, "space")
  }

  // Sideways, just a few rows fit.
  tab.resize(568, 320)
  tab.scroll_by(css(".toolbar"), 0.0, 3000.0)
  tap_all(tab, ["Settings"])
  wait(1s)
  expect not is_row_in_sight(tab)
  match closing {
    :close_button => tab.tap("Close")
    :escape_key => tab.press("escape")
    :tap_outside => {
      tab.finger_down(css(".drawer"), 100.0, -20.0)
      tab.finger_up()
    }
  }

  for _ in 0..6 {
    expect tab.count(css(".drawer")) == 0 and is_row_in_sight(tab)
    wait(2s)
  }

  match (Int(opening) + Int(closing)) % 3 {
    0 => tab.scroll_by(css(".toolbar"), 0.0, -10.0)
    1 => tab.tap(css("[aria-current] .figures"))
    else => tab.press("shift")
  }

  wait(9s)
  expect not is_row_in_sight(tab)
}

test "closing the settings leaves the window alone if the bells are silent, or have just stopped"
    with Speaker = Listener {} {
  set_time_limit(2m)
  tab = open_on_phone(minute_long_course)
  tab.set_frame_rate(2)
  tap_all(tab, ["Settings", "Ring each new line", "Close", "Ring it"])
  tab.scroll_by(css(".toolbar"), 0.0, 400.0)
  top = tab.bounding_box(lanes).y
  tap_all(tab, ["Settings"])
  if each(true, false) {
    tap_all(tab, [css(".drawer .ring"), "Close"])
  } else {
    tap_all(tab, ["Plain Bob"])
  }

  wait(3s)
  expect top < -100.0 and tab.bounding_box(lanes).y == top and tab.is_visible("Ring it")
}
