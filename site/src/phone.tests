// What a phone shows when the page opens.
import random
import test_tabs { BrowserTab, css, role, wait }
import ./helpers { method_switch, open_on_phone, said }

with test_tabs

const small_phones = [(667, 375), (740, 360), (568, 320), (360, 640), (320, 568)]

const methods: List<Text> = [
  "123-calm-0-home-method",
  "2112345665434-calm-0-home-method-x.16.x.16.x.16.x.16.x.16.x.12",
  "{"123456654321".repeat(5)}1-calm-0-home-tenor-method",
]

const notice = css(".toasts [data-kind]")

fn check_bells(tab: BrowserTab) {
  bells = tab.bounding_boxes(css(".bell .body"))
  bar = tab.bounding_box(css(".toolbar"))
  notices = if tab.count(notice) > 0 { tab.bounding_boxes(notice) } else { [] }
  expect bells.size == 6
  for bell in bells {
    expect bell.x >= 0.0 and bell.x + bell.width <= bar.width
    expect bell.y >= 0.0 and bell.y + bell.height <= bar.y
    expect not notices.any(box => box.overlaps(bell))
  }
}

test "on a small phone, a method's link opens with all six bells in sight, as no link does" {
  set_time_limit(5m)
  addresses = methods.map(code => "/?plait={code}") + ["/"]
  check_bells(open_on_phone(addresses[each(0..4)], size: small_phones[each(0..5)]))
}

// The smallest phone, the sizes on each side of where a second column comes, and some others.
fn check_bells_on_any_phone(tab: BrowserTab, edit dice: random.Rng) {
  var phones: List<(Int, Int)> = [(320, 568), (320, 752), (320, 753)]
  for _ in 0..4 { phones.push((320 + dice.below(130), 568 + dice.below(400))) }
  for (narrow, long) in phones {
    for (width, height) in [(narrow, long), (long, narrow)] {
      tab.resize(width, height)
      check_bells(tab)
    }
  }
}

// These lines leap and linger, which makes for long verdicts.
test "whatever the link and the phone, nothing pushes the bells out of sight" {
  set_time_limit(5m)
  number = each(0..8)
  var dice = random.new(number)
  places = List.filled_by([61, 0, 30, 1, 12, 2, 45, 61][number], _ => "{1 + dice.below(6)}")
  switches = ["-tenor-method", "-method", "-method", "-tenor", ""][number % 5]
  tab = open_on_phone("/?plait={places.join("")}-calm-0-open{switches}", size: (320, 568))
  check_bells_on_any_phone(tab, edit dice)
}

test "the notice that a link is damaged doesn't cover the bells" {
  set_time_limit(5m)
  var dice = random.new(1)
  tab = open_on_phone("/?plait=12x", size: (320, 568))
  check_bells_on_any_phone(tab, edit dice)
  expect tab.count(notice) == 1
}

test "a method's switch is on the first screen, and its whole verdict is a tap away" {
  set_time_limit(5m)
  tab = open_on_phone("/?plait={methods[each(0..3)]}", size: small_phones[each(0..5)])
  (remarks, top) = (said(tab), tab.bounding_box(css(".loom")).y)
  for control in [role(:switch, method_switch), "Verdict"] {
    box = tab.bounding_box(control)
    expect box.y > 0.0 and box.y + box.height < top
  }

  tab.tap("Verdict")
  (body, verdict) = (css(".drawer-body"), css(".drawer .verdict"))
  frame = tab.bounding_box(body)
  expect tab.texts(css(".drawer .verdict p")) == remarks and not tab.overflows_horizontally(body)
  expect frame.y <= tab.bounding_box(verdict).y < frame.y + frame.height - 100.0

  tab.scroll_by(body, 0.0, 2000.0)
  for target in [verdict, css(".drawer .extras")] {
    box = tab.bounding_box(target)
    expect frame.y < box.y + box.height <= frame.y + frame.height
  }

  expect tab.bounding_box(css(".loom")).y == top
}

test "the settings end with a method's verdict, and a plait that's rung once has no need of that" {
  tab = open_on_phone("/?plait=123-calm-0-home")
  for is_method in [false, true] {
    expect tab.is_visible("Verdict") == is_method
    tab.tap("Settings")
    expect tab.is_visible(css(".drawer .verdict")) == is_method
    expect tab.bounding_box("Plain Hunt").y > tab.bounding_box(css(".drawer")).y

    // Close is where Settings was, so any sooner would count as a double tap.
    wait(1s)
    for control in ["Close", method_switch] { tab.tap(control) }
  }
}

test "the notice that Weave again found nothing doesn't stop it from being pressed again" {
  tab = open_on_phone("/?plait=234-flowing-0-home-tenor-method", size: each((320, 568), (360, 640)))
  tab.tap("Settings")
  for _ in 0..4 {
    wait(1s)
    tab.tap("Weave again")
    expect not tab.bounding_boxes(notice).any(box => box.overlaps(tab.bounding_box("Weave again")))
  }
}
