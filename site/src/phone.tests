// What a phone shows when the page opens.
import random
import test_tabs { BrowserTab, css, open_blank_tab }

with test_tabs

const small_phones = [(667, 375), (740, 360), (568, 320), (360, 640), (320, 568)]

const methods: List<Text> = [
  "123-calm-0-home-method",
  "2112345665434-calm-0-home-method-x.16.x.16.x.16.x.16.x.16.x.12",
  "{"123456654321".repeat(5)}1-calm-0-home-tenor-method",
]

fn open_on(phone: (Int, Int), address: Str) -> BrowserTab {
  tab = open_blank_tab()
  tab.add_touch_screen()
  tab.resize(phone.0, phone.1)
  tab.set_reduced_motion(true)
  tab.visit(address)
  tab
}

const notice = css(".toasts [data-kind]")

fn check_bells(tab: BrowserTab) {
  bells = tab.bounding_boxes(css(".bell .body"))
  bar = tab.bounding_box(css(".toolbar"))
  notices = if tab.count(notice) > 0 { tab.bounding_boxes(notice) } else { [] }
  expect bells.size == 6
  for bell in bells {
    expect bell.x >= 0.0 and bell.x + bell.width <= bar.width
    expect bell.y >= 0.0 and bell.y + bell.height <= bar.y
    expect not notices.any(box => box.overlaps(bell))
  }
}

test "on a small phone, a method's link opens with all six bells in sight, as no link does" {
  set_time_limit(3m)
  addresses = methods.map(code => "/?plait={code}") + ["/"]
  check_bells(open_on(small_phones[each(0..5)], addresses[each(0..4)]))
}

// The smallest phone, the sizes on each side of where a second column comes, and some others.
fn check_bells_on_any_phone(tab: BrowserTab, edit dice: random.Rng) {
  var phones: List<(Int, Int)> = [(320, 568), (320, 752), (320, 753)]
  for _ in 0..4 { phones.push((320 + dice.below(130), 568 + dice.below(400))) }
  for (narrow, long) in phones {
    for (width, height) in [(narrow, long), (long, narrow)] {
      tab.resize(width, height)
      check_bells(tab)
    }
  }
}

// These lines leap and linger, which makes for long verdicts.
test "whatever the link and the phone, nothing pushes the bells out of sight" {
  set_time_limit(3m)
  number = each(0..8)
  var dice = random.new(number)
  places = List.filled_by([61, 0, 30, 1, 12, 2, 45, 61][number], _ => "{1 + dice.below(6)}")
  switches = ["-tenor-method", "-method", "-method", "-tenor", ""][number % 5]
  tab = open_on((320, 568), "/?plait={places.join("")}-calm-0-open{switches}")
  check_bells_on_any_phone(tab, edit dice)
}

test "the notice that a link is damaged doesn't cover the bells" {
  set_time_limit(3m)
  var dice = random.new(1)
  tab = open_on((320, 568), "/?plait=12x")
  check_bells_on_any_phone(tab, edit dice)
  expect tab.count(notice) == 1
}
