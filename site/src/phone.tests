// What a phone shows when the page opens.
import test_tabs { BrowserTab, css, open_blank_tab }

with test_tabs

const small_phones = [(667, 375), (740, 360), (568, 320), (360, 640), (320, 568)]

const methods: List<Text> = [
  "123-calm-0-home-method",
  "2112345665434-calm-0-home-method-x.16.x.16.x.16.x.16.x.16.x.12",
  "{"123456654321".repeat(5)}1-calm-0-home-tenor-method",
]

fn open_on(phone: (Int, Int), address: Str) -> BrowserTab {
  tab = open_blank_tab()
  tab.add_touch_screen()
  tab.resize(phone.0, phone.1)
  tab.set_reduced_motion(true)
  tab.visit(address)
  tab
}

fn check_bells(tab: BrowserTab) {
  bells = tab.bounding_boxes(css(".bell .body"))
  bar = tab.bounding_box(css(".toolbar"))
  expect bells.size == 6
  for bell in bells {
    expect bell.x >= 0.0 and bell.x + bell.width <= bar.width
    expect bell.y >= 0.0 and bell.y + bell.height <= bar.y
  }
}

test "on a small phone, a method's link opens with all six bells in sight, as no link does" {
  set_time_limit(3m)
  addresses = methods.map(code => "/?plait={code}") + ["/"]
  check_bells(open_on(small_phones[each(0..5)], addresses[each(0..4)]))
}
