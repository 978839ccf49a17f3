import random

// A link holds no rows, so a change to snapping or to a search could change what it opens. This
// boils down the rows of 300 links, whose drawings wander, linger and leap.
fn fingerprint(suffix: Str) -> Int {
  var dice = random.new(1), total = 0
  for number in 0..300 {
    var places = "", place = 1 + dice.below(6)
    for _ in 0..number % 62 {
      places.add("{place}")
      if dice.below(1 + number % 4) == 0 { place = (place + dice.below(5) - 2).clamp(1, 6) }
    }

    ending = if dice.below(2) == 0 { "home" } else { "open" }
    code = "{places}-{Texture.all[number % 3].name}-{number % 5}-{ending}{suffix}"
    design = read(code) else panic("a good link was refused")
    for row in design.plait().rows {
      for bell in row.bells { total = (total * 7 + bell) % 1_000_000_007 }
    }
  }

  total
}

test "links from before there were methods open the rows that they did then" {
  set_time_limit(2m)
  expect fingerprint("") == 650_878_103
}

test "links to methods go on opening the same rows" {
  set_time_limit(2m)
  expect fingerprint("-method") == 767_143_250
}

test "links with the tenor behind go on opening the same rows" {
  set_time_limit(2m)
  expect (fingerprint("-tenor"), fingerprint("-tenor-method")) == (323_439_815, 950_428_868)
}

test "a link's lead is rung as it's given, and is written back the same" {
  code = "1166-calm-2-open-method-12.x.16"
  design = read(code) else panic("a lead that fits the snapped line was refused")
  expect design.plait().changes()[..3] == [:hold_12, :all_cross, :hold_16] and write(design) == code
}

test "a link whose lead is misspelled, or doesn't fit its line, is damaged" {
  expect read("123-calm-0-home-method-x.16") is not none
  expect read(
    "123-calm-0-home-method-" + each("", "x", "x.12", "x.16.x", "x.16.", "x.61", "x.16-x")
  ) is none
  expect read("11-calm-0-home-method-123456") is none
  expect read("123-calm-0-home-tenor-method-x.16") is none
  expect read(each("", "1") + "-calm-0-home-method-x") is none
  expect read("123-calm-0-home-") is none and read("123-calm-0-home-x.16") is none
}

test "only a link that says so has the tenor behind" {
  expect read("123-calm-0-home" + each("", "-method"))?.options.is_tenor_behind == false
  expect read("123-calm-0-open-tenor" + each("", "-method"))?.options.is_tenor_behind == true
  expect read("123-calm-0-home-" + each("tenor-", "tenor-tenor", "method-tenor", "ten")) is none
}
