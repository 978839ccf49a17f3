// The figures, their notes and the strands, read back from the page.
import test_tabs { css, open_tab }
import ./helpers { as_digits, draw, drawn_path, rows, said, written_path }
import ./samples { longest_line }

with test_tabs

test "each strand passes through the places where the figures have its bell" {
  tab = open_tab("/")
  for bell in 1..=6 { expect drawn_path(tab, bell) == written_path(tab, bell) }
}

// A run of rows that are all drawn in one place. Long runs force repeats, and a leap between two of
// them has to be snapped.
type Run { place: Int, length: Size } where 1 <= place <= 6 and 1 <= length <= 15
type Runs = List<Run> where 1 <= it.size <= 4

// No claim says what a view draws, so this reads the rules back from the page.
test "whatever is drawn, the figures keep the rules, and their notes are true" (
  runs: Runs,
  brings_home: Bool,
) {
  set_time_limit(2m)
  drawn = runs.flat_map(run => List.filled(run.length, run.place))
  digits = as_digits(drawn)
  tab = open_tab("/?plait={digits}-flowing-0-{if brings_home { "home" } else { "open" }}")
  shown = rows(tab)
  last = shown.size - 1
  expect shown[0] == "123456" and shown.all(row => row.bytes.sorted() == "123456".bytes)
  for i in 1..=last {
    for place, bell in shown[i].bytes {
      expect shown[i - 1].find(bell) is some(above) and (above - place).abs() <= 1
    }
  }

  path = drawn_path(tab, drawn[0])
  for bell in 1..=6 { expect drawn_path(tab, bell) == written_path(tab, bell) }
  for i in 1..drawn.size {
    expect (path[i] == drawn[i]) == ((drawn[i] - path[i - 1]).abs() <= 1)
  }

  added = shown.size - drawn.size
  expect added == 0 or (brings_home and 1 <= added <= 8 and shown[last] == "123456")
  expect tab.count(css(".added")) == added

  var notes: List<Text> = ["start"]
  for i in 1..=last {
    if i == last and shown[i] == "123456" {
      notes.push("home")
    } else if shown[..i].find(shown[i]) is some(first) {
      notes.push("repeats {first + 1}")
    } else if i >= drawn.size {
      notes.push("added")
    }
  }

  expect tab.texts(css(".note")).filter(note => note != "") == notes
  repeats = notes.count(note => note.starts_with("repeats"))
  expect tab.count(css(".repeat")) == repeats

  [on_finish, on_repeats, ..] = tab.texts(css(".verdict p")) else {
    expect drawn.size == 1
    return
  }

  expect on_finish.starts_with(
    if notes.has("home") {
      "It’s home in the starting order at row {shown.size}"
    } else {
      "It doesn’t"
    }
  )
  expect on_repeats.starts_with(if repeats == 0 { "No order" } else { "{repeats} row" })
}

// The place notation of the change between two rows, which also have to keep the one-place rule.
fn change_between(above: Str, below: Str) -> Text {
  var held = ""
  for place, bell in above.bytes {
    expect below.find(bell) is some(to) and (to - place).abs() <= 1
    if below[place] == bell { held.add("{place + 1}") }
  }

  if held == "" { "x" } else { held }
}

// Reads the rules of a method back from the page.
fn check_method(digits: Str, texture: Str) {
  tab = open_tab("/?plait={digits}-{texture}-0-home-method")
  (shown, length) = (rows(tab), digits.size - 1)
  last = shown.size - 1
  expect shown[0] == "123456" and last % length == 0 and 1 <= last / length <= 6

  lead = List.filled_by(length, i => change_between(shown[i], shown[i + 1]))
  var notes: List<Text> = ["start"]
  for i in 1..=last {
    expect change_between(shown[i - 1], shown[i]) == lead[(i - 1) % length]
    if shown[..i].find(shown[i]) is some(first) {
      notes.push(if i == last { "home" } else { "repeats {first + 1}" })
    }

    if i % length == 0 {
      expect (shown[i] == "123456") == (i == last)
      expect tab.texts(css("#row-{i} .lead-end")) == ["lead {i / length}"]
    }
  }

  repeats = notes.size - 2
  expect tab.texts(css(".note")).filter(note => note != "") == notes
  expect tab.count(css(".repeat")) == repeats and tab.count(css(".lead-end")) == last / length
  expect tab.texts(css(".figures .own")).join("") == digits[..1].repeat(shown.size)
  for bell in 1..=6 { expect drawn_path(tab, bell) == written_path(tab, bell) }

  verdict = said(tab)
  expect verdict[0] == "It’s home in the starting order at row {shown.size}."
  expect verdict[1].starts_with(if repeats == 0 { "No order" } else { "{repeats} row" })
  expect verdict[2].starts_with("It has {last / length} lead")
  expect verdict[2].ends_with(" is {lead.join(" ")}")
}

test "whatever is repeated, the course keeps the rules, and what's said of it is true" (
  runs: Runs,
) {
  set_time_limit(2m)
  digits = runs.map(run => "{run.place}".repeat(Size(2 + run.length % 3))).join("")
  check_method(digits, "flowing")
}

test "the shortest and longest courses, and those that have to repeat, keep the rules too" {
  set_time_limit(2m)
  check_method(each("12", "2323", "3333333333333333", longest_line), "dodging")
}

test "the rows that the page adds are labeled, and have no knots" {
  tab = open_tab("/")
  draw(tab, [(1, 1), (4, 4)])
  expect written_path(tab, 1) == [1, 2, 3, 4, 3, 2, 1] and tab.count(css(".knot")) == 4
  expect tab.texts(css(".added .note")) == ["added", "added", "home"]
}

test "every repeated order is marked with the row that first had it, and nothing else is" {
  tab = open_tab("/")
  draw(tab, [(3, 1), (3, 20)])
  shown = rows(tab)
  var expected = List<Text>(), numbers = List<Text>()
  for i, row in shown[..shown.size - 1] {
    first = shown[..i].find(row) else continue
    expected.push("repeats {first + 1}")
    numbers.push("{i + 1}")
  }

  expect expected.size >= 7 and shown.last() == "123456"
  expect tab.texts(css(".repeat .note")) == expected
  expect tab.texts(css(".repeat .row-number")) == numbers
}
