// The page with "Tenor behind" on.
import test_tabs { css, open_tab, wait }
import ./helpers {
  all_end_in_six, as_digits, knotted_path, method_switch, open_copied_link, rows, said,
  tenor_switch, written_path,
}

with test_tabs

const is_behind = "The tenor is behind, so every row ends in 6."

test "the tenor is behind once its switch is on, in a plait and in its course" {
  tab = open_tab("/?plait=12345543211-flowing-0-home")
  expect not tab.is_checked(tenor_switch) and said(tab).size == 2 and not all_end_in_six(tab)
  tab.click(tenor_switch)
  expect rows(tab).size == 11 and all_end_in_six(tab) and tab.count(css(".added, .repeat")) == 0
  expect said(tab) == [
    "It’s home in the starting order at row 11.",
    "No order is repeated along the way.",
    is_behind,
  ]

  tab.click(method_switch)
  expect rows(tab).size == 41 and all_end_in_six(tab) and tab.count(css(".repeat")) == 0
  expect said(tab)[2].starts_with("It has 4 leads") and said(tab)[3] == is_behind
}

test "the tenor's switch is off at first, and a texture, an example, a method and Clear leave it on" {
  tab = open_tab("/")
  expect not tab.is_checked(tenor_switch)
  for control in ["Ring each new line", tenor_switch, "Stubborn"] { tab.click(control) }
  expect rows(tab).size == 16 and rows(tab).last() == "123456" and tab.count(css(".repeat")) == 11
  for control in ["Calm", method_switch, method_switch, "Clear"] {
    tab.click(control)
    expect tab.is_checked(tenor_switch) and all_end_in_six(tab) and said(tab).has(is_behind)
  }
}

test "a link, a reload, Undo and Redo all bring back the tenor's switch and the same rows" {
  tab = open_tab("/?plait=12345543211-flowing-0-home-tenor{each("", "-method")}")
  tab.click("Dodging")
  first_weave = rows(tab)
  tab.click("Weave again")
  behind = rows(tab)
  expect behind != first_weave and all_end_in_six(tab)
  friend = open_copied_link(tab)
  expect rows(friend) == behind and friend.is_checked(tenor_switch)

  tab.click(tenor_switch)
  free = rows(tab)
  tab.click("Undo")
  expect rows(tab) == behind and tab.is_checked(tenor_switch)
  tab.click("Redo")
  expect rows(tab) == free and free != behind and not tab.is_checked(tenor_switch)
  tab.click("Undo")
  wait(1s)
  tab.reload()
  expect rows(tab) == behind and tab.is_checked(tenor_switch)
}

test "a line that needs the last place is kept, and the verdict says that the tenor gave way" {
  (code, tenor_path, remark) = each(
    (
      "1234566543211-calm-0-home",
      "6666655666666",
      "2 of the 13 rows, since your line goes to the last place.",
    ),
    ("6543-flowing-0-home", "6543456", "5 of the 7 rows, since your line moves it."),
  )
  tab = open_tab("/?plait={code}")
  bell = Int(code[0]) - '0'
  line = knotted_path(tab, bell)
  tab.click(tenor_switch)
  expect knotted_path(tab, bell) == line and tab.count(css(".slip")) == 0
  expect as_digits(written_path(tab, 6)) == tenor_path
  expect said(tab)[2..] == ["The tenor isn’t last in {remark}"]
}

test "in a method, the verdict counts the tenor's rows through the whole course" {
  (line, tenor_path) = each(("45654", "6656665666566656"), ("56", "65"))
  tab = open_tab("/?plait={line}-flowing-0-home-tenor-method")
  expect as_digits(written_path(tab, 6)) == "{tenor_path}6"
  count = tenor_path.bytes.count(place => place == '5')
  expect said(tab)[3]
    .starts_with("The tenor isn’t last in {count} of the {tenor_path.size + 1} rows")
}

test "a line that's only drawn in the last place, and snapped short of it, leaves the tenor behind" {
  tab = open_tab("/?plait=1166-flowing-0-home-tenor")
  expect all_end_in_six(tab) and said(tab).has(is_behind)
}
