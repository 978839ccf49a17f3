import test_tabs { BrowserTab, css, open_tab }
import ./helpers { begin_stroke, draw, knotted_path, lanes, rows }
import ./samples { longest_line }

with test_tabs

fn press_all(tab: BrowserTab, keys: Str) {
  for key in keys.split(' ') { tab.press(key) }
}

test "a digit starts a line, and the arrows draw it and rub it out" {
  tab = open_tab("/")
  press_all(tab, "5 right right left left down right up")
  expect knotted_path(tab, 5) == [5, 6, 6, 5, 4, 4] and tab.count(css(".slip")) == 0
  press_all(tab, "ctrl+z")
  expect knotted_path(tab, 5) == [5, 6, 6, 5, 4, 4, 5]
  press_all(tab, "ctrl+shift+z up up up up up up up")
  expect rows(tab) == ["123456"]
}

test "README.md's first line can be drawn and rung with the keys" {
  tab = open_tab("/?plait=1234566543211-flowing-0-home")
  tab.click("Ring it")
  press_all(tab, "1 right right right space")
  expect knotted_path(tab, 1) == [1, 2, 3, 4] and rows(tab).size == 7 and rows(tab)[6] == "123456"
  expect tab.is_visible("Stop")
}

test "on an empty sheet, the arrows start bell 1's line" {
  tab = open_tab("/")
  tab.click("Clear")
  tab.press_in(lanes, "right")
  tab.press("right")
  expect knotted_path(tab, 1) == [1, 2]
}

test "a step goes on from where the bell is, and not from where it was drawn" {
  tab = open_tab("/")
  draw(tab, [(1, 1), (6, 2)])
  tab.press_in(lanes, "left")
  expect knotted_path(tab, 1) == [1, 2, 1]
}

test "the arrows stop at the last row that can be drawn" {
  tab = open_tab("/?plait={longest_line}-flowing-0-home{each("", "-method")}")
  tab.press_in(lanes, "right")
  expect tab.count(css(".knot")) == 61
}

test "Space rings from the sheet, and the arrows leave the line alone from anywhere else" {
  tab = open_tab("/")
  before = rows(tab)
  tab.press_in("Pace", "right")
  expect rows(tab) == before
  tab.press_in(lanes, "space")
  expect tab.is_visible("Stop")
  tab.press("escape")
  expect tab.is_visible("Ring it")
  tab.press("w")
  expect rows(tab) != before
}

test "a held key goes on only if it steps through rows, weaves or history" {
  set_time_limit(2m)
  tab = open_tab("/")
  press_all(tab, "3 down down down down down down down down ctrl+z ctrl+z ctrl+z")
  commands = on_sheet + anywhere + bell_keys
  command = commands[each(0..commands.size)]
  chord = command.keys.replace("mod", "ctrl")
  keys = chord.split('+').list()
  for key in keys { tab.key_down(key) }

  before = tab.screen()
  tab.key_repeat(keys[keys.size - 1])
  goes_on = command.id is :step(_) | :take_back | :weave_again | :go_back | :go_forward
  expect (tab.screen() != before) == goes_on
}

test "Escape or Undo in the middle of a stroke drops it" {
  tab = open_tab("/")
  before = knotted_path(tab, 2)
  begin_stroke(tab, [(1, 1), (4, 4)])
  tab.press(each("escape", "ctrl+z"))
  tab.pointer_up()
  expect knotted_path(tab, 2) == before and tab.is_disabled("Undo")
}
