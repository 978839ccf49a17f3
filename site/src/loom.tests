import test_tabs { css, open_tab }
import ./helpers {
  begin_stroke, draw, drawn_path, knotted_path, lanes, loom, on_loom, rows, written_path, x_of,
  y_of,
}
import ./samples { hunt_as_method }

with test_tabs

test "a zigzag from a bell becomes that bell's line, and the others are woven around it" {
  tab = open_tab("/")
  draw(tab, [(4, 1), (6, 3), (2, 7), (4, 9)])
  expect knotted_path(tab, 4) == [4, 5, 6, 5, 4, 3, 2, 3, 4]
  expect tab.count(css(".slip")) == 0 and tab.texts(css(".bell.own")) == ["4"]
  expect rows(tab).last() == "123456"
  for bell in 1..=6 { expect drawn_path(tab, bell) == written_path(tab, bell) }
}

test "the knots, the bold figures and the pieces on top all follow the right bell" {
  tab = open_tab("/")
  draw(tab, [(2, 1), (4, 3), (2, 5)])
  for i, place in [2, 3, 4, 3, 2] {
    expect tab.count(css(".knot[cx='{48 * place - 24}'][cy='{84 + 27 * i}']")) == 1
  }

  expect tab.texts(css(".figures .own")) == List.filled(rows(tab).size, "2")

  // A piece on top begins where its own bell is, and each crossing has just one.
  var piece_count = 0, step_count = 0
  for bell in 1..=6 {
    path = written_path(tab, bell)
    for i in 1..path.size { step_count += (path[i] - path[i - 1]).abs() }
    pieces = tab.attribute(css(".bell-{bell} .shadow"), "d") else panic("there's no shadow")
    for piece in pieces.split('M') {
      [x, y, ..] = piece.words().list().filter_map(word => word.to_int()) else continue
      expect path[(y - 84) / 27] == (x + 24) / 48
      piece_count += 1
    }
  }

  expect piece_count * 2 == step_count
}

test "a leap is snapped to single steps, and hollow dots show where it was drawn" {
  tab = open_tab("/")
  begin_stroke(tab, [(1, 1), (1, 2), (4, 3), (4, 6)])
  expect tab.count(css(".slip")) == 2
  tab.pointer_up()
  expect knotted_path(tab, 1) == [1, 1, 2, 3, 4, 4]
  expect tab.count(css(".slip")) == 2
  for row in [3, 4] {
    expect tab.count(css(".slip[cx='168'][cy='{57 + 27 * row}']")) == 1
  }
}

test "one stray knot doesn't drag the legal rows below it off their places" {
  tab = open_tab("/?plait=1234566543211-flowing-0-home")
  draw(tab, [(3, 10), (6, 10)])
  expect knotted_path(tab, 1) == [1, 2, 3, 4, 5, 6, 6, 5, 4, 3, 2, 1, 1]
  expect tab.count(css(".slip")) == 1
}

test "the line follows the pen alone, and the others come when it's lifted" {
  tab = open_tab("/")
  begin_stroke(tab, [(1, 1), (3, 3)])
  expect tab.count(css(".whole")) == 1 and drawn_path(tab, 1) == [1, 2, 3]
  expect tab.attribute(css(".ink"), "points")?.trim().ends_with("120.0,138.0") == true
  tab.pointer_up()
  expect tab.count(css(".whole")) == 6
}

test "a line can be reshaped, carried on and cut short" {
  tab = open_tab("/")
  draw(tab, [(3, 1), (3, 5)])
  draw(tab, [(3, 3), (4, 3)])
  expect knotted_path(tab, 3) == [3, 3, 4, 3, 3]
  draw(tab, [(1, 7)])
  expect knotted_path(tab, 3) == [3, 3, 4, 3, 3, 2, 1]
  draw(tab, [(1, 7), (3, 5), (3, 4)])
  expect knotted_path(tab, 3) == [3, 3, 4, 3]
}

test "a line is the bell's that it was pulled from, even if the pen sweeps under the others first" {
  tab = open_tab("/")
  for bell in 1..=6 {
    draw(tab, [(bell, 0), (7 - bell, 1), (7 - bell, 3)])
    expect tab.texts(css(".bell.own")) == ["{bell}"] and knotted_path(tab, bell)[0] == bell
  }
}

test "a reshaping keeps the rest of the line as it was drawn, and not as it was snapped" {
  tab = open_tab("/?plait=111661-flowing-0-open")
  expect knotted_path(tab, 1) == [1, 1, 1, 2, 2, 1]
  draw(tab, [(2, 2), (3, 3)])
  expect knotted_path(tab, 1) == [1, 2, 3, 3, 2, 1]
}

test "Clear leaves an invitation, and Undo and Redo go a stroke at a time" {
  tab = open_tab("/")
  expect tab.is_disabled("Undo") and tab.count(css(".invitation")) == 0
  tab.click("Clear")
  expect rows(tab) == ["123456"] and tab.is_visible(css(".invitation")) and tab.is_disabled("Clear")
  draw(tab, [(6, 1), (4, 3), (5, 4)])
  tab.click("Undo")
  expect rows(tab) == ["123456"]
  tab.click("Redo")
  expect knotted_path(tab, 6) == [6, 5, 4, 5] and tab.is_disabled("Redo")
}

test "hovering, a right click and a tap on a bell all leave the line alone" {
  tab = open_tab("/")
  before = rows(tab)
  tab.point_at(lanes, x_of(1), y_of(9))
  tab.right_click(lanes)
  draw(tab, [(5, 0)])
  expect rows(tab) == before and tab.is_disabled("Undo")
}

test "the sheet grows under the pen, as far as 61 rows" {
  tab = open_tab("/")
  tab.resize(1280, 3000)
  expect tab.count(css(".pegs")) == 28
  draw(tab, [(1, 1), (6, 30), (1, 70)])
  expect tab.count(css(".knot")) == 61
  expect tab.count(css(".pegs")) == 60
}

test "the added rows below row 61 aren't the end of the line" {
  tab = open_tab("/?plait={"1234566543".repeat(6)}4-flowing-0-home")
  tab.resize(1280, 3000)
  before = knotted_path(tab, 1)
  expect rows(tab).size == 64

  draw(tab, [(2, 64)])
  expect knotted_path(tab, 1) == before

  draw(tab, [(3, 64), (3, 59)])
  expect knotted_path(tab, 1) == before[..58] + [4, 3, 3]
}

test "a tap or a stroke that starts below the first lead changes nothing" {
  tab = open_tab(hunt_as_method)
  tab.resize(1280, 1400)
  before = rows(tab)
  for (first_row, last_row) in [(30, 30), (20, 25), (14, 14), (14, 5)] {
    (from, to) = (on_loom(tab, 4, first_row), on_loom(tab, 4, last_row))
    tab.point_at(loom, from.0, from.1)
    tab.pointer_down()
    tab.point_at(loom, to.0, to.1)
    tab.pointer_up()
    expect rows(tab) == before and tab.is_disabled("Undo")
  }
}

test "a lead's end can be dragged or stepped, up to 61 rows" {
  set_time_limit(2m)
  tab = open_tab(hunt_as_method)
  tab.resize(1280, 3000)
  draw(tab, [(1, 13), (1, 15)])
  expect tab.count(css(".knot")) == 15 and tab.has_text(css(".verdict"), "of 14 changes")
  draw(tab, [(1, 15), (2, 11)])
  tab.press_in(lanes, "right")
  expect knotted_path(tab, 1) == [1, 2, 3, 4, 5, 6, 6, 5, 4, 3, 2, 3]
  draw(tab, [(3, 12), (6, 70)])
  expect tab.count(css(".knot")) == 61
}

test "until a lead has two rows, a stroke can start anywhere" {
  tab = open_tab("/?plait={each("", "3")}-flowing-0-home-method")
  expect rows(tab) == ["123456"] and tab.count(css(".lead-end")) == 0
  draw(tab, [(3, 5)])
  expect knotted_path(tab, 3) == [3, 3, 3, 3, 3] and rows(tab).size == 13
}
