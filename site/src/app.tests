import test_tabs { css, open_tab, role }
import ./helpers { method_switch, rows, written_path }
import ./samples { figures, hunt_as_method, longest_line }

with test_tabs

test "the first screen shows a plait that starts and ends in rounds" {
  tab = open_tab("/")
  expect rows(tab).size == 23 and rows(tab).first() == "123456" and rows(tab).last() == "123456"
  expect written_path(tab, 2)
    == [2, 3, 4, 5, 6, 6, 5, 4, 5, 4, 3, 2, 1, 1, 2, 3, 2, 3, 4, 4, 3, 2, 2]
  expect tab.texts(css(".finish .note")) == ["home"]
}

test "the method's switch and the verdict, or its button, are above the longest course or beside it" {
  set_time_limit(2m)
  tab = open_tab("/?plait={longest_line}-calm-0-home-method")
  for width in [390, 800, 1280] {
    tab.resize(width, 844)
    expect tab.is_visible("Verdict") == (width == 390)
    for target in [
      if width == 390 { "Verdict" } else { css(".verdict") },
      role(:switch, method_switch),
    ] {
      box = tab.bounding_box(target)
      expect box.y > 0.0 and box.y + box.height < 780.0
    }

    expect not tab.overflows_horizontally(css("html"))

    // The last row is still level with the ends of the strands.
    (sheet, row) = (tab.bounding_box(css(".lanes")), tab.bounding_box(css(".finish")))
    expect (sheet.y + sheet.height - (row.y + row.height)).abs() < 1.5
  }
}

test "each row of figures is level with its knot, on any screen" {
  tab = open_tab("/")
  for width in [360, 760, 800, 1190, 1440] {
    tab.resize(width, 900)
    knots = tab.bounding_boxes(css(".knot"))
    for i, figures in tab.bounding_boxes(css(".figures")) {
      gap = figures.y + figures.height / 2.0 - (knots[i].y + knots[i].height / 2.0)
      expect gap.abs() < 1.5
    }

    expect not tab.overflows_horizontally(css("html"))
  }
}

test "the help opens and closes, and keys that are pressed in it leave the line alone" {
  tab = open_tab("/")
  before = rows(tab)
  tab.click("How it works")
  expect tab.is_visible("Rub out the last row") and tab.is_visible("Leads and methods")
  expect tab.has_text(css(".help"), "Turn on “Tenor behind”")
  expect tab.has_text(css(".help"), "within half a place’s width of the line")
  tab.press("3")
  tab.click("Close")
  expect not tab.is_visible("Rub out the last row") and rows(tab) == before
}

test "clicking and typing at random never breaks the page" {
  set_time_limit(2m)
  tab = open_tab("/")
  tab.set_reduced_motion(true)
  tab.run_random_steps(60)
}

test "a tall window doesn't widen the sheet until the settings are cut off" {
  tab = open_tab("/")
  tab.resize(1190, 1200)
  expect not tab.overflows_horizontally(css("html"))
}

test "a short, wide window doesn't hide the last setting until the course has gone by" {
  tab = open_tab(hunt_as_method)
  tab.resize(1366, 625)
  tab.scroll_by(css(".settings"), 0.0, 200.0)
  box = tab.bounding_box(role(:switch, "Ring each new line"))
  expect box.y > 0.0 and box.y + box.height <= 625.0
}
