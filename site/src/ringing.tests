import test_tabs { BrowserTab, css, open_tab, wait }
import ./helpers { begin_stroke, draw, lanes, method_switch, rows, tenor_switch }
import ./listener { Listener, heard, strikes }
import ./samples { longest_line }

with test_tabs, Speaker = Listener {}

test "what's rung is the rows that are shown, once, and then it stops" {
  tab = open_tab("/")
  wait(2s)
  expect heard() == ""
  tab.click("Ring it")
  wait(45s)
  expect heard() == rows(tab).join("") and tab.is_visible("Ring it")
}

test "Plain Bob is rung in 366 blows" {
  set_time_limit(2m)
  tab = open_tab("/")
  for control in ["Ring each new line", "Plain Bob", "Ring it"] { tab.click(control) }
  wait(100s)
  expect heard().size == 366 and heard() == rows(tab).join("")
}

test "with the tenor behind, every sixth blow is bell 6" {
  tab = open_tab("/?plait=12345543211-flowing-0-home-tenor")
  tab.click("Ring it")
  wait(20s)
  expect heard().size == 66 and heard().bytes.chunks(6).all(row => row[5] == '6')
}

test "turning the tenor's switch off stops the bells, even if no row changes" {
  tab = open_tab("/?plait={each("12345543211", "666")}-dodging-0-home-tenor")
  tab.click("Ring it")
  wait(600ms)
  tab.click(tenor_switch)
  wait(3s)
  expect tab.is_visible("Ring it") and heard() == "123"
}

test "all 361 rows of the longest course are rung" {
  set_time_limit(5m)
  tab = open_tab("/?plait={longest_line}-flowing-0-home-method")
  tab.click("Ring it")
  wait(10m)
  expect heard().size == 361 * 6 and heard() == rows(tab).join("") and tab.is_visible("Ring it")
}

test "a minute has as many rows as the pace says" {
  tab = open_tab("/")
  tab.click("Ring each new line")
  tab.click("Plain Bob")
  pace = each(20, 56)
  tab.type("Pace", "{pace}")
  expect tab.is_visible("{pace} rows a minute")
  tab.click("Ring it")
  wait(59.9s)
  expect heard().size == pace * 6
}

// At forty rows a minute, a pair of rows takes three seconds, which is thirteen beats of 230 ms.
test "there's a rest after every second row, and the pace can change on the way" {
  tab = open_tab("/")
  tab.click("Ring it")
  wait(3100ms)
  expect strikes()[10..].map(strike => strike.gap?.ms()) == [230, 230, 461]

  tab.type("Pace", "20")
  wait(1s)
  expect strikes()[13..].map(strike => strike.gap?.ms()) == [230, 461]
}

test "the light, the row and the figure are those of the bell that has just sounded" {
  tab = open_tab("/")
  tab.click("Ring it")
  wait(1700ms)
  expect heard() == "12345613"
  expect tab.texts(css("[aria-current] .row-number")) == ["2"]
    and tab.texts(css(".struck")) == ["3"]
  expect tab.attribute(css(".bead.bell-3"), "transform") == "translate(72 111)"
  expect tab.texts(css(".swing-right")) == ["1", "3"]
}

test "Stop stops it, and it starts again from the top with no second band of ringers" {
  tab = open_tab("/")
  tab.click("Ring it")
  wait(600ms)
  tab.click("Stop")
  expect tab.count(css(".bead")) == 0
  tab.click("Ring it")
  wait(1100ms)
  expect heard() == "123" + "12345"
}

test "holding Space down rings the plait once" {
  tab = open_tab("/")
  tab.focus(lanes)
  tab.key_down("space")
  for _ in 0..11 {
    wait(50ms)
    tab.key_repeat("space")
  }

  tab.key_up("space")
  expect heard() == "123" and tab.is_visible("Stop")
}

test "a change to the plait stops the ringing" {
  tab = open_tab("/")
  tab.click("Ring it")
  wait(600ms)
  tab.click(each("Clear", "Calm", "Weave again"))
  expect tab.is_visible("Ring it") and tab.count(css(".bead")) == 0
  wait(3s)
  expect heard() == "123"
}

test "a change that's undone before the next blow has still stopped the ringing" {
  tab = open_tab("/")
  tab.click("Ring it")
  wait(600ms)
  tab.click(
    each("Clear", "Calm", "Weave again", "Add rows to get home", method_switch, tenor_switch)
  )
  tab.click("Undo")
  expect tab.is_visible("Ring it") and tab.count(css(".bead")) == 0
  wait(3s)
  expect heard() == "123"
}

test "a stroke that's dropped before the next blow has still stopped the ringing" {
  tab = open_tab("/")
  tab.click("Ring it")
  wait(600ms)
  begin_stroke(tab, [(1, 1), (2, 2)])
  tab.press("ctrl+z")
  tab.pointer_up()
  wait(3s)
  expect tab.is_visible("Ring it") and heard() == "123"
}

test "Space in the middle of a stroke doesn't ring the plait that the stroke has hidden" {
  tab = open_tab("/")
  begin_stroke(tab, [(1, 1), (2, 2)])
  tab.press_in(lanes, "space")
  tab.press("ctrl+z")
  wait(3s)
  expect tab.is_visible("Ring it") and heard() == ""
}

test "a new line that's undone and redone during its pause isn't rung" {
  tab = open_tab("/")
  tab.click("Plain Hunt")
  tab.click("Undo")
  tab.click("Redo")
  wait(3s)
  expect tab.is_visible("Ring it") and heard() == ""
}

// Most of these take no time, so several often fall between two blows.
type Move = press_ring | change_texture | step | undo | redo | change_voice | let_it_ring
type Moves = List<Move> where it.size <= 10

// The rows, how many of them were drawn, and the texture.
fn design_shown(tab: BrowserTab) -> (List<Text>, Int, Text) {
  (rows(tab), tab.count(css(".knot")), tab.texts(css("[aria-pressed=true]"))[0])
}

test "whatever is pressed, the bells ring just the plait that's shown, and only Ring it starts them" (
  moves: Moves,
) {
  set_time_limit(2m)

  // A short plait is quick to read, and this one still outlasts all the waits.
  tab = open_tab("/?plait=1234-flowing-0-home")

  // The blows that are still to come, which is none while the bells should be silent.
  var owed: Text? = none, heard_count = 0, shown = design_shown(tab)
  for i, move in [Move.press_ring] + moves + [:let_it_ring] {
    match move {
      :press_ring => {
        tab.click(css(".ring"))
        owed = if owed is none { shown.0.join("") } else { none }
      }
      :change_texture => tab.click(if i % 2 == 0 { "Calm" } else { "Flowing" })
      :step => tab.press_in(lanes, "down")
      :undo => tab.press_in(lanes, "ctrl+z")
      :redo => tab.press_in(lanes, "ctrl+shift+z")
      :change_voice => tab.click(if i % 2 == 0 { "Handbells" } else { "Tower bells" })
      :let_it_ring => wait(500ms)
    }

    earlier = replace(edit shown, design_shown(tab))
    if shown != earlier { owed = none }
    fresh = heard()[heard_count..]
    heard_count += fresh.size
    expect tab.texts(css(".ring")) == [if owed is none { "Ring it" } else { "Stop" }]
    if owed is some(blows) {
      expect blows.starts_with(fresh) and (move != :let_it_ring or not fresh.is_empty())
      owed = blows[fresh.size..]
    } else {
      expect fresh == ""
    }
  }
}

test "a new line silences the old one, and is rung when the pen is lifted" {
  tab = open_tab("/")
  tab.click("Ring it")
  wait(600ms)
  begin_stroke(tab, [(1, 1), (2, 2)])
  wait(2s)
  expect heard() == "123"
  tab.pointer_up()
  wait(7s)
  expect rows(tab).size == 3 and heard() == "123" + rows(tab).join("")
}

test "a new line waits to be asked, if that's been chosen" {
  tab = open_tab("/")
  tab.click("Ring each new line")
  draw(tab, [(1, 1), (2, 2)])
  wait(2s)
  expect heard() == ""
}

test "a tap on a bell sounds just that bell" {
  tab = open_tab("/")
  draw(tab, [(5, 0)])
  wait(2s)
  expect heard() == "5"
}

test "H sounds the drawn bell by itself" {
  tab = open_tab("/")
  tab.press("h")
  wait(2s)
  expect heard() == "2"
}

test "the keys can sound any bell just as a tap does, once however long they're held" {
  tab = open_tab("/")
  bell = each(1..=6)
  if bell % 2 == 0 { tab.click("Handbells") }
  draw(tab, [(bell, 0)])
  tab.press("{bell}")
  tab.key_down("h")
  tab.key_repeat("h")
  expect strikes() is [tapped, pressed] and tapped == pressed
}

test "a tap on a bell adds no blow to a plait that's being rung, and doesn't stop it" {
  tab = open_tab("/")
  tab.click("Ring it")
  wait(600ms)
  draw(tab, [(1, 0)])
  wait(500ms)
  expect heard() == "12345" and tab.is_visible("Stop")
}

test "the drawn bell is the louder one, until that's turned off, and the bells can be changed" {
  tab = open_tab("/")
  tab.click("Ring it")
  wait(600ms)
  tab.click("Make my bell louder")
  tab.click("Handbells")
  wait(500ms)
  expect strikes().map(strike => strike.loudness) == [0.45, 1.0, 0.45, 0.7, 0.7]
  expect strikes().map(strike => strike.voice.name) == ["tower", "tower", "tower", "hand", "hand"]
}

test "a browser with no sound says so" with Speaker = Listener { has_sound: false } {
  tab = open_tab("/")
  tab.click("Ring it")
  expect tab.is_visible("This browser can’t make sound, so the bells are silent.")
}

test "the window follows the bells down a long plait, until someone scrolls it" {
  set_time_limit(2m)
  tab = open_tab("/")
  tab.resize(1280, 700)
  tab.set_frame_rate(2)
  tab.set_reduced_motion(true)
  tab.click("Plain Bob")
  wait(60s)
  expect 0.0 < tab.bounding_box(css("[aria-current]")).y < 670.0
  tab.scroll_by(css("h1"), 0.0, -3000.0)
  wait(5s)
  expect tab.bounding_box(css("[aria-current]")).y > 700.0
}

test "the window stops following the bells when Tab moves to a setting" {
  set_time_limit(2m)
  tab = open_tab("/")
  tab.resize(1000, 500)
  tab.set_frame_rate(2)
  tab.set_reduced_motion(true)
  tab.press_in("Plain Bob", "enter")
  wait(60s)
  expect tab.bounding_box("Stubborn").y + tab.bounding_box("Stubborn").height < 0.0
  tab.press("tab")
  wait(4s)
  expect tab.is_focused("Stubborn") and 0.0 < tab.bounding_box("Stubborn").y < 500.0
}

type Start = by_click | by_enter | by_space
type Input = wheel | click | page_up | tab_key

test "however the ringing starts, the window follows it, until any kind of input takes over" {
  set_time_limit(2m)
  (start, input) = each(
    (Start.by_click, Input.page_up),
    (Start.by_enter, Input.wheel),
    (Start.by_space, Input.tab_key),
    (Start.by_space, Input.click),
  )
  tab = open_tab("/?plait={"123456654321".repeat(3)}1-flowing-0-home")
  tab.resize(1000, 400)
  tab.set_frame_rate(2)
  tab.set_reduced_motion(true)
  tab.type("Pace", "70")
  match start {
    :by_click => tab.click("Ring it")
    :by_enter => tab.press_in("Ring it", "enter")
    :by_space => tab.press_in(lanes, "space")
  }

  wait(15s)
  expect 0.0 < tab.bounding_box(css("[aria-current]")).y < 400.0

  match input {
    :wheel => tab.scroll_by(css("h1"), 0.0, -3000.0)
    :click => tab.click(css("h1"))
    :page_up => tab.press("pageup")
    :tab_key => tab.press("tab")
  }

  wait(7s)
  expect tab.bounding_box(css("[aria-current]")).y > 400.0
}
