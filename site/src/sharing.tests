import test_tabs { css, open_tab, wait }
import ./helpers { draw, knotted_path, open_copied_link, rows }

with test_tabs

test "a copied link opens the same plait in another browser" {
  tab = open_tab("/")
  draw(tab, [(1, 1), (6, 3), (2, 9)])
  tab.click("Dodging")
  tab.click("Weave again")
  friend = open_copied_link(tab)
  expect tab.is_visible("The link to this plait is copied.")
  expect tab.copied()?.starts_with("http") == true
  expect rows(friend) == rows(tab) and friend.count(css(".slip")) == tab.count(css(".slip"))
  expect friend.is_disabled("Undo")
}

test "a reload keeps the line, and updating the address doesn't take the keyboard's focus" {
  tab = open_tab("/")
  tab.press("4")
  wait(1s)
  tab.press("left")
  wait(1s)
  tab.reload()
  expect knotted_path(tab, 4) == [4, 3]
}

test "a reload keeps a line that was drawn without a pause" {
  tab = open_tab("/")
  tab.press("4")
  for _ in 0..20 {
    wait(250ms)
    tab.press("down")
  }

  tab.reload()
  expect knotted_path(tab, 4)[..19] == List.filled(19, 4)
}

// Each tick is 100 ms, and says whether a key is pressed at its start.
type Ticks = List<Bool> where it.size <= 30

table Arrival | address: Str {
  unlinked    | "/"
  linked      | "/?plait=12-flowing-0-home"
  damaged     | "/?plait=12x"
}

// Browsers limit how often a page may change its address, so it can't simply follow every key.
test "the address changes only for an edit, within 400 ms of it, and at most every 300 ms" (
  arrival: Arrival,
  ticks: Ticks,
) {
  set_time_limit(2m)
  tab = open_tab(arrival.address)

  // The address that each edit calls for, and how many edits had been made by each tick.
  var addresses: List<Text> = [arrival.address], edit_counts = List<Int>()
  var shown: Text = arrival.address, last_change = -3
  for tick, is_pressed in ticks + List.filled(4, false) {
    if is_pressed {
      tab.press(if addresses.size == 1 { "4" } else { "down" })
      addresses.push("/?plait={"4".repeat(addresses.size)}-flowing-0-home")
    }

    edit_counts.push(addresses.size - 1)
    wait(100ms)
    overdue = if tick < 3 { 0 } else { edit_counts[tick - 3] }
    address = tab.address()
    expect addresses[overdue..].has(address)
    if address != shown {
      expect tick - last_change >= 3
      (shown, last_change) = (address, tick)
    }
  }
}

test "updating the address doesn't scroll the window" {
  tab = open_tab("/?plait={"1".repeat(61)}-calm-0-open")
  tab.press_in(css(".lanes"), "up")
  top = tab.bounding_box(css(".loom")).y
  wait(1s)
  expect top < -500.0 and tab.bounding_box(css(".loom")).y == top
}

test "a link can't get an illegal line past the rules" {
  tab = open_tab("/?plait=1616-flowing-0-open")
  expect knotted_path(tab, 1) == [1, 2, 1, 2] and rows(tab).size == 4
}

test "a damaged link is reported, and the page still works" {
  tab = open_tab("/?plait=12x")
  expect tab.is_visible("That link is damaged, so here’s another plait.") and rows(tab).size == 23
}

test "a damaged link stays in the address, where it can be mended" {
  tab = open_tab("/?plait=1234-calm-0-home.")
  wait(2s)
  expect tab.address() == "/?plait=1234-calm-0-home."
}

test "a link whose lead doesn't fit its line, such as Plain Bob's cut short, is reported" {
  tab = open_tab("/?plait=2112345665434-calm-0-home-method-x.16.x.16")
  expect tab.is_visible("That link is damaged, so here’s another plait.") and rows(tab).size == 23
}
