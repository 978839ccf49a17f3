// Ways for the page tests to open, work and read the page. They work out the sheet's layout for
// themselves.
import test_tabs { BrowserTab, css, open_blank_tab, open_tab }

// The phone has a mouse too. Its motion is reduced, so that nothing is measured on its way.
pub fn open_on_phone(address: Str, size: (Int, Int) = (390, 844)) -> BrowserTab {
  tab = open_blank_tab()
  tab.add_touch_screen()
  tab.resize(size.0, size.1)
  tab.set_reduced_motion(true)
  tab.visit(address)
  tab
}

pub fn rows(tab: BrowserTab) -> List<Text> {
  tab.texts(css(".figures")).map(text => text.replace(" ", ""))
}

// Where the figures say that a bell is in each row, counting places from 1.
pub fn written_path(tab: BrowserTab, bell: Int) -> List<Int> {
  rows(tab).map(row => (row.find_bytes("{bell}") else panic("a row has lost a bell")) + 1)
}

// A path as a link gives it, such as "12321".
pub fn as_digits(path: [Int]) -> Text { path.map(place => "{place}").join("") }

// Where a bell's strand passes through each row. Each piece of the curve ends on a row.
pub fn drawn_path(tab: BrowserTab, bell: Int) -> List<Int> {
  curve = tab.attribute(css(".bell-{bell} .whole"), "d") else panic("the strand has no curve")
  var places = List<Int>()
  for piece in curve.split('C') {
    numbers = piece.words().list().filter_map(word => word.to_int())
    expect numbers[numbers.size - 1] == 84 + 27 * places.size
    places.push((numbers[numbers.size - 2] + 24) / 48)
  }

  places
}

pub const lanes = css(".lanes")

// A place and a row are both counted from 1, as on the page.
pub fn x_of(place: Int) -> F64 { F64(48 * place - 24) }

pub fn y_of(row: Int) -> F64 { F64(57 + 27 * row) }

// Presses at the first (place, row), and moves through the others without letting go.
pub fn begin_stroke(tab: BrowserTab, corners: [(Int, Int)]) {
  for i, (place, row) in corners {
    tab.point_at(lanes, x_of(place), y_of(row))
    if i == 0 { tab.pointer_down() }
  }
}

pub fn draw(tab: BrowserTab, corners: [(Int, Int)]) {
  begin_stroke(tab, corners)
  tab.pointer_up()
}

// The part of a bell's path that was drawn, which leaves out any rows that the page added.
pub fn knotted_path(tab: BrowserTab, bell: Int) -> List<Int> {
  drawn_path(tab, bell)[..tab.count(css(".knot"))]
}

pub fn said(tab: BrowserTab) -> List<Text> { tab.texts(css(".verdict p")) }

pub const method_switch = "Repeat as a method"
pub const tenor_switch = "Tenor behind"

// Copies the page's link, and opens it in another browser.
pub fn open_copied_link(tab: BrowserTab) -> BrowserTab {
  tab.click("Copy link")
  (_, query) = (tab.copied() else panic("nothing was copied")).cut('?')
  open_tab("/?{query else panic("the link has no query")}", browser: "friend")
}

pub const loom = css(".loom")

// Where a place and a row are, in pixels from the loom's corner.
pub fn on_loom(tab: BrowserTab, place: Int, row: Int) -> (F64, F64) {
  unit = tab.bounding_box(loom).width / 470.0
  ((32.0 + x_of(place)) * unit, y_of(row) * unit)
}

pub fn all_end_in_six(tab: BrowserTab) -> Bool { rows(tab).all(row => row.ends_with("6")) }

pub const notice = css(".toasts [data-kind]")
