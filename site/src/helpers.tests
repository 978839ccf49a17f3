// Ways for the page tests to read the page. They work out the sheet's layout for themselves.
import test_tabs { BrowserTab, css }

pub fn rows(tab: BrowserTab) -> List<Text> {
  tab.texts(css(".figures")).map(text => text.replace(" ", ""))
}

// Where the figures say that a bell is in each row, counting places from 1.
pub fn written_path(tab: BrowserTab, bell: Int) -> List<Int> {
  rows(tab).map(row => (row.find_bytes("{bell}") else panic("a row has lost a bell")) + 1)
}

// Where a bell's strand passes through each row. Each piece of the curve ends on a row.
pub fn drawn_path(tab: BrowserTab, bell: Int) -> List<Int> {
  curve = tab.attribute(css(".bell-{bell} .whole"), "d") else panic("the strand has no curve")
  var places = List<Int>()
  for piece in curve.split('C') {
    numbers = piece.words().list().filter_map(word => word.to_int())
    expect numbers[numbers.size - 1] == 84 + 27 * places.size
    places.push((numbers[numbers.size - 2] + 24) / 48)
  }

  places
}
