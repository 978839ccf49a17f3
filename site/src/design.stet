// A design is everything that someone chooses. The plait follows from it, and is always the same.
import ./line { snap }
import ./plait { Plait }
import ./row { Bell, Place }
import ./search { Options }
import ./stroke { Drawing }

pub data Design { drawing: Drawing = [], options: Options = Options {} }

// The bell whose line is drawn.
pub fn Design.bell(self) -> Bell? { @drawing.first().map(place => place + 1) }

// The drawing after it's snapped.
pub fn Design.line(self) -> List<Place> {
  if @drawing.is_empty() { [] } else { snap(@drawing).places }
}

// The rows in which snapping had to move the line.
pub fn Design.slips(self) -> List<Int> {
  var rows = List<Int>()
  for row, place in @line() {
    if place != @drawing[row] { rows.push(row) }
  }

  rows
}

// An empty sheet shows rounds alone.
pub fn Design.plait(self) -> Plait {
  claim if not @drawing.is_empty() {
    every i, place in snap(@drawing).places { result.rows[i].bells[place] == @drawing[0] + 1 }
  }

  search.weave(if @drawing.is_empty() { snap([0]) } else { snap(@drawing) }, @options)
}

// What a visitor sees first.
pub const welcome = Design {
  drawing: [1, 2, 3, 4, 5, 5, 4, 3, 4, 3, 2, 1, 0, 0, 1, 2, 1, 2, 3, 3, 2, 1, 1],
}

expect Design {}.plait().rows.size == 1 and Design {}.bell() is none
expect welcome.bell() == 2 and welcome.line() == welcome.drawing
expect welcome.plait().comes_round() and welcome.plait().repeat_count() == 0
expect welcome.plait().rows.size == welcome.drawing.size
