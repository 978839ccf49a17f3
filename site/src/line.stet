// A line is the path of one bell, and snapping turns any drawing into one.
import ./row { Bell, Place }

pub fn is_legal_step(from: Place, to: Place) -> Bool {
  claim result == (to == from or to == from - 1 or to == from + 1)

  (to - from).abs() <= 1
}

// The bell's place in each row, from the first.
pub type Line { pub readonly places: List<Place> }
  claim @places.size >= 1
  claim every i in 1..@places.size { is_legal_step(@places[i - 1], @places[i]) }

// The first row is always rounds, so where a line starts decides whose line it is.
pub fn Line.bell(self) -> Bell { @places[0] + 1 }

// The bell follows the drawing from the top. Where it can't reach what was drawn, it takes one step
// toward it.
pub fn snap(drawn: [Place]) -> Line {
  require drawn.size >= 1
  claim result.places.size == drawn.size and result.places[0] == drawn[0]
  claim every i in 1..drawn.size {
    above = result.places[i - 1]
    if is_legal_step(above, drawn[i]) {
      result.places[i] == drawn[i]
    } else {
      result.places[i] == if drawn[i] > above { above + 1 } else { above - 1 }
    }
  }

  // If the bell can get from a row that's kept to a later one, it keeps that one or one on the way.
  claim every from in 0..drawn.size {
    every to in from + 1..drawn.size {
      if result.places[from] == drawn[from] and (drawn[to] - drawn[from]).abs() <= to - from {
        any row in from + 1..=to { result.places[row] == drawn[row] }
      }
    }
  }

  var places: List<Place> = [drawn[0]]
  for i in 1..drawn.size {
    above = places[i - 1]
    places.push(drawn[i].clamp(above - 1, above + 1))
  }

  Line { places }
}

// Nobody loses a legal drawing, or any of the legal part before their first slip.
pub proof fn snapping_keeps_legal_rows(drawn: [Place], last: Int) {
  require 0 <= last < drawn.size
  require every i in 1..=last { is_legal_step(drawn[i - 1], drawn[i]) }
  claim every i in 0..=last { snap(drawn).places[i] == drawn[i] }

  if last > 0 { snapping_keeps_legal_rows(drawn, last - 1) }
}

// No row is moved needlessly. If any legal line could keep a row, along with those that snapping
// kept above it, then snapping keeps it too.
pub proof fn snapping_keeps_all_it_can(drawn: [Place], rival: Line, row: Int) {
  require rival.places.size == drawn.size and 0 <= row < drawn.size
  require rival.places[row] == drawn[row]
  require every above in 0..row {
    if snap(drawn).places[above] == drawn[above] { rival.places[above] == drawn[above] }
  }

  claim snap(drawn).places[row] == drawn[row]
}
