// A design is everything that someone chooses. The plait follows from it, and is always the same.
import ./line { snap, snapping_keeps_a_step }
import ./plait { Plait }
import ./row { Bell, Place, bell_count }
import ./search { Options }
import ./stroke { Drawing, max_drawn_rows }

pub data Design { drawing: Drawing = [], options: Options = Options {} }

// The bell whose line is drawn.
pub fn Design.bell(self) -> Bell? {
  claim if @drawing.is_empty() { result is none } else { result == snap(@drawing).bell() }

  @drawing.first().map(place => place + 1)
}

// The drawing after it's snapped.
pub fn Design.line(self) -> List<Place> {
  claim if @drawing.is_empty() { result.is_empty() } else { result == snap(@drawing).places }

  if @drawing.is_empty() { [] } else { snap(@drawing).places }
}

// The rows in which snapping had to move the line.
pub fn Design.slips(self) -> List<Int> {
  claim every row, place in @drawing { result.has(row) == (snap(@drawing).places[row] != place) }
  claim every i, row in result { 0 <= row < @drawing.size and (i == 0 or result[i - 1] < row) }

  var rows = List<Int>()
  for row, place in @line() {
    if place != @drawing[row] { rows.push(row) }
  }

  rows
}

// An empty sheet shows rounds alone.
pub fn Design.plait(self) -> Plait {
  claim if not @drawing.is_empty() {
    every i, place in snap(@drawing).places { result.rows[i].bells[place] == @drawing[0] + 1 }
  }

  // The added rows.
  spec added = result.rows.size - max(@drawing.size, 1)
  claim 0 <= added <= 8
  claim if not @options.brings_home { added == 0 }
  claim if added > 0 {
    result.rows[result.rows.size - 1].bells == [1, 2, 3, 4, 5, 6]
  }

  search.weave(if @drawing.is_empty() { snap([0]) } else { snap(@drawing) }, @options)
}

// The drawing with one more row, in which the bell has moved this far right, or as far as it can.
// On an empty sheet, that's the first row of bell 1's line.
pub fn Design.stepped(self, sideways: Int) -> Drawing {
  claim result.size == min(@drawing.size + 1, 61) and result[..@drawing.size] == @drawing

  // An arrow key steps the way that it points, from where the line is seen to end.
  claim if 0 < @drawing.size < 61 and -1 <= sideways <= 1 {
    from = snap(@drawing).places[@drawing.size - 1]
    result[@drawing.size] == if 0 <= from + sideways <= 5 { from + sideways } else { from }
  }

  if @drawing.size == max_drawn_rows { return @drawing }
  end = @line().last() else return [0]
  @drawing + [(end + sideways).clamp(0, bell_count - 1)]
}

// The row that an arrow key adds is never snapped, and the line above it stays where it was.
pub proof fn an_arrow_is_never_snapped(design: Design, sideways: Int) {
  require design.drawing.size < 61 and -1 <= sideways <= 1

  spec after = design.stepped(sideways)
  claim snap(after).places[design.drawing.size] == after[design.drawing.size]
  claim every row, place in design.line() { snap(after).places[row] == place }

  if not design.drawing.is_empty() {
    snapping_keeps_a_step(design.drawing, after, design.drawing.size)
  }
}

pub fn Design.shortened(self) -> Drawing {
  claim result.size == max(@drawing.size - 1, 0) and @drawing[..result.size] == result

  @drawing[..max(@drawing.size - 1, 0)]
}

const variations_to_try = 6

// The same line with another weave around it that's no worse, if a few tries can find one.
pub fn Design.rewoven(self) -> Design? {
  claim if result is some(other) {
    (before, after) = (@plait(), other.plait())
    other.drawing == @drawing
      and other.options == Options { ..@options, variation: other.options.variation }
      and after != before
      and after.repeat_count() <= before.repeat_count()
      and if before.comes_round() { after.comes_round() and after.rows.size <= before.rows.size }
  }

  plait = @plait()
  var other = self
  for _ in 0..variations_to_try {
    other.options.variation = other.options.variation +% 1
    rival = other.plait()
    is_as_good = rival.repeat_count() <= plait.repeat_count()
      and (not plait.comes_round() or (rival.comes_round() and rival.rows.size <= plait.rows.size))
    if rival != plait and is_as_good { return other }
  }

  none
}

// What a visitor sees first.
pub const welcome = Design {
  drawing: [1, 2, 3, 4, 5, 5, 4, 3, 4, 3, 2, 1, 0, 0, 1, 2, 1, 2, 3, 3, 2, 1, 1],
}

expect Design {}.plait().rows.size == 1 and Design {}.bell() is none
expect welcome.bell() == 2 and welcome.line() == welcome.drawing
expect welcome.plait().comes_round() and welcome.plait().repeat_count() == 0
expect welcome.plait().rows.size == welcome.drawing.size
expect Design { drawing: [0] }.rewoven() is none

test "an arrow key's row needs no snapping, and moves none of the line above it" (
  drawing: Drawing,
) {
  before = Design { drawing }
  after = Design { drawing: before.stepped(each(-1, 0, 1)) }
  expect after.line()[..drawing.size] == before.line() and after.slips() == before.slips()
}

test "weaving again passes over a variation that would add a repeat" {
  design = Design { drawing: List.filled(25, 1), options: Options { variation: 1 } }
  expect Design { ..design, options: Options { variation: 2 } }.plait().repeat_count() == 1
  expect design.rewoven()?.plait().repeat_count() == 0
}

test "weaving again passes over a variation that would add a row" {
  design = Design { drawing: [1, 2, 3, 2, 3, 2, 3, 4], options: Options { variation: 5 } }
  expect design.plait().rows.size == 11
  expect Design { ..design, options: Options { variation: 6 } }.plait().rows.size == 12
  expect design.rewoven()?.plait().rows.size == 11
}
