// A stroke is one movement of the pen, from when it's put down. It turns into a place for each row
// that it passes. Those places needn't be legal, since snapping comes afterward.
import ./line { has_steps, snap }
import ./row { Bell, Place, bell_count }

// Rounds and then sixty changes, which is the length of a plain course of Plain Bob.
pub const max_drawn_rows = 61

// The place that was drawn in each row. It's empty before anything has been drawn.
pub type Drawing = List<Place> where it.size <= max_drawn_rows

// A point on the sheet. Whole numbers are the middles of places and of rows.
pub data Point { across: F64, down: F64 }

// The nearest place. A point that's off the sheet counts as on its edge.
pub fn Point.place(self) -> Place {
  claim if -0.5 < @across < 5.5 { (F64(result) - @across).abs() <= 0.501 }

  @across.round().to_int_clamped(0, bell_count - 1)
}

// The nearest row. The bells count as the first, and everything below the last that can be drawn
// counts as one more.
pub fn Point.row(self) -> Int {
  claim 0 <= result <= 61
  claim every row in 0..=60 {
    if @is_below(row) { result > row }
  }

  claim if -0.5 < @down < 60.5 { (F64(result) - @down).abs() <= 0.501 }

  @down.round().to_int_clamped(0, max_drawn_rows)
}

spec fn Point.is_below(self, row: Int) -> Bool { @down > F64(row) + 0.501 }

pub type Stroke { pub readonly points: List<Point> }
  claim @points.size >= 1

pub fn Stroke.new(start: Point) -> Stroke { Stroke { points: [start] } }

pub fn Stroke.move_to(edit self, point: Point) { @points.push(point) }

pub fn Stroke.start(self) -> Point {
  claim identical(some(result), @points.first())

  @points[0]
}

pub fn Stroke.tip(self) -> Point {
  claim identical(some(result), @points.last())

  @points[@points.size - 1]
}

// A stroke that never gets below the first row is a tap on the bell where it ends.
pub fn Stroke.tapped_bell(self) -> Bell? {
  if @points.all(point => point.row() == 0) { @tip().place() + 1 } else { none }
}

// Whether the pen was ever in this row, or on both sides of it.
spec fn Stroke.passes(self, row: Int) -> Bool {
  (any point in @points { point.row() <= row }) and (any point in @points { point.row() >= row })
}

spec fn Stroke.stays_in_its_row(self) -> Bool {
  every point in @points { point.row() == @start().row() }
}

// What the drawing becomes, with this stroke over it.
// - A stroke from the bells at the top begins a new line, once it has left the first row.
// - That one, or one from the line's last row, holds the line's end. So it rubs out rows by going
//   up.
// - Any other stroke changes only the rows that it passes.
pub fn Stroke.drawn_over(self, before: Drawing) -> Drawing {
  spec is_from_a_bell = @start().row() == 0
  spec holds_end = is_from_a_bell or @start().row() == before.size - 1
  spec is_called_off = is_from_a_bell and @tip().row() == 0 and before.size > 1
  spec rows_to_tip = min(@tip().row() + 1, 61)

  // No stroke moves a row that it didn't pass, and only one that holds the end rubs any out.
  claim every row, place in before {
    if row < result.size and not @passes(row) { result[row] == place }
  }

  claim if not holds_end { result.size >= max(before.size, rows_to_tip) }
  claim if holds_end and not is_called_off { result.size == rows_to_tip }
  claim result.size <= before.size
    or @passes(result.size - 1)
    or (result.size == 61 and @passes(61))

  // The same goes by where the pen really was, however far down the sheet that is.
  claim every row, place in before {
    if every point in @points { point.is_below(row) } { row < result.size and result[row] == place }
  }

  claim if @start().is_below(max(before.size - 1, 0)) { result.size >= before.size }

  // A line belongs to the bell that it was pulled from, and a tap on a bell doesn't wipe one out.
  claim if is_called_off {
    result == before
  } else if @stays_in_its_row() {
    @tip().row() == 61 or result[@tip().row()] == @tip().place()
  } else if is_from_a_bell {
    result[0] == @start().place()
  }

  first_row = @start().row()
  if first_row == 0 and @tip().row() == 0 and has_steps(before) { return before }

  var places: List<Place> = if first_row == 0 { [] } else { before }
  marks = @marks()
  for i, (row, place) in marks {
    invariant every done in 0..i { marks[done].0 < places.size }

    put(edit places, row, place)
  }

  if first_row == 0 or first_row == before.size - 1 { places.truncate(@tip().row() + 1) }
  places.truncate(max_drawn_rows)
  places
}

// Each row that the pen has passed and the place where it did so, in the order that it passed them.
fn Stroke.marks(self) -> List<(Int, Place)> {
  claim every mark in result { 0 <= mark.0 <= max_drawn_rows and @passes(mark.0) }
  claim any mark in result { mark.0 == @tip().row() }

  // The last mark wins.
  claim if @stays_in_its_row() {
    result.last() == some((@tip().row(), @tip().place()))
  } else if @start().row() == 0 {
    result.last() == some((0, @start().place()))
  }

  (start, tip) = (@start(), @tip())

  // A pen that stays in one row is sliding that row's knot sideways.
  if @points.all(point => point.row() == start.row()) { return [(start.row(), tip.place())] }

  var marks: List<(Int, Place)> = [(start.row(), start.place())]
  for i in 1..@points.size { marks.append(crossings(@points[i - 1], @points[i])) }

  // The pen is often lifted just short of the row that it was heading for.
  if not marks.any(((row, _)) => row == tip.row()) { marks.push((tip.row(), tip.place())) }

  // A line belongs to the bell that it was pulled from, however the pen slants as it leaves.
  if start.row() == 0 { marks.push((0, start.place())) }
  marks
}

// Where a straight move crosses the middle of each row. A fast pen crosses several in one move.
fn crossings(from: Point, to: Point) -> List<(Int, Place)> {
  claim every mark in result {
    min(from.row(), to.row()) <= mark.0 <= max(from.row(), to.row())
  }

  var found = List<(Int, Place)>()
  if from.down == to.down { return found }
  for row in min(from.row(), to.row())..=max(from.row(), to.row()) {
    if 0.0 <= share_at(row, from, to) <= 1.0 { found.push((row, place_at(row, from, to))) }
  }

  found
}

// How much of a straight move has been made when it's at the middle of a row.
fn share_at(row: Int, from: Point, to: Point) -> F64 {
  (F64(row) - from.down) / (to.down - from.down)
}

fn place_at(row: Int, from: Point, to: Point) -> Place {
  across = from.across + share_at(row, from, to) * (to.across - from.across)
  Point { across, down: F64(row) }.place()
}

// Sets a row's place. If that's past the line's end, a straight line fills the gap. That starts
// from where the end is seen to be, which may not be where it was drawn.
fn put(edit places: List<Place>, row: Int, place: Place) {
  require row >= 0
  claim places.size == max(old places.size, row + 1) and places[row] == place
  claim every other, was in old places { other == row or places[other] == was }

  if row < places.size {
    places[row] = place
    return
  }

  end_place = if places.is_empty() { place } else { snap(places).places[places.size - 1] }
  end = Point { across: F64(end_place), down: F64(places.size - 1) }
  target = Point { across: F64(place), down: F64(row) }
  for gap_row in places.size..row { places.push(place_at(gap_row, end, target)) }
  places.push(place)
}
