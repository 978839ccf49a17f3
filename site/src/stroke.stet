// A stroke is one movement of the pen, from when it's put down. It turns into a place for each row
// that it passes. Those places needn't be legal, since snapping comes afterward.
import ./line { snap }
import ./row { Place, bell_count }

// Rounds and then sixty changes, which is the length of a plain course of Plain Bob.
pub const max_drawn_rows = 61

// The place that was drawn in each row. It's empty before anything has been drawn.
pub type Drawing = List<Place> where it.size <= max_drawn_rows

// A point on the sheet. Whole numbers are the middles of places and of rows.
pub data Point { across: F64, down: F64 }

pub fn Point.place(self) -> Place { @across.round().to_int_clamped(0, bell_count - 1) }

pub fn Point.row(self) -> Int { @down.round().to_int_clamped(0, max_drawn_rows - 1) }

pub type Stroke { pub readonly points: List<Point> }
  claim @points.size >= 1

pub fn Stroke.new(start: Point) -> Stroke { Stroke { points: [start] } }

pub fn Stroke.move_to(edit self, point: Point) { @points.push(point) }

pub fn Stroke.start(self) -> Point { @points[0] }

pub fn Stroke.tip(self) -> Point { @points[@points.size - 1] }

// What the drawing becomes, with this stroke over it.
// - A stroke from the bells at the top begins a new line, once it has left the first row.
// - That one, or one from the line's last row, holds the line's end. So it rubs out rows by going
//   up.
// - Any other stroke changes only the rows that it passes.
pub fn Stroke.drawn_over(self, before: Drawing) -> Drawing {
  first_row = @start().row()
  if first_row == 0 and @tip().row() == 0 and before.size > 1 { return before }

  var places: List<Place> = if first_row == 0 { [] } else { before }
  for (row, place) in @marks() { put(edit places, row, place) }
  if first_row == 0 or first_row == before.size - 1 { places.truncate(@tip().row() + 1) }
  places
}

// Each row that the pen has passed and the place where it did so, in the order that it passed them.
fn Stroke.marks(self) -> List<(Int, Place)> {
  (start, tip) = (@start(), @tip())

  // A pen that stays in one row is sliding that row's knot sideways.
  if @points.all(point => point.row() == start.row()) { return [(start.row(), tip.place())] }

  var marks: List<(Int, Place)> = [(start.row(), start.place())]
  for i in 1..@points.size { marks.append(crossings(@points[i - 1], @points[i])) }

  // The pen is often lifted just short of the row that it was heading for.
  if not marks.any(((row, _)) => row == tip.row()) { marks.push((tip.row(), tip.place())) }

  // A line belongs to the bell that it was pulled from, however the pen slants as it leaves.
  if start.row() == 0 { marks.push((0, start.place())) }
  marks
}

// Where a straight move crosses the middle of each row. A fast pen crosses several in one move.
fn crossings(from: Point, to: Point) -> List<(Int, Place)> {
  var found = List<(Int, Place)>()
  if from.down == to.down { return found }
  for row in min(from.row(), to.row())..=max(from.row(), to.row()) {
    share = (F64(row) - from.down) / (to.down - from.down)
    if not (0.0 <= share <= 1.0) { continue }
    across = from.across + share * (to.across - from.across)
    found.push((row, Point { across, down: F64(row) }.place()))
  }

  found
}

// Sets a row's place. If that's past the line's end, a straight line fills the gap. That starts
// from where the end is seen to be, which may not be where it was drawn.
fn put(edit places: List<Place>, row: Int, place: Place) {
  if row < places.size {
    places[row] = place
    return
  }

  end_place = if places.is_empty() { place } else { snap(places).places[places.size - 1] }
  end = Point { across: F64(end_place), down: F64(places.size - 1) }
  for (gap_row, gap_place) in crossings(end, Point { across: F64(place), down: F64(row) }) {
    if gap_row == places.size { places.push(gap_place) }
  }
}
