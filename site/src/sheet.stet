// Where things are on the sheet, in the units of its SVG. style.css lines the figures up with
// these.
import ./row { Place, bell_count }
import ./stroke { Point }

const lane_width = 48
const row_height = 27

// The bells hang above the first row.
const first_row_y = 84

pub const width = bell_count * lane_width

pub fn x_of(place: Place) -> Int { place * lane_width + lane_width / 2 }

pub fn y_of(row: Int) -> Int { first_row_y + row * row_height }

pub fn height(row_count: Int) -> Int { y_of(row_count) - row_height / 2 }

pub fn point_at(x: F64, y: F64) -> Point {
  Point { across: (x - F64(x_of(0))) / F64(lane_width), down: (y - F64(y_of(0))) / F64(row_height) }
}

// The points as the `points` attribute of a <polyline> takes them.
pub fn polyline(points: [Point]) -> Text {
  var text = ""
  for point in points {
    x = F64(x_of(0)) + point.across * F64(lane_width)
    y = F64(y_of(0)) + point.down * F64(row_height)
    text.add("{x.to_fixed(1)},{y.to_fixed(1)} ")
  }

  text
}

// A stroke of no length at each place of a row, which a round cap turns into a dot.
pub fn pegs(row: Int) -> Text {
  var dots = ""
  for place in 0..bell_count { dots.add("M {x_of(place)} {y_of(row)} h 0 ") }
  dots
}

// A smooth curve through a bell's place in each row, from row `first` to row `last`.
pub fn strand(path: [Place], first: Int, last: Int) -> Text {
  var curve = "M {x_of(path[first])} {y_of(first)}"
  for row in first..last {
    (from_x, to_x) = (x_of(path[row]), x_of(path[row + 1]))
    (leave_x, leave_y) = tangent(path, row)
    (arrive_x, arrive_y) = tangent(path, row + 1)
    curve.add(" C {from_x + leave_x} {y_of(row) + leave_y}")
    curve.add(" {to_x - arrive_x} {y_of(row + 1) - arrive_y} {to_x} {y_of(row + 1)}")
  }

  curve
}

// A bell that's running across the row keeps its slant, and any other points straight down.
fn tangent(path: [Place], row: Int) -> (Int, Int) {
  is_running = 0 < row < path.size - 1 and (path[row + 1] - path[row - 1]).abs() == 2
  if not is_running { return (0, row_height / 2) }
  ((path[row + 1] - path[row]) * lane_width / 3, row_height / 3)
}

// Which way is on top alternates from one gap between lanes to the next, so that a strand goes over
// and under in turn, as in a real plait.
fn passes_over(from: Place, to: Place) -> Bool {
  from != to and (to > from) == (min(from, to) % 2 == 0)
}

// The pieces of a strand that lie on top of another, between those same rows.
pub fn overpasses(path: [Place], first: Int, last: Int) -> Text {
  var pieces = List<Text>()
  for row in first..last {
    if passes_over(path[row], path[row + 1]) { pieces.push(strand(path, row, row + 1)) }
  }

  pieces.join(" ")
}

expect strand([0, 1, 2], 0, 2) == "M 24 84 C 24 97 56 102 72 111 C 88 120 120 125 120 138"
expect overpasses([0, 1, 2], 0, 2) == "M 24 84 C 24 97 56 102 72 111"

test "of two strands that cross, exactly one is on top" {
  for left in 0..5 {
    expect passes_over(left, left + 1) != passes_over(left + 1, left)
  }
}
