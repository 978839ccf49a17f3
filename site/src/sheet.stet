// Where things are on the sheet, in the units of its SVG. style.css lines the figures up with
// these.
import ./row { Place, bell_count }
import ./stroke { Point }

const lane_width = 48
const row_height = 27

// The bells hang above the first row.
const first_row_y = 84

// Trying a curve at this many points in each row finds its distance to well under a pixel.
const steps_in_a_row = 16

pub const width = bell_count * lane_width

pub fn x_of(place: Place) -> Int { place * lane_width + lane_width / 2 }

pub fn y_of(row: Int) -> Int { first_row_y + row * row_height }

pub fn height(row_count: Int) -> Int { y_of(row_count) - row_height / 2 }

pub fn point_at(x: F64, y: F64) -> Point {
  Point { across: (x - F64(x_of(0))) / F64(lane_width), down: (y - F64(y_of(0))) / F64(row_height) }
}

// The points as the `points` attribute of a <polyline> takes them.
pub fn polyline(points: [Point]) -> Text {
  var text = ""
  for point in points {
    x = F64(x_of(0)) + point.across * F64(lane_width)
    y = F64(y_of(0)) + point.down * F64(row_height)
    text.add("{x.to_fixed(1)},{y.to_fixed(1)} ")
  }

  text
}

// A stroke of no length at each place of a row, which a round cap turns into a dot.
pub fn pegs(row: Int) -> Text {
  var dots = ""
  for place in 0..bell_count { dots.add("M {x_of(place)} {y_of(row)} h 0 ") }
  dots
}

// A smooth curve through a bell's place in each row, from row `first` to row `last`.
pub fn strand(path: [Place], first: Int, last: Int) -> Text {
  var curve = "M {x_of(path[first])} {y_of(first)}"
  for row in first..last {
    curve.add(" C")
    for (x, y) in bezier(path, row)[1..] { curve.add(" {x} {y}") }
  }

  curve
}

// The four points that shape a strand's curve from this row to the next.
fn bezier(path: [Place], row: Int) -> List<(Int, Int)> {
  (from_x, from_y) = (x_of(path[row]), y_of(row))
  (to_x, to_y) = (x_of(path[row + 1]), y_of(row + 1))
  (leave_x, leave_y) = tangent(path, row)
  (arrive_x, arrive_y) = tangent(path, row + 1)
  [
    (from_x, from_y),
    (from_x + leave_x, from_y + leave_y),
    (to_x - arrive_x, to_y - arrive_y),
    (to_x, to_y),
  ]
}

// Where that curve is, after a share of the way from this row to the next.
fn along_strand(path: [Place], row: Int, share: F64) -> Point {
  rest = 1.0 - share
  weights = [
    rest * rest * rest,
    3.0 * rest * rest * share,
    3.0 * rest * share * share,
    share * share * share,
  ]
  var x = 0.0, y = 0.0
  for i, (control_x, control_y) in bezier(path, row) {
    x += weights[i] * F64(control_x)
    y += weights[i] * F64(control_y)
  }

  point_at(x, y)
}

// How far apart two points are, in any direction, in widths of a place.
pub fn distance(a: Point, b: Point) -> F64 {
  across = a.across - b.across
  down = (a.down - b.down) * F64(row_height) / F64(lane_width)
  (across * across + down * down).sqrt()
}

// Whether a strand's curve comes within this distance of a point.
pub fn is_near_strand(path: [Place], point: Point, reach: F64) -> Bool {
  for row in 0..path.size - 1 {
    for step in 0..=steps_in_a_row {
      on_curve = along_strand(path, row, F64(step) / F64(steps_in_a_row))
      if distance(point, on_curve) <= reach { return true }
    }
  }

  false
}

// A bell that's running across the row keeps its slant, and any other points straight down.
fn tangent(path: [Place], row: Int) -> (Int, Int) {
  is_running = 0 < row < path.size - 1 and (path[row + 1] - path[row - 1]).abs() == 2
  if not is_running { return (0, row_height / 2) }
  ((path[row + 1] - path[row]) * lane_width / 3, row_height / 3)
}

// Which way is on top alternates from one gap between lanes to the next, so that a strand goes over
// and under in turn, as in a real plait.
fn passes_over(from: Place, to: Place) -> Bool {
  from != to and (to > from) == (min(from, to) % 2 == 0)
}

// The pieces of a strand that lie on top of another, between those same rows.
pub fn overpasses(path: [Place], first: Int, last: Int) -> Text {
  var pieces = List<Text>()
  for row in first..last {
    if passes_over(path[row], path[row + 1]) { pieces.push(strand(path, row, row + 1)) }
  }

  pieces.join(" ")
}

expect strand([0, 1, 2], 0, 2) == "M 24 84 C 24 97 56 102 72 111 C 88 120 120 125 120 138"
expect overpasses([0, 1, 2], 0, 2) == "M 24 84 C 24 97 56 102 72 111"

test "of two strands that cross, exactly one is on top" {
  for left in 0..5 {
    expect passes_over(left, left + 1) != passes_over(left + 1, left)
  }
}
