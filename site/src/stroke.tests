// Draws over `before`, through points that are each given as (across, down).
fn draw(before: Drawing, points: [(F64, F64)]) -> Drawing {
  var stroke = Stroke(Point { across: points[0].0, down: points[0].1 })
  for (across, down) in points[1..] { stroke.move_to(Point { across, down }) }
  stroke.drawn_over(before)
}

test "a fast zigzag gives a place for every row that it passes" {
  expect draw([], [(0.0, 0.0), (3.0, 3.0), (1.0, 5.0)]) == [0, 1, 2, 3, 2, 1]
}

test "a stroke that's too flat is kept as it was drawn" {
  expect draw([], [(0.0, 0.0), (4.0, 2.0)]) == [0, 2, 4]
}

test "a stroke from a bell starts a new line, which stays that bell's" {
  expect draw([0, 1, 2, 3], [(4.0, -2.0), (3.0, 0.0), (3.0, 1.0)]) == [4, 3]
}

test "a tap on a bell doesn't wipe out a line, but it starts one on an empty sheet" {
  expect draw([0, 1, 2], [(4.0, -1.0)]) == [0, 1, 2]
  expect draw([], [(4.0, -1.0)]) == [4]
  expect draw([2], [(4.0, -1.0)]) == [4]
}

test "a stroke over the middle changes only the rows that it passes, whichever way it goes" {
  expect draw([0, 0, 0, 0, 0, 0], [(1.0, 2.0), (2.0, 3.0)]) == [0, 0, 1, 2, 0, 0]
  expect draw([0, 0, 0, 0, 0, 0], [(2.0, 3.0), (1.0, 2.0)]) == [0, 0, 1, 2, 0, 0]
}

test "a knot follows a pen that slides sideways, even if that wobbles" {
  expect draw([1, 1, 1, 1], [(1.0, 1.9), (1.2, 2.2), (2.1, 2.3)]) == [1, 1, 2, 1]
}

test "the end can be pulled further down, or pushed back up" {
  expect draw([0, 1, 2], [(2.0, 2.0), (4.0, 4.0)]) == [0, 1, 2, 3, 4]
  expect draw([0, 1, 2, 3], [(3.0, 3.0), (1.0, 1.0)]) == [0, 1]
}

test "a tap below the end is joined to it by a straight line" {
  expect draw([0, 1], [(4.0, 4.0)]) == [0, 1, 2, 3, 4]
  expect draw([], [(4.0, 2.0)]) == [4, 4, 4]
}

test "a tap below the last row that can be drawn takes the line as far as that row" {
  expect draw(List.filled(59, 0), [(3.0, 64.0)])[58..] == [0, 1, 2]
}

test "a tap below an end that was snapped is joined to where that end is seen" {
  expect draw([0, 5], [(1.0, 4.0)]) == [0, 5, 1, 1, 1]
}

test "a line can be drawn from the bottom up" {
  expect draw([], [(3.0, 3.0), (0.0, 0.0)]) == [0, 1, 2, 3]
}

test "a pen that's lifted just short of a row counts as reaching it" {
  expect draw([], [(0.0, 0.0), (1.7, 1.7)]) == [0, 1, 2]
}

test "a pen that leaves the sheet draws along its edge" {
  expect draw([], [(5.0, 0.0), (9.0, 2.0)]) == [5, 5, 5]
  expect draw([], [(0.0, 0.0), (-3.0, 500.0)]) == List.filled(max_drawn_rows, 0)
}

test "no scribble changes a row above the highest that it reached" (
  before: Drawing,
  first: (i8, i8),
  rest: List<(i8, i8)>,
) {
  points = ([first] + rest).map(((x, y)) => (F64(x) / 10.0, F64(y) / 1.7))
  after = draw(before, points)
  for row, place in before {
    if points.all(((_, down)) => down > F64(row) + 0.5) { expect after[row] == place }
  }
}

// A pen's position, in tenths of a place and of a row. It keeps to a few rows, so that it often
// doubles back.
type Across = Int where 0 <= it <= 50
type Down = Int where -20 <= it <= 90

// The slow model, in whole numbers. It says whether `place` is the nearest to where the pen last
// crossed the middle of the row, and gives none if it never did.
fn is_where_last_crossed(pen: [(Across, Down)], row: Int, place: Place) -> Bool? {
  for i in reverse 1..pen.size {
    ((from_x, from_y), (to_x, to_y)) = (pen[i - 1], pen[i])
    if from_y == to_y or not (min(from_y, to_y) <= 10 * row <= max(from_y, to_y)) { continue }
    error = (10 * place - from_x) * (to_y - from_y) - (10 * row - from_y) * (to_x - from_x)
    return error.abs() <= 5 * (to_y - from_y).abs()
  }

  none
}

test "in any scribble, a row gets the place where the pen last crossed it" (
  before: Drawing,
  first: (Across, Down),
  rest: List<(Across, Down)>,
) {
  pen = [first] + rest
  after = draw(before, pen.map(((x, y)) => (F64(x) / 10.0, F64(y) / 10.0)))

  // The claims say what a slide within one row does, and what a stroke from a bell does to row 0.
  rows = pen.map(((_, y)) => max(y + 5, 0) / 10)
  if rows.all(row => row == rows[0]) or (rows[0] == 0 and rows.last() == 0) { return }
  for row, place in after {
    if row == 0 and rows[0] == 0 { continue }
    if is_where_last_crossed(pen, row, place) is some(is_right) { expect is_right }
  }
}
