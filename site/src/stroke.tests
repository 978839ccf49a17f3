// Draws over `before`, through points that are each given as (across, down).
fn draw(before: Drawing, points: [(F64, F64)]) -> Drawing {
  var stroke = Stroke(Point { across: points[0].0, down: points[0].1 })
  for (across, down) in points[1..] { stroke.move_to(Point { across, down }) }
  stroke.drawn_over(before)
}

test "a fast zigzag gives a place for every row that it passes" {
  expect draw([], [(0.0, 0.0), (3.0, 3.0), (1.0, 5.0)]) == [0, 1, 2, 3, 2, 1]
}

test "a stroke that's too flat is kept as it was drawn" {
  expect draw([], [(0.0, 0.0), (4.0, 2.0)]) == [0, 2, 4]
}

test "a stroke from a bell starts a new line, which stays that bell's" {
  expect draw([0, 1, 2, 3], [(4.0, -2.0), (3.0, 0.0), (3.0, 1.0)]) == [4, 3]
}

test "a tap on a bell doesn't wipe out a line, but it starts one on an empty sheet" {
  expect draw([0, 1, 2], [(4.0, -1.0)]) == [0, 1, 2]
  expect draw([], [(4.0, -1.0)]) == [4]
  expect draw([2], [(4.0, -1.0)]) == [4]
}

test "a stroke over the middle changes only the rows that it passes, whichever way it goes" {
  expect draw([0, 0, 0, 0, 0, 0], [(1.0, 2.0), (2.0, 3.0)]) == [0, 0, 1, 2, 0, 0]
  expect draw([0, 0, 0, 0, 0, 0], [(2.0, 3.0), (1.0, 2.0)]) == [0, 0, 1, 2, 0, 0]
}

test "a knot follows a pen that slides sideways, even if that wobbles" {
  expect draw([1, 1, 1, 1], [(1.0, 1.9), (1.2, 2.2), (2.1, 2.3)]) == [1, 1, 2, 1]
}

test "the end can be pulled further down, or pushed back up" {
  expect draw([0, 1, 2], [(2.0, 2.0), (4.0, 4.0)]) == [0, 1, 2, 3, 4]
  expect draw([0, 1, 2, 3], [(3.0, 3.0), (1.0, 1.0)]) == [0, 1]
}

test "a tap below the end is joined to it by a straight line" {
  expect draw([0, 1], [(4.0, 4.0)]) == [0, 1, 2, 3, 4]
  expect draw([], [(4.0, 2.0)]) == [4, 4, 4]
}

test "a tap below an end that was snapped is joined to where that end is seen" {
  expect draw([0, 5], [(1.0, 4.0)]) == [0, 5, 1, 1, 1]
}

test "a line can be drawn from the bottom up" {
  expect draw([], [(3.0, 3.0), (0.0, 0.0)]) == [0, 1, 2, 3]
}

test "a pen that's lifted just short of a row counts as reaching it" {
  expect draw([], [(0.0, 0.0), (1.7, 1.7)]) == [0, 1, 2]
}

test "a pen that leaves the sheet draws along its edge" {
  expect draw([], [(5.0, 0.0), (9.0, 2.0)]) == [5, 5, 5]
  expect draw([], [(0.0, 0.0), (-3.0, 500.0)]) == List.filled(max_drawn_rows, 0)
}

test "no scribble changes a row above the highest that it reached" (
  before: Drawing,
  first: (i8, i8),
  rest: List<(i8, i8)>,
) {
  points = ([first] + rest).map(((x, y)) => (F64(x) / 10.0, F64(y) / 1.7))
  after = draw(before, points)
  for row, place in before {
    if points.all(((_, down)) => down > F64(row) + 0.5) and row < max_drawn_rows - 1 {
      expect after[row] == place
    }
  }
}
