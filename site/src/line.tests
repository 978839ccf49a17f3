expect snap([3]).places == [3]
expect snap([3, 2, 1]).bell() == 4

// A legal drawing is left alone.
expect snap([0, 1, 2, 2, 1, 0, 0]).places == [0, 1, 2, 2, 1, 0, 0]

// A spike is trimmed, and the rows on both sides of it stay.
expect snap([1, 1, 5, 1, 0]).places == [1, 1, 2, 1, 0]

// Stepping toward this spike would put all three rows below it out of reach.
expect snap([4, 3, 5, 1, 0, 0]).places == [4, 3, 2, 1, 0, 0]

// After a leap, the bell catches up as soon as it can.
expect snap([5, 1, 1, 1, 1, 2]).places == [5, 4, 3, 2, 1, 2]

// A lead doesn't fit if it's too short or too long, or if it takes the bell elsewhere.
expect snap([0, 1, 2]).fits([:all_cross, :hold_16])
expect not snap([0, 1, 2]).fits([:all_cross]) and not snap([0, 1]).fits([:all_cross, :hold_16])
expect not snap([0, 1, 2]).fits([:all_cross, :hold_12])

test "snapping a second time changes nothing" (first: Place, rest: List<Place>) {
  line = snap([first] + rest)
  expect snap(line.places) == line
}
