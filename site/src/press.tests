// Presses that a page test can't make. The rest are in loom.tests and touch.tests.
const three_rows = Design { drawing: [0, 1, 2] }
const line_end = Point { across: 2.0, down: 2.0 }
const far_off = Point { across: 5.0, down: 9.0 }

test "a resting finger can't tap during a stylus's stroke, but can once that has been canceled" {
  var presses = Presses()
  presses.put_down(1, :first_finger, far_off, three_rows)
  presses.put_down(2, :mouse_or_stylus, line_end, three_rows)
  is_canceled = each(false, true)
  if is_canceled { presses.forget(2) }
  expect presses.lift(1, three_rows) == if is_canceled { some(Stroke(far_off)) } else { none }
  expect presses.stroke() == if is_canceled { none } else { some(Stroke(line_end)) }
}

test "a mouse that's pressed again, with no word that it was lifted, starts its stroke afresh" {
  var presses = Presses()
  for point in [line_end, far_off] { presses.put_down(1, :mouse_or_stylus, point, three_rows) }
  expect presses.lift(1, three_rows) == Stroke(far_off) and presses.is_empty()
}

test "no click or tap below a method's first lead makes a stroke, even without the cover there" {
  method = Design { ..three_rows, form: :searched_lead }
  var presses = Presses()
  presses.put_down(1, each(Pointer.mouse_or_stylus, Pointer.first_finger), far_off, method)
  expect presses.stroke() is none and presses.lift(1, method) is none and presses.is_empty()
}
