// A plait as something to be rung: one blow after another.
import ./line
import ./plait { Plait }
import ./row { Bell, Place, bell_count }

pub data Blow { row: Int, place: Place, bell: Bell }

// What's heard is just what's shown, from left to right and from top to bottom.
pub fn blows(plait: Plait) -> List<Blow> {
  claim result.size == plait.rows.size * bell_count
  claim every i, blow in result {
    blow.row * bell_count + blow.place == i and blow.bell == plait.rows[blow.row].bells[blow.place]
  }

  var found = List<Blow>()
  for i in 0..plait.rows.size * bell_count {
    (row, place) = (i / bell_count, i % bell_count)
    found.push(Blow { row, place, bell: plait.rows[row].bells[place] })
  }

  found
}

// Ringers leave one beat of silence after every second row, which lets a listener hear the rows.
pub fn Blow.beats_until_next(self) -> Int {
  if @place == bell_count - 1 and @row % 2 == 1 { 2 } else { 1 }
}

test "the rows are rung in order, with a rest after each pair" {
  rung = blows(Plait.along(line.snap([0, 1, 2]), [:all_cross, :hold_16]))
  expect rung.map(blow => "{blow.bell}" + " ".repeat(Size(blow.beats_until_next() - 1))).join("")
    == "123456214365 241635"
}
