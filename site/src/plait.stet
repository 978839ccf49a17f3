// A plait is all six bells' paths, as a list of rows. Whatever is drawn or rung comes from one.
import ./line { Line, is_legal_step }
import ./row { Bell, Change, Place, Row, bell_count, rounds }

// A bell that's in some place of one row is in that place or the next one over in the row below.
spec fn moves_one_place_at_most(above: Row, below: Row) -> Bool {
  every from in 0..bell_count {
    every to in 0..bell_count { above.bells[from] != below.bells[to] or -1 <= to - from <= 1 }
  }
}

pub type Plait { pub readonly rows: List<Row> }
  claim @rows.size >= 1 and @rows[0] == rounds and @rows[0].bells == [1, 2, 3, 4, 5, 6]
  claim every i in 1..@rows.size { moves_one_place_at_most(@rows[i - 1], @rows[i]) }

// Rings the proposed changes, which may go on past the end of the line. One that's missing, or that
// would pull the bell off its line, is replaced. So no mistake in a search can break a rule.
pub fn Plait.along(line: Line, proposed: [Change]) -> Plait {
  claim result.rows.size == max(line.places.size, proposed.size + 1)
  claim every i, place in line.places { result.rows[i].bells[place] == line.bell() }

  var rows: List<Row> = [rounds]
  for i in 1..max(line.places.size, proposed.size + 1) {
    var change = proposed.get(i - 1) else :all_cross
    if i < line.places.size { change = steer(change, line.places[i - 1], line.places[i]) }
    rows.push(rows[i - 1].after(change))
  }

  Plait { rows }
}

fn steer(change: Change, from: Place, to: Place) -> Change {
  require is_legal_step(from, to)
  claim result.moves(from) == to
  claim if change.moves(from) == to { result == change }

  if change.moves(from) == to { return change }
  Change.all.first_where(other => other.moves(from) == to) else panic("every step has a change")
}

// The course that has this plait as its first lead. The same changes are made again from each
// lead's end, until one of those is rounds.
pub fn Plait.repeated(self) -> Plait {
  lead = @changes()
  var rows = @rows
  while rows[rows.size - 1] != rounds {
    for change in lead { rows.push(rows[rows.size - 1].after(change)) }
  }

  Plait { rows }
}

// The change that leads from each row to the next.
pub fn Plait.changes(self) -> List<Change> {
  var found = List<Change>()
  for i in 1..@rows.size {
    change = Change.all.first_where(other => @rows[i - 1].after(other) == @rows[i])
      else panic("every row of a plait comes from a change")
    found.push(change)
  }

  found
}

// The bell's place in each row.
pub fn Plait.path_of(self, bell: Bell) -> List<Place> {
  claim result.size == @rows.size
  claim every i, place in result { @rows[i].bells[place] == bell }

  @rows.map(row => row.place_of(bell))
}

// To "come round" is to finish in the starting order.
pub fn Plait.comes_round(self) -> Bool {
  claim result == (@rows.size > 1 and @rows[@rows.size - 1] == @rows[0])

  @rows.size > 1 and @rows.last() == rounds
}

// The first row to have the same order as this one, if that's an earlier row. The rounds that
// finish a plait are its goal, so they aren't a repeat.
pub fn Plait.first_heard(self, index: Int) -> Int? {
  require 0 <= index < @rows.size
  spec is_finish = index == @rows.size - 1 and @rows[index] == @rows[0]
  spec was_heard = any earlier in 0..index { @rows[earlier] == @rows[index] }
  claim (result is not none) == (was_heard and not is_finish)
  claim if result is some(first) {
    0 <= first < index
      and @rows[first] == @rows[index]
      and every earlier in 0..first { @rows[earlier] != @rows[index] }
  }

  if index == @rows.size - 1 and @comes_round() { return none }
  @rows[..index].find(@rows[index])
}

pub fn Plait.repeat_count(self) -> Int {
  claim result == range_list(0, @rows.size).count(i => @first_heard(i) is not none)

  var count = 0
  for i in 0..@rows.size {
    if @first_heard(i) is not none { count += 1 }
  }

  count
}
