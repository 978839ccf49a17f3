// A plait is all six bells' paths, as a list of rows. Whatever is drawn or rung comes from one.
import ./line { Line }
import ./row { Bell, Change, Place, Row, bell_count, rounds }

// A bell that's in some place of one row is in that place or the next one over in the row below.
spec fn moves_one_place_at_most(above: Row, below: Row) -> Bool {
  every from in 0..bell_count {
    every to in 0..bell_count { above.bells[from] != below.bells[to] or -1 <= to - from <= 1 }
  }
}

pub type Plait { pub readonly rows: List<Row> }
  claim @rows.size >= 1 and @rows[0] == rounds and @rows[0].bells == [1, 2, 3, 4, 5, 6]
  claim every i in 1..@rows.size { moves_one_place_at_most(@rows[i - 1], @rows[i]) }

// In this many rows from the top, bell 6 is as near to last as the line lets it be.
pub spec fn Plait.keeps_tenor_behind(self, line: Line, row_count: Int) -> Bool {
  every i in 0..row_count { @rows[i].bells[line.tenor_place(i)] == 6 }
}

// Rings the proposed changes, which may go on past the end of the line. One that's missing, or that
// would pull the bell off its line or the tenor from behind, is replaced. So no mistake in a search
// can break a rule.
pub fn Plait.along(line: Line, proposed: [Change], is_tenor_behind: Bool = false) -> Plait {
  claim result.rows.size == max(line.places.size, proposed.size + 1)
  claim every i, place in line.places { result.rows[i].bells[place] == line.bell() }
  claim if is_tenor_behind { result.keeps_tenor_behind(line, result.rows.size) }

  var rows: List<Row> = [rounds]
  for i in 1..max(line.places.size, proposed.size + 1) {
    change = steer(proposed.get(i - 1) else :all_cross, line, i, is_tenor_behind)
    rows.push(rows[i - 1].after(change))
  }

  Plait { rows }
}

fn steer(change: Change, line: Line, row: Int, is_tenor_behind: Bool) -> Change {
  require row >= 1
  claim line.allows(result, row, is_tenor_behind)
  claim if line.allows(change, row, is_tenor_behind) { result == change }

  if line.allows(change, row, is_tenor_behind) { return change }
  Change.all.first_where(other => line.allows(other, row, is_tenor_behind))
    else panic("every step has a change")
}

// Whether the same places swap between one pair of rows as between another.
spec fn is_same_change(above: Row, below: Row, other_above: Row, other_below: Row) -> Bool {
  every from in 0..bell_count {
    every to in 0..bell_count {
      (above.bells[from] == below.bells[to]) == (other_above.bells[from] == other_below.bells[to])
    }
  }
}

// Every lead makes the changes of the one before, and so of the first. The plait stops at the first
// lead that ends in the starting order.
pub spec fn Plait.is_course(self, length: Int) -> Bool {
  last = @rows.size - 1
  1 <= length <= last
    and last % length == 0
    and @rows[last] == rounds
    and (every i in length + 1..=last {
      is_same_change(@rows[i - 1], @rows[i], @rows[i - length - 1], @rows[i - length])
    })
    and (every i in 1..last { i % length != 0 or @rows[i] != rounds })
}

// A method's whole course, in whose first lead the bell keeps to its line.
pub fn Plait.course(line: Line, lead: [Change], is_tenor_behind: Bool = false) -> Plait {
  require lead.size == line.places.size - 1
  claim result.rows.size >= line.places.size
  claim every i, place in line.places { result.rows[i].bells[place] == line.bell() }
  claim if lead.is_empty() { result.rows.size == 1 } else { result.is_course(lead.size) }
  claim if is_tenor_behind { result.keeps_tenor_behind(line, line.places.size) }
  claim if is_tenor_behind and line.leaves_tenor_last() {
    every row in result.rows { row.bells[5] == 6 }
  }

  Plait.along(line, lead, is_tenor_behind).repeated()
}

// The course that has this plait as its first lead. The same changes are made again from each
// lead's end, until one of those is rounds.
pub fn Plait.repeated(self) -> Plait {
  claim result.rows.size >= @rows.size and every i, row in @rows { result.rows[i] == row }
  claim if @rows.size == 1 { result.rows.size == 1 } else { result.is_course(@rows.size - 1) }
  claim if (every row in @rows { row.bells[5] == 6 }) {
    every row in result.rows { row.bells[5] == 6 }
  }

  length = @rows.size - 1
  if length == 0 { return self }
  var rows = @rows
  while (rows.size - 1) % length != 0 or rows[rows.size - 1] != rounds {
    invariant every i in length + 1..rows.size {
      is_same_change(rows[i - 1], rows[i], rows[i - length - 1], rows[i - length])
    }

    invariant every i in 1..rows.size - 1 { i % length != 0 or rows[i] != rounds }

    last = rows.size - 1
    rows.push(changed_alike(rows[last], rows[last - length], rows[last - length + 1]))
  }

  Plait { rows }
}

// The row after the change that leads from `above` to `below`.
fn changed_alike(row: Row, above: Row, below: Row) -> Row {
  claim moves_one_place_at_most(row, result) and is_same_change(row, result, above, below)

  row.after(change_between(above, below))
}

fn change_between(above: Row, below: Row) -> Change {
  claim above.after(result) == below

  Change.all.first_where(change => above.after(change) == below)
    else panic("every row of a plait comes from a change")
}

// The change that leads from each row to the next.
pub fn Plait.changes(self) -> List<Change> {
  var found = List<Change>()
  for i in 1..@rows.size { found.push(change_between(@rows[i - 1], @rows[i])) }

  found
}

// The bell's place in each row.
pub fn Plait.path_of(self, bell: Bell) -> List<Place> {
  claim result.size == @rows.size
  claim every i, place in result { @rows[i].bells[place] == bell }

  @rows.map(row => row.place_of(bell))
}

// To "come round" is to finish in the starting order.
pub fn Plait.comes_round(self) -> Bool {
  claim result == (@rows.size > 1 and @rows[@rows.size - 1] == @rows[0])

  @rows.size > 1 and @rows.last() == rounds
}

// The first row to have the same order as this one, if that's an earlier row. The rounds that
// finish a plait are its goal, so they aren't a repeat.
pub fn Plait.first_heard(self, index: Int) -> Int? {
  require 0 <= index < @rows.size
  spec is_finish = index == @rows.size - 1 and @rows[index] == @rows[0]
  spec was_heard = any earlier in 0..index { @rows[earlier] == @rows[index] }
  claim (result is not none) == (was_heard and not is_finish)
  claim if result is some(first) {
    0 <= first < index
      and @rows[first] == @rows[index]
      and every earlier in 0..first { @rows[earlier] != @rows[index] }
  }

  if index == @rows.size - 1 and @comes_round() { return none }
  @rows[..index].find(@rows[index])
}

pub fn Plait.repeat_count(self) -> Int {
  claim result == range_list(0, @rows.size).count(i => @first_heard(i) is not none)

  var count = 0
  for i in 0..@rows.size {
    if @first_heard(i) is not none { count += 1 }
  }

  count
}
