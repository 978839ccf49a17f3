// A line is the path of one bell, and snapping turns any drawing into one.
import ./row { Bell, Change, Place, last_place, tenor }

pub fn is_legal_step(from: Place, to: Place) -> Bool {
  claim result == (to == from or to == from - 1 or to == from + 1)

  (to - from).abs() <= 1
}

// Whether a drawing or a line has at least two rows. One row only picks a bell, so until there's a
// step there's nothing to weave or repeat, and no line for a stroke to spoil.
pub fn has_steps(places: [Place]) -> Bool { places.size >= 2 }

// The bell's place in each row, from the first.
pub type Line { pub readonly places: List<Place> }
  claim @places.size >= 1
  claim every i in 1..@places.size { is_legal_step(@places[i - 1], @places[i]) }

// The first row is always rounds, so where a line starts decides whose line it is.
pub fn Line.bell(self) -> Bell { @places[0] + 1 }

// Whether a lead has one change for each step of the line, which takes the bell along that step.
pub fn Line.fits(self, lead: [Change]) -> Bool {
  claim result
    == (lead.size == @places.size - 1
      and every i, change in lead { change.moves(@places[i]) == @places[i + 1] })

  if lead.size != @places.size - 1 { return false }
  for i, change in lead {
    if change.moves(@places[i]) != @places[i + 1] { return false }
  }

  true
}

// Another bell's line never goes to the last place, or bell 6's own never leaves it.
pub spec fn Line.leaves_tenor_last(self) -> Bool {
  every place in @places { (place == 5) == (@places[0] == 5) }
}

// Where a tenor that's kept behind rings in a row, which may be past the line's end. The line is
// never bent for it, so it's as near to last as the line lets it be.
pub fn Line.tenor_place(self, row: Int) -> Place {
  require row >= 0

  if @bell() != tenor {
    return if @places.get(row) == last_place { last_place - 1 } else { last_place }
  }

  end = @places.size - 1
  if row <= end { @places[row] } else { @places[end] + min(row - end, last_place - @places[end]) }
}

// Whether a change can lead to this row. It has to keep the bell on its line, as far as that goes,
// and may have to keep the tenor behind.
pub fn Line.allows(self, change: Change, row: Int, is_tenor_behind: Bool) -> Bool {
  require row >= 1

  (row >= @places.size or change.moves(@places[row - 1]) == @places[row])
    and (not is_tenor_behind or change.moves(@tenor_place(row - 1)) == @tenor_place(row))
}

pub fn Line.changes_into(self, row: Int, is_tenor_behind: Bool) -> List<Change> {
  require row >= 1

  Change.all.filter(change => @allows(change, row, is_tenor_behind))
}

// Whether a bell that's in `place` in one row has time to get to where a later row was drawn.
spec fn can_reach(drawn: [Place], row: Int, place: Int, later: Int) -> Bool {
  (drawn[later] - place).abs() <= later - row
}

// The bell follows the drawing from the top, and keeps every row that it can get to in time. In the
// rows between, it goes as near to the drawing as it can.
pub fn snap(drawn: [Place]) -> Line {
  require drawn.size >= 1
  claim result.places.size == drawn.size and result.places[0] == drawn[0]
  claim every i in 1..drawn.size { follows(drawn, i, result.places[i - 1], result.places[i]) }
  claim every i in 1..drawn.size {
    result.places[i] == next_place(drawn, i, result.places[i - 1])
  }

  var places: List<Place> = [drawn[0]]
  for i in 1..drawn.size { places.push(next_place(drawn, i, places[i - 1])) }

  Line { places }
}

// What a step from `above` to `place` owes to the drawing.
spec fn follows(drawn: [Place], row: Int, above: Place, place: Place) -> Bool {
  // It puts a row out of reach only for the sake of an earlier one.
  keeps_rows_in_reach = every later in row..drawn.size {
    if can_reach(drawn, row - 1, above, later) {
      any goal in row..=later { can_reach(drawn, row, place, goal) }
    }
  }

  // Any step that's nearer to the drawing would lose a row.
  is_as_near_as_it_can_be = every other in above - 1..=above + 1 {
    if (other - drawn[row]).abs() < (place - drawn[row]).abs() {
      any goal in row..drawn.size {
        can_reach(drawn, row, place, goal) and not can_reach(drawn, row, other, goal)
      }
    }
  }

  keeps_rows_in_reach and is_as_near_as_it_can_be
}

fn next_place(drawn: [Place], row: Int, above: Place) -> Place {
  require 1 <= row < drawn.size
  claim is_legal_step(above, result) and follows(drawn, row, above, result)

  nearest = drawn[row].clamp(above - 1, above + 1)
  goal = first_in_reach(drawn, row, above) else return nearest
  steps_left = goal - row
  nearest.clamp(drawn[goal] - steps_left, drawn[goal] + steps_left)
}

// The first row, from this one on, that the bell can get to in time.
fn first_in_reach(drawn: [Place], row: Int, above: Place) -> Int? {
  require 1 <= row < drawn.size
  claim every goal in row..(result else drawn.size) { not can_reach(drawn, row - 1, above, goal) }
  claim if result is some(goal) {
    row <= goal < drawn.size and can_reach(drawn, row - 1, above, goal)
  }

  for goal in row..drawn.size {
    if (drawn[goal] - above).abs() <= goal - row + 1 { return goal }
  }

  none
}

// Nobody loses a legal drawing, or any of the legal part before their first slip.
pub proof fn snapping_keeps_legal_rows(drawn: [Place], last: Int) {
  require 0 <= last < drawn.size
  require every i in 1..=last { is_legal_step(drawn[i - 1], drawn[i]) }
  claim every i in 0..=last { snap(drawn).places[i] == drawn[i] }

  if last > 0 { snapping_keeps_legal_rows(drawn, last - 1) }
}

// No row is moved needlessly. If any legal line could keep a row, along with those that snapping
// kept above it, then snapping keeps it too.
pub proof fn snapping_keeps_all_it_can(drawn: [Place], rival: Line, row: Int) {
  require rival.places.size == drawn.size and 0 <= row < drawn.size
  require rival.places[row] == drawn[row]
  require every above in 0..row {
    if snap(drawn).places[above] == drawn[above] { rival.places[above] == drawn[above] }
  }

  claim snap(drawn).places[row] == drawn[row]

  if row > 0 { heads_for_a_row(drawn, rival, row, row - 1) }
}

// Until the bell gets to a row that the rival keeps, it has that row or an earlier one in reach.
proof fn heads_for_a_row(drawn: [Place], rival: Line, row: Int, at: Int) {
  require rival.places.size == drawn.size and 0 <= at < row < drawn.size
  require rival.places[row] == drawn[row]
  require every above in 0..row {
    if snap(drawn).places[above] == drawn[above] { rival.places[above] == drawn[above] }
  }

  claim any goal in at + 1..=row { can_reach(drawn, at, snap(drawn).places[at], goal) }

  // At a kept row the bell is where the rival is, so it can get wherever the rival can.
  if snap(drawn).places[at] != drawn[at] { heads_for_a_row(drawn, rival, row, at - 1) }
}

// A new last row that's a legal step from the snapped line's end is kept, and moves nothing above
// it. This says so of the rows down to `last`.
pub proof fn snapping_keeps_a_step(drawn: [Place], longer: [Place], last: Int) {
  require drawn.size >= 1 and 0 <= last <= drawn.size
  require longer.size == drawn.size + 1 and longer[..drawn.size] == drawn
  require is_legal_step(snap(drawn).places[drawn.size - 1], longer[drawn.size])
  claim every i in 0..=last {
    snap(longer).places[i] == if i < drawn.size { snap(drawn).places[i] } else { longer[i] }
  }

  if last > 0 { snapping_keeps_a_step(drawn, longer, last - 1) }
  if 0 < last < drawn.size {
    needs_no_detour(drawn, longer, last, snap(drawn).places[last - 1])
  }
}

// A step that has the new last row in reach anyway doesn't change for its sake.
proof fn needs_no_detour(drawn: [Place], longer: [Place], row: Int, above: Place) {
  require 1 <= row < drawn.size
  require longer.size == drawn.size + 1 and longer[..drawn.size] == drawn
  require can_reach(longer, row, next_place(drawn, row, above), drawn.size)
  claim next_place(longer, row, above) == next_place(drawn, row, above)
}
