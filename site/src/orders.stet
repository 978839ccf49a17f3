// The 720 orders of six bells, numbered so that the search can work with small integers.
import ./row { Change, Row, rounds }

pub const order_count = 720
pub const rounds_order = 0

const change_count = Change.all.size
const successors: List<Int> = number_every_order()

pub fn order_after(order: Int, change: Change) -> Int {
  successors[order * change_count + Int(change)]
}

// Where each order first appears in `successors`, which gives an order and a change that lead to
// it.
const origins: List<Int> = List.filled_by(
  order_count,
  order => successors.find(order) else panic("every order can be reached"),
)

// Orders are of one family if a course that rings one of them rings them all, at the same row of
// each lead. This numbers each order's family, for a course whose last lead sets out from `start`.
pub fn families(start: Int) -> List<Int> {
  var a_lead_earlier: List<Int> = [start]
  for origin in origins[1..] {
    from = a_lead_earlier[origin / change_count]
    a_lead_earlier.push(order_after(from, Change.all[origin % change_count]))
  }

  var found = List.filled(order_count, -1)
  for first in 0..order_count {
    var order = first
    while found[order] < 0 {
      found[order] = first
      order = a_lead_earlier[order]
    }
  }

  found
}

// Spreads out from rounds, and numbers each order when it's first reached.
fn number_every_order() -> List<Int> {
  var rows: List<Row> = [rounds], numbers = Map<Text, Int>(), found = List<Int>()
  numbers[rounds.figures()] = rounds_order
  for order in 0..order_count {
    for change in Change.all {
      next = rows[order].after(change)
      number = numbers.get_or_insert(next.figures(), rows.size)
      if number == rows.size { rows.push(next) }
      found.push(number)
    }
  }

  found
}

test "two runs of changes reach the same number just when they reach the same row" (
  changes: List<Change>,
) {
  var reached: List<(Row, Int)> = [(rounds, rounds_order)]
  for i, change in changes {
    reached.push((reached[i].0.after(change), order_after(reached[i].1, change)))
  }

  for (row, order) in reached {
    expect reached.all(((other_row, other_order)) => (row == other_row) == (order == other_order))
  }
}
