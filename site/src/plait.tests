import ./line { snap }
import ./samples { figures }

test "changes that keep the bell on its line are rung as they were proposed" {
  plait = Plait.along(snap([0, 1, 2]), [:all_cross, :hold_16, :hold_34])
  expect figures(plait) == ["123456", "214365", "241635", "421653"]
  expect plait.path_of(4) == [3, 2, 1, 0]
  expect not plait.comes_round() and plait.repeat_count() == 0
}

test "a wrong or missing change can't pull the bell off its line" {
  expect Plait.along(snap([0, 0, 1, 2]), [:all_cross]).path_of(1) == [0, 0, 1, 2]
}

// Crossing every pair would move the tenor in every row.
fn tenor_path(places: [Place], row_count: Size) -> List<Place> {
  line = snap(places)
  plait = Plait.along(line, List.filled(row_count - 1, Change.all_cross), is_tenor_behind: true)
  expect plait.path_of(line.bell())[..places.size] == line.places
  plait.path_of(6)
}

test "a wrong change can't pull the tenor from behind, along the line or after it" {
  expect tenor_path([2, 3, 4, 4], 6) == [5, 5, 5, 5, 5, 5]
  expect tenor_path([5, 5], 4) == [5, 5, 5, 5]
}

test "the tenor gives way by one place, in just the rows where the line is last" {
  expect tenor_path([3, 4, 5, 5, 4, 5], 8) == [5, 5, 4, 4, 5, 4, 5, 5]
}

test "the tenor follows a line of its own, and then goes straight back" {
  expect tenor_path([5, 4, 3, 2], 9) == [5, 4, 3, 2, 3, 4, 5, 5, 5]
}

test "every step of every line has a change that suits the tenor too" {
  line = snap([Place(each(0..6)), Place(each(0..6)), Place(each(0..6))])
  for row in 1..6 { expect not line.changes_into(row, true).is_empty() }
}

test "the rounds at the finish aren't a repeat, but rounds in the middle are" {
  plait = Plait.along(snap([0]), [:all_cross, :all_cross, :all_cross, :all_cross])
  expect figures(plait) == ["123456", "214365", "123456", "214365", "123456"]
  expect [0, 1, 2, 3, 4].map(i => plait.first_heard(i)) == [none, none, 0, 1, none]
  expect plait.comes_round() and plait.repeat_count() == 2
}

test "a last row that isn't rounds can be a repeat" {
  plait = Plait.along(snap([0]), [:all_cross, :hold_16, :hold_16])
  expect plait.first_heard(3) == 1
}

test "a single row hasn't come round, since it never left" {
  expect not Plait.along(snap([2]), []).comes_round()
}

test "a lead is rung again from the row that it reached, until it ends in rounds" {
  course = Plait.along(snap([0, 1, 1]), [:hold_3456, :hold_1234]).repeated()
  expect figures(course) == ["123456", "213456", "213465", "123465", "123456"]
  expect course.changes() == [:hold_3456, :hold_1234, :hold_3456, :hold_1234]
}

test "rounds inside a lead are a repeat, and don't finish the course" {
  course = Plait.along(snap([0, 1, 0, 0]), [:all_cross, :all_cross, :hold_16]).repeated()
  expect figures(course) == ["123456", "214365", "123456", "132546", "315264", "132546", "123456"]
  expect course.first_heard(2) == 0 and course.first_heard(5) == 3 and course.repeat_count() == 2
}

test "a single row, or a lead that gets home by itself, isn't repeated" {
  lead = Plait.along(snap([0]), List.filled(each(0, 2), Change.all_cross))
  expect lead.repeated() == lead
}

test "any lead is home within six leads, which all make its changes" (lead: List<Change>) {
  course = Plait.along(snap([0]), lead).repeated()
  expect course.rows.size <= 6 * lead.size + 1 and course.rows.last() == rounds
  if lead.is_empty() { return }
  for changes in course.changes().chunks(lead.size) { expect changes == lead }
  for i in lead.size..course.rows.size - 1 by lead.size { expect course.rows[i] != rounds }
}

// The number of leads depends only on the row that the first one ends in.
test "each of the 720 rows that a lead can end in comes home within six leads" {
  var leads: List<List<Change>> = [[]], ends = Set<Text>()
  ends.add("123456")
  for i in 0..720 {
    for change in Change.all {
      lead = leads[i] + [change]
      course = Plait.along(snap([0]), lead).repeated()
      expect course.rows.size <= 6 * lead.size + 1
      if not ends.has(course.rows[lead.size].figures()) { leads.push(lead) }
      ends.add(course.rows[lead.size].figures())
    }
  }
}
