import ./line { snap }

fn figures(plait: Plait) -> List<Text> { plait.rows.map(row => row.figures()) }

test "changes that keep the bell on its line are rung as they were proposed" {
  plait = Plait.along(snap([0, 1, 2]), [:all_cross, :hold_16, :hold_34])
  expect figures(plait) == ["123456", "214365", "241635", "421653"]
  expect plait.path_of(4) == [3, 2, 1, 0]
  expect not plait.comes_round() and plait.repeat_count() == 0
}

test "a wrong or missing change can't pull the bell off its line" {
  expect Plait.along(snap([0, 0, 1, 2]), [:all_cross]).path_of(1) == [0, 0, 1, 2]
}

test "the rounds at the finish aren't a repeat, but rounds in the middle are" {
  plait = Plait.along(snap([0]), [:all_cross, :all_cross, :all_cross, :all_cross])
  expect figures(plait) == ["123456", "214365", "123456", "214365", "123456"]
  expect [0, 1, 2, 3, 4].map(i => plait.first_heard(i)) == [none, none, 0, 1, none]
  expect plait.comes_round() and plait.repeat_count() == 2
}

test "a last row that isn't rounds can be a repeat" {
  plait = Plait.along(snap([0]), [:all_cross, :hold_16, :hold_16])
  expect plait.first_heard(3) == 1
}

test "a single row hasn't come round, since it never left" {
  expect not Plait.along(snap([2]), []).comes_round()
}
