expect rounds.figures() == "123456"
expect rounds.after(:all_cross).figures() == "214365"
expect rounds.after(:all_cross).after(:hold_16).figures() == "241635"
expect rounds.after(:all_cross).after(:hold_16).place_of(1) == 2

test "a change is named for the places that hold still" (change: Change) {
  held = [0, 1, 2, 3, 4, 5].filter(place => change.moves(place) == place)
  name = "hold_" + held.map(place => "{place + 1}").join("")
  expect change.name == if held.is_empty() { "all_cross" } else { name }
}

expect Change.all.map(change => change.notation()).join(" ")
  == "x 12 14 16 34 36 56 1234 1236 1256 1456 3456"

test "the table has every way of swapping neighbors" {
  reached = Change.all.map(change => rounds.after(change).figures())

  // Each bit of `pairs` says whether one pair swaps, and two pairs can't share a bell.
  for pairs in 1..32 {
    if (pairs & (pairs >> 1)) != 0 { continue }
    var figures = ["1", "2", "3", "4", "5", "6"]
    for left in 0..5 {
      if ((pairs >> left) & 1) == 1 { figures.swap(left, left + 1) }
    }

    expect reached.has(figures.join(""))
  }
}
