// A row is one order of the six bells, and a change leads from one row to the next.

pub const bell_count = 6

// Bell 1 is the highest, and bell 6 the deepest.
pub type Bell = Int where 1 <= it <= bell_count

// A position in a row. The bell in place 0 sounds first.
pub type Place = Int where 0 <= it < bell_count

// Ringers call the deepest bell the tenor, and say that it's "behind" when it rings last.
pub const tenor: Bell = bell_count
pub const last_place: Place = bell_count - 1

// These are all twelve ways in which neighbors can trade places. As ringers do, we name each for
// the places that hold still, counted from 1. A place's partner is the one that it trades with.
pub table Change | partners: [Place; 6] {
  all_cross      | [1, 0, 3, 2, 5, 4]
  hold_12        | [0, 1, 3, 2, 5, 4]
  hold_14        | [0, 2, 1, 3, 5, 4]
  hold_16        | [0, 2, 1, 4, 3, 5]
  hold_34        | [1, 0, 2, 3, 5, 4]
  hold_36        | [1, 0, 2, 4, 3, 5]
  hold_56        | [1, 0, 3, 2, 4, 5]
  hold_1234      | [0, 1, 2, 3, 5, 4]
  hold_1236      | [0, 1, 2, 4, 3, 5]
  hold_1256      | [0, 1, 3, 2, 4, 5]
  hold_1456      | [0, 2, 1, 3, 4, 5]
  hold_3456      | [1, 0, 2, 3, 4, 5]
}

// Where this change takes the bell that's in `place`.
pub fn Change.moves(self, place: Place) -> Place {
  claim place - 1 <= result <= place + 1
  claim @partners[result] == place

  @partners[place]
}

// The change in place notation: the places that hold still, counted from 1, or "x" if none does.
pub fn Change.notation(self) -> Text {
  var held = ""
  for place in 0..bell_count {
    if @moves(place) == place { held.add("{place + 1}") }
  }

  if held.is_empty() { "x" } else { held }
}

pub type Row { pub readonly bells: [Bell; 6] }
  // Every row has each bell exactly once.
  claim every bell in 1..=bell_count {
    any place in 0..bell_count { @bells[place] == bell }
  }
  claim every a in 0..bell_count {
    every b in 0..bell_count { a == b or @bells[a] != @bells[b] }
  }

// The starting order, which runs down the scale.
pub const rounds = Row { bells: [1, 2, 3, 4, 5, 6] }

pub fn Row.place_of(self, bell: Bell) -> Place {
  claim @bells[result] == bell

  @bells.find(bell) else panic("a row has every bell")
}

pub fn Row.after(self, change: Change) -> Row {
  claim every place in 0..bell_count { result.bells[change.moves(place)] == @bells[place] }

  var bells = @bells
  for place in 0..bell_count { bells[place] = @bells[change.moves(place)] }
  Row { bells }
}

// The row as ringers write it, such as "214365".
pub fn Row.figures(self) -> Text { @bells.map(bell => "{bell}").join("") }
