// A texture is the search's taste. It only chooses among weaves that are otherwise as good.
import ./row { Change, bell_count }

pub table Texture | label: Str | hint: Str {
  flowing         | "Flowing"  | "The others sweep from side to side."
  dodging         | "Dodging"  | "The others zigzag around each other."
  calm            | "Calm"     | "The others move as little as they can."
}

// What one bell does over two changes.
type Motion = runs_on | turns_back | starts_or_stops | stands

fn motion(first_step: Int, second_step: Int) -> Motion {
  if first_step == 0 and second_step == 0 { return :stands }
  if first_step == 0 or second_step == 0 { return :starts_or_stops }
  if first_step == second_step { :runs_on } else { :turns_back }
}

table dislike(texture: Texture, motion: Motion) -> Int {
  :flowing | :runs_on         => 0
  :flowing | :starts_or_stops => 2
  :flowing | :turns_back      => 4
  :flowing | :stands          => 10
  :dodging | :turns_back      => 0
  :dodging | :runs_on         => 3
  :dodging | :starts_or_stops => 4
  :dodging | :stands          => 10
  :calm    | :stands          => 0
  :calm    | _                => 3
}

// How badly `next` suits this texture, when it follows `previous`.
pub fn Texture.awkwardness(self, previous: Change, next: Change) -> Int {
  var total = 0
  for place in 0..bell_count {
    total += dislike(self, motion(place - previous.moves(place), next.moves(place) - place))
  }

  total
}

// The same for every pair, by the number of the previous change and then of the next.
pub fn Texture.awkwardness_table(self) -> List<List<Int>> {
  Change.all.map(previous => Change.all.map(next => @awkwardness(previous, next)))
}

// Four bells run on, and the two at the ends stop.
expect Texture.flowing.awkwardness(:all_cross, :hold_16) == 4

// Four bells stand, and two turn back.
expect Texture.calm.awkwardness(:hold_1234, :hold_1234) == 6
