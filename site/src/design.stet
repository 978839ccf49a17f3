// A design is everything that someone chooses. The plait follows from it, and is always the same.
import ./line { has_steps, snap, snapping_keeps_a_step }
import ./method
import ./options { Options }
import ./plait { Plait }
import ./row { Bell, Change, Place, bell_count }
import ./search
import ./stroke { Drawing, max_drawn_rows }

// The line is rung once, or repeated as a method. A method's lead is searched for or given.
pub type Form = once | searched_lead | given_lead(List<Change>)

// Only the search can keep the tenor behind, since a given lead is rung just as it is.
pub fn Form.suits(self, drawing: Drawing, options: Options) -> Bool {
  :given_lead(lead) = self else return true
  has_steps(drawing) and snap(drawing).fits(lead) and not options.is_tenor_behind
}

pub data Design { drawing: Drawing = [], options: Options = Options {}, form: Form = :once }
  where form.suits(drawing, options)

pub fn Design.has_steps(self) -> Bool { has_steps(@drawing) }

pub fn Design.is_method(self) -> Bool { @form is not :once }

// The number of changes in a lead, if the line is repeated and there's anything to repeat.
pub fn Design.lead_length(self) -> Int? {
  if @is_method() and @has_steps() { @drawing.size - 1 } else { none }
}

// Any real change hands a given lead back to the search.
pub fn Design.revised(self, drawing: Drawing, options: Options) -> Design {
  claim result.drawing == drawing and result.options == options
  claim result.is_method() == @is_method()
  claim if drawing == @drawing and options == @options {
    result == self
  } else {
    result.form is not :given_lead(_)
  }

  if drawing == @drawing and options == @options { return self }
  Design { drawing, options, form: searched_form(@is_method()) }
}

// The first weave of a new line, with the same texture and switches.
pub fn Design.restarted(self, drawing: Drawing) -> Design {
  claim result.drawing == drawing and result.options == Options { ..@options, weave_number: 0 }
  claim result.is_method() == @is_method() and result.form is not :given_lead(_)

  Design {
    drawing,
    options: Options { ..@options, weave_number: 0 },
    form: searched_form(@is_method()),
  }
}

// The same line and options, rung once or repeated as a method whose lead is searched for.
pub fn Design.with_is_method(self, is_method: Bool) -> Design {
  claim result.drawing == @drawing and result.options == @options
  claim result.is_method() == is_method and result.form is not :given_lead(_)

  Design { ..self, form: searched_form(is_method) }
}

fn searched_form(is_method: Bool) -> Form {
  if is_method { :searched_lead } else { :once }
}

// The bell whose line is drawn.
pub fn Design.bell(self) -> Bell? {
  claim if @drawing.is_empty() { result is none } else { result == snap(@drawing).bell() }

  @drawing.first().map(place => place + 1)
}

// The drawing after it's snapped.
pub fn Design.line(self) -> List<Place> {
  claim if @drawing.is_empty() { result.is_empty() } else { result == snap(@drawing).places }

  if @drawing.is_empty() { [] } else { snap(@drawing).places }
}

// The rows in which snapping had to move the line.
pub fn Design.slips(self) -> List<Int> {
  claim every row, place in @drawing { result.has(row) == (snap(@drawing).places[row] != place) }
  claim every i, row in result { 0 <= row < @drawing.size and (i == 0 or result[i - 1] < row) }

  var rows = List<Int>()
  for row, place in @line() {
    if place != @drawing[row] { rows.push(row) }
  }

  rows
}

// An empty sheet shows rounds alone.
pub fn Design.plait(self) -> Plait {
  claim if not @drawing.is_empty() {
    every i, place in snap(@drawing).places { result.rows[i].bells[place] == @drawing[0] + 1 }
  }

  claim if @is_method() {
    if @drawing.size < 2 { result.rows.size == 1 } else { result.is_course(@drawing.size - 1) }
  }

  // The added rows.
  spec added = result.rows.size - max(@drawing.size, 1)
  claim if not @is_method() { 0 <= added <= 8 }
  claim if not @is_method() and not @options.brings_home { added == 0 }
  claim if added > 0 {
    result.rows[result.rows.size - 1].bells == [1, 2, 3, 4, 5, 6]
  }

  // With the tenor behind, every row ends in 6, unless the line is in the way.
  claim if @options.is_tenor_behind
      and (@drawing.is_empty() or snap(@drawing).leaves_tenor_last()) {
    every row in result.rows { row.bells[5] == 6 }
  }

  // Another bell's line moves it by one place, in just the rows where that line is last. This
  // leaves out a method's later leads, which have to make the first one's changes.
  claim if @options.is_tenor_behind and not @drawing.is_empty() and @drawing[0] != 5 {
    every i in 0..(if @is_method() { @drawing.size } else { result.rows.size }) {
      result.rows[i].bells[if snap(@drawing).places.get(i) == 5 { 4 } else { 5 }] == 6
    }
  }

  line = if @drawing.is_empty() { snap([0]) } else { snap(@drawing) }
  match @form {
    :once => search.weave(line, @options)
    :searched_lead =>
      Plait.course(line, method.propose_lead(line, @options), @options.is_tenor_behind)
    :given_lead(lead) => Plait.course(line, lead)
  }
}

// The drawing with one more row, in which the bell has moved this far right, or as far as it can.
// On an empty sheet, that's the first row of bell 1's line.
pub fn Design.stepped(self, sideways: Int) -> Drawing {
  claim result.size == min(@drawing.size + 1, 61) and result[..@drawing.size] == @drawing

  // An arrow key steps the way that it points, from where the line is seen to end.
  claim if 0 < @drawing.size < 61 and -1 <= sideways <= 1 {
    from = snap(@drawing).places[@drawing.size - 1]
    result[@drawing.size] == if 0 <= from + sideways <= 5 { from + sideways } else { from }
  }

  if @drawing.size == max_drawn_rows { return @drawing }
  end = @line().last() else return [0]
  @drawing + [(end + sideways).clamp(0, bell_count - 1)]
}

// The row that an arrow key adds is never snapped, and the line above it stays where it was.
pub proof fn an_arrow_is_never_snapped(design: Design, sideways: Int) {
  require design.drawing.size < 61 and -1 <= sideways <= 1

  spec after = design.stepped(sideways)
  claim snap(after).places[design.drawing.size] == after[design.drawing.size]
  claim every row, place in design.line() { snap(after).places[row] == place }

  if not design.drawing.is_empty() {
    snapping_keeps_a_step(design.drawing, after, design.drawing.size)
  }
}

pub fn Design.shortened(self) -> Drawing {
  claim result.size == max(@drawing.size - 1, 0) and @drawing[..result.size] == result

  @drawing[..max(@drawing.size - 1, 0)]
}

// With two bells held there are fewer weaves, so more of the numbers give the same one.
fn Design.weaves_to_try(self) -> u16 {
  if @options.holds_two_bells(@bell()) { 12 } else { 6 }
}

// The same line with another weave around it that's no worse, if a few tries can find one. The
// tries go on from where this many earlier calls, which found nothing, left off.
pub fn Design.rewoven(self, misses: u16 = 0) -> Design? {
  claim if result is some(other) {
    (before, after) = (@plait(), other.plait())
    other.drawing == @drawing
      and other.options == Options { ..@options, weave_number: other.options.weave_number }
      and other.is_method() == @is_method()
      and after != before
      and after.repeat_count() <= before.repeat_count()
      and if @is_method() {
        after.rows.size >= before.rows.size
      } else if before.comes_round() {
        after.comes_round() and after.rows.size <= before.rows.size
      }
  }

  plait = @plait()

  // The numbers go round in a circle. After 65,535 comes 0, so that no link is a dead end.
  var weave_number = @options.weave_number +% misses *% @weaves_to_try()
  for _ in 0..@weaves_to_try() {
    weave_number = weave_number +% 1
    other = @revised(@drawing, Options { ..@options, weave_number })
    rival = other.plait()
    if rival != plait and @is_as_good(rival, plait) { return other }
  }

  none
}

// A course is the better for having more leads, and any other plait for getting home sooner.
fn Design.is_as_good(self, rival: Plait, plait: Plait) -> Bool {
  if rival.repeat_count() > plait.repeat_count() { return false }
  if @is_method() { return rival.rows.size >= plait.rows.size }
  not plait.comes_round() or (rival.comes_round() and rival.rows.size <= plait.rows.size)
}

// What a visitor sees first.
pub const welcome = Design {
  drawing: [1, 2, 3, 4, 5, 5, 4, 3, 4, 3, 2, 1, 0, 0, 1, 2, 1, 2, 3, 3, 2, 1, 1],
}

expect Design {}.plait().rows.size == 1 and Design {}.bell() is none
expect welcome.bell() == 2 and welcome.line() == welcome.drawing
expect welcome.plait().comes_round() and welcome.plait().repeat_count() == 0
expect welcome.plait().rows.size == welcome.drawing.size
expect Design { drawing: [0] }.rewoven() is none

test "an arrow key's row needs no snapping, and moves none of the line above it" (
  drawing: Drawing,
) {
  before = Design { drawing }
  after = Design { drawing: before.stepped(each(-1, 0, 1)) }
  expect after.line()[..drawing.size] == before.line() and after.slips() == before.slips()
}

test "weaving again passes over a weave that would add a repeat" {
  design = Design { drawing: List.filled(25, 1), options: Options { weave_number: 1 } }
  expect Design { ..design, options: Options { weave_number: 2 } }.plait().repeat_count() == 1
  expect design.rewoven()?.plait().repeat_count() == 0
}

test "weaving again passes over a weave that would add a row" {
  design = Design { drawing: [1, 2, 3, 2, 3, 2, 3, 4], options: Options { weave_number: 5 } }
  expect design.plait().rows.size == 11
  expect Design { ..design, options: Options { weave_number: 6 } }.plait().rows.size == 12
  expect design.rewoven()?.plait().rows.size == 11
}

test "a method of fewer than two rows has nothing to repeat" {
  design = Design { drawing: List.filled(each(0, 1), 3), form: :searched_lead }
  expect design.plait().rows.size == 1 and design.lead_length() is none
  expect design.rewoven() is none
}

test "weaving a method again gives up no lead, even where some weaves would" {
  set_time_limit(2m)
  digits = "6555666666665566666666656665445666666665544434343444322344434"
  drawing: Drawing = digits.bytes.map(digit => Place(Int(digit) - '1'))
  designs = List.filled_by(8, number => Design {
    drawing,
    options: Options { weave_number: u16(number) },
    form: :searched_lead,
  })

  sizes = designs.map(design => design.plait().rows.size)
  expect sizes != sizes.sorted()
  for i, design in designs {
    if design.rewoven() is some(other) { expect other.plait().rows.size >= sizes[i] }
  }
}

test "a method on the tenor's own line is the same course whether or not the tenor is behind" {
  drawing: Drawing = List.filled(30, 5) + [4, 3, 4, 5]
  free = Design { drawing, form: :searched_lead }
  expect free.revised(drawing, Options { is_tenor_behind: true }).plait() == free.plait()
}
