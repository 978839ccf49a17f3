// A design as a short code for an address, such as "234565-calm-3-home", and then "-tenor" if the
// tenor is behind. A method's code goes on with "-method", and then with its lead if that was
// given, as in "123-calm-0-home-method-x.16".
import ./design { Design, Form }
import ./options { Options }
import ./row { Change, Place }
import ./stroke { Drawing }
import ./texture { Texture }

pub fn write(design: Design) -> Text {
  Options { texture, weave_number, brings_home, is_tenor_behind } = design.options
  places = design.drawing.map(place => "{place + 1}").join("")
  var code = "{places}-{texture.name}-{weave_number}-{if brings_home { "home" } else { "open" }}"
  if is_tenor_behind { code.add("-tenor") }
  match design.form {
    :once => code
    :searched_lead => "{code}-method"
    :given_lead(lead) => "{code}-method-{lead.map(change => change.notation()).join(".")}"
  }
}

pub fn read(code: Str) -> Design? {
  parts = code.split('-').list()
  [places, texture, weave_number, ending, ..] = parts else return none
  if ending != "home" and ending != "open" { return none }
  options = Options {
    texture: try Texture.from_name(texture),
    weave_number: try u16.of(try weave_number.to_int()),
    brings_home: ending == "home",
    is_tenor_behind: parts.get(4) == "tenor",
  }

  drawing = try read_drawing(places)
  match parts[if options.is_tenor_behind { 5 } else { 4 }..] {
    [] => Design { drawing, options }
    ["method"] => Design { drawing, options, form: :searched_lead }
    ["method", notation] => read_method(drawing, options, notation)
    else => none
  }
}

// Reads a lead in place notation, with dots between its changes. It has to fit the drawing's line.
pub fn read_method(drawing: Drawing, options: Options, notation: Str) -> Design? {
  var lead = List<Change>()
  for word in notation.split('.') {
    lead.push(try Change.all.first_where(change => change.notation() == word))
  }

  form = Form.given_lead(lead)
  if form.suits(drawing, options) { Design { drawing, options, form } } else { none }
}

// Reads the bell's place in each row, counted from 1.
pub fn read_drawing(digits: Str) -> Drawing? {
  var places = List<Place>()
  for digit in digits.bytes { places.push(try Place.of(Int(digit) - '1')) }
  Drawing.of(places)
}

expect write(Design { drawing: [1, 2, 5], options: Options { texture: :calm, weave_number: 3 } })
  == "236-calm-3-home"

test "a design reads back as it was written" (design: Design) {
  expect read(write(design)) == design
}

test "a damaged code is refused" {
  expect read(
    each(
      "",
      "123",
      "127-calm-0-home",
      "103-calm-0-home",
      "1é-calm-0-home",
      "123-wild-0-home",
      "123-calm-70000-home",
      "123-calm-0-ho",
    )
  ) is none
  expect read("1".repeat(62) + "-calm-0-home") is none
}
