// A design as a short code for an address, such as "234565-calm-3-home".
import ./design { Design }
import ./row { Place }
import ./search { Options }
import ./stroke { Drawing }
import ./texture { Texture }

pub fn write(design: Design) -> Text {
  Options { texture, variation, brings_home } = design.options
  places = design.drawing.map(place => "{place + 1}").join("")
  "{places}-{texture.name}-{variation}-{if brings_home { "home" } else { "open" }}"
}

pub fn read(code: Str) -> Design? {
  [places, texture, variation, ending] = code.split('-').list() else return none
  if ending != "home" and ending != "open" { return none }
  options = Options {
    texture: try Texture.from_name(texture),
    variation: try u16.of(try variation.to_int()),
    brings_home: ending == "home",
  }

  Design { drawing: try read_drawing(places), options }
}

// Reads the bell's place in each row, counted from 1.
pub fn read_drawing(digits: Str) -> Drawing? {
  var places = List<Place>()
  for digit in digits.bytes { places.push(try Place.of(Int(digit) - '1')) }
  Drawing.of(places)
}

expect write(Design { drawing: [1, 2, 5], options: Options { texture: :calm, variation: 3 } })
  == "236-calm-3-home"

test "a design reads back as it was written" (design: Design) {
  expect read(write(design)) == design
}

test "a damaged code is refused" {
  expect read(
    each(
      "",
      "123",
      "127-calm-0-home",
      "103-calm-0-home",
      "1é-calm-0-home",
      "123-wild-0-home",
      "123-calm-70000-home",
      "123-calm-0-ho",
    )
  ) is none
  expect read("1".repeat(62) + "-calm-0-home") is none
}
