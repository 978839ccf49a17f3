// The choices that steer a weave. Both searches follow them, and a link holds them.
import ./row { Bell, tenor }
import ./texture { Texture }

pub data Options {
  texture: Texture = :flowing,

  // Weave 0 is the first, and follows the texture strictly. Each of the others is a different roll
  // of the dice.
  weave_number: u16 = 0,

  // Whether rows may be added after the line's end, so as to finish in rounds.
  brings_home: Bool = true,

  // Whether bell 6 rings last wherever the line lets it.
  is_tenor_behind: Bool = false,
}

// Holding the tenor as well as the drawn bell leaves a fifth of the orders. A good weave is then
// harder to find, and each try costs less, so the searches work harder.
pub fn Options.holds_two_bells(self, drawn_bell: Bell?) -> Bool {
  @is_tenor_behind and drawn_bell != tenor
}

// The most that chance adds to the cost of a change.
pub fn Options.max_whim(self) -> Int {
  if @weave_number == 0 { 0 } else { 14 }
}
