// Lines to start from.
import ./design { Design }
import ./link
import ./options { Options }
import ./stroke { Drawing }

// Each line is written as the bell's place in every row, counted from 1.
pub table Example | label: Str   | hint: Str                          | places: Str {
  plain_hunt      | "Plain Hunt" | "Out to the back and home"         | "1234566543211"
  treble_bob      | "Treble Bob" | "Three steps on, and one back"     | "1212343456566565434321211"
  plain_bob       | "Plain Bob"  | "A real method, in five leads"     | "2112345665434"
  stubborn        | "Stubborn"   | "Stands still, and forces repeats" | "3333333333333333"
}

pub fn Example.drawing(self) -> Drawing {
  link.read_drawing(@places) else panic("an example is mistyped")
}

const plain_bob_lead = "x.16.x.16.x.16.x.16.x.16.x.12"

// What picking the example makes of a design. Plain Bob is a whole method, and the rest are lines.
pub fn Example.applied_to(self, design: Design) -> Design {
  // Of what came before, only the texture and the switches have a say in the rows.
  claim result.options == Options {
    texture: design.options.texture,
    brings_home: design.options.brings_home,
    is_tenor_behind: design.options.is_tenor_behind and self != :plain_bob,
    weave_number: 0,
  }

  claim result.is_method() == (design.is_method() or self == :plain_bob)
  claim (result.form is :given_lead(_)) == (self == :plain_bob)

  fresh = design.restarted(@drawing())
  if self != :plain_bob { return fresh }

  // All six bells change in the real method, so the tenor can't stay behind.
  options = Options { ..fresh.options, is_tenor_behind: false }
  link.read_method(fresh.drawing, options, plain_bob_lead) else panic("Plain Bob is mistyped")
}
