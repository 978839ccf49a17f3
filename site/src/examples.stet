// Lines to start from.
import ./link
import ./stroke { Drawing }

// Each line is written as the bell's place in every row, counted from 1.
pub table Example | label: Str   | hint: Str                           | places: Str {
  plain_hunt      | "Plain Hunt" | "Out to the back and home"          | "1234566543211"
  treble_bob      | "Treble Bob" | "Three steps on, and one back"      | "1212343456566565434321211"
  plain_bob       | "Plain Bob"  | "Bell 2’s line in a classic method" | "2112345665434321123456656543211234565665432112343456654321122"
  stubborn        | "Stubborn"   | "Stands still, and forces repeats"  | "3333333333333333"
}

pub fn Example.drawing(self) -> Drawing {
  link.read_drawing(@places) else panic("an example is mistyped")
}
