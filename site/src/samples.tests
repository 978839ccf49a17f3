// Lines and rows that several files' tests share.
import random
import ./line { Line, snap }
import ./plait { Plait }
import ./row { Place }

pub const plain_hunt_rows =
  "123456 214365 241635 426153 462513 645231 654321 563412 536142 351624 315264 132546 123456"

// Bell 2's line through the whole of Plain Bob, which is as long as a line can be.
pub const longest_line = "2112345665434321123456656543211234565665432112343456654321122"

pub fn figures(plait: Plait) -> List<Text> { plait.rows.map(row => row.figures()) }

// The line with these places, counted from 1.
pub fn line_of(digits: Str) -> Line { snap(digits.bytes.map(digit => Place(Int(digit) - '1'))) }

// A line that steps left, right or straight down at random, from any place unless one is given.
pub fn wander(seed: Int, row_count: Int, from: Place? = none) -> Line {
  var dice = random.new(seed)
  var places: List<Place> = [from else dice.below(6)]
  for i in 1..row_count { places.push((places[i - 1] + dice.below(3) - 1).clamp(0, 5)) }
  snap(places)
}

pub const hunt_as_method = "/?plait=1234566543211-flowing-0-home-method"
