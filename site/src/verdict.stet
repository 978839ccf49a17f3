// What the page says about a plait, in words.
import ./design { Design }
import ./plait { Plait }
import ./row { last_place, tenor }

pub type Mood = good | flawed | neutral

pub data Remark { mood: Mood, text: Text }

pub fn remarks(design: Design, plait: Plait) -> List<Remark> {
  var found: List<Remark> = if not design.has_steps() {
    [Remark { mood: :neutral, text: "There’s nothing to weave until a line is drawn." }]
  } else {
    [on_finish(design, plait), on_repeats(plait)]
  }

  if design.lead_length() is some(length) { found.push(on_leads(plait, length)) }
  if design.options.is_tenor_behind { found.push(on_tenor(design, plait)) }
  slip_count = design.slips().size
  if slip_count > 0 { found.push(on_slips(slip_count)) }
  found
}

fn on_finish(design: Design, plait: Plait) -> Remark {
  if not plait.comes_round() {
    return Remark {
      mood: :flawed,
      text: "It doesn’t finish in the starting order. {why_unfinished(design)}",
    }
  }

  added_count = if design.is_method() { 0 } else { plait.rows.size - design.drawing.size }
  ending = if added_count == 0 { "" } else { ", with {added_count} added after your line" }
  Remark { mood: :good, text: "It’s home in the starting order at row {plait.rows.size}{ending}." }
}

fn why_unfinished(design: Design) -> Text {
  line = design.line()
  if design.options.brings_home or line.last() == line[0] {
    "The search found no way there, or none that didn’t cost another repeat."
  } else {
    "For that, your line has to end under bell {line[0] + 1}."
  }
}

fn on_repeats(plait: Plait) -> Remark {
  count = plait.repeat_count()
  if count == 0 {
    return Remark { mood: :good, text: "No order is repeated along the way." }
  }

  rows = count.with_noun("row repeats", "rows repeat")
  Remark {
    mood: :flawed,
    text: "{rows} an earlier order, marked in red. A line that keeps moving gives the others more room.",
  }
}

fn on_leads(course: Plait, length: Int) -> Remark {
  leads = ((course.rows.size - 1) / length).with_noun("lead", "leads")
  changes = length.with_noun("change", "changes")
  notation = course.changes()[..length].map(change => change.notation()).join(" ")
  Remark {
    mood: :neutral,
    text: "It has {leads} of {changes}. In place notation, the lead is {notation}",
  }
}

// This goes by the rows and not by the switch, since the line can be in the tenor's way.
fn on_tenor(design: Design, plait: Plait) -> Remark {
  count = plait.rows.count(row => row.bells[last_place] != tenor)
  if count == 0 {
    return Remark { mood: :good, text: "The tenor is behind, so every row ends in {tenor}." }
  }

  reason = if design.bell() == tenor { "moves it" } else { "goes to the last place" }
  Remark {
    mood: :flawed,
    text: "The tenor isn’t last in {count} of the {plait.rows.size} rows, since your line {reason}.",
  }
}

fn on_slips(count: Int) -> Remark {
  rows = count.with_noun("row was", "rows were")
  Remark {
    mood: :neutral,
    text: "{rows} snapped, since a bell moves just one place at a time. Hollow dots show where you drew.",
  }
}
