import ./line { snap }
import ./plait { Plait }
import ./row { Place, Row, rounds }
import ./samples { line_of, wander }
import ./texture { Texture }

// The numbers of leads, rows and repeats in the course that the search finds.
fn outcome(line: Line, options: Options) -> (Int, Int, Int) {
  course = Plait.along(line, propose_lead(line, options)).repeated()
  ((course.rows.size - 1) / (line.places.size - 1), course.rows.size, course.repeat_count())
}

test "known lines give their best courses, in every texture and several weaves" {
  options = Options { texture: Texture.all[each(0..3)], weave_number: u16(each(0..4)) }
  expect outcome(line_of("12"), options) == (2, 3, 0)
  expect outcome(line_of("121"), options) == (4, 9, 0)
  expect outcome(line_of("123"), options) == (6, 13, 0)
  expect outcome(line_of("33333"), options) == (3, 13, 0)
  expect outcome(line_of("2323"), options) == (2, 7, 2)
  expect outcome(line_of("1166"), options) == (6, 19, 0)
  expect outcome(line_of("1234566543211"), options) == (6, 73, 0)
  expect outcome(line_of("1212343456566565434321211"), options) == (6, 145, 0)
}

test "known lines give their best courses with the tenor behind, in every texture and several weaves" {
  plain = Options { texture: Texture.all[each(0..3)], weave_number: u16(each(0..4)) }
  options = Options { ..plain, is_tenor_behind: true }
  expect outcome(line_of("12345543211"), options) == (4, 41, 0)
  expect outcome(line_of("121"), options) == (3, 7, 0)
  expect outcome(line_of("123"), options) == (6, 13, 0)
  expect outcome(line_of("33333"), options) == (1, 5, 0)
  expect outcome(line_of("1212"), options) == (2, 7, 2)
    and outcome(line_of("1212"), plain) == (6, 19, 0)
}

// The slow model's judgment, which rings the whole course.
fn flaws_of(lead: [Change], texture: Texture) -> Flaws {
  var rung = List<Change>(), heard = List<Row>(), row = rounds, repeats = 0, cost = 0
  while rung.is_empty() or row != rounds {
    for change in lead {
      if heard.has(row) { repeats += 1 }
      if rung.last() is some(previous) { cost += texture.awkwardness(previous, change) }
      heard.push(row)
      rung.push(change)
      row = row.after(change)
    }
  }

  Flaws { repeats, leads_short_of_six: 6 - rung.size / lead.size, cost }
}

fn every_lead(places: [Place]) -> List<List<Change>> {
  if places.size == 1 { return [[]] }
  rests = every_lead(places[1..])
  var leads = List<List<Change>>()
  for change in Change.all {
    if change.moves(places[0]) != places[1] { continue }
    for rest in rests { leads.push([change] + rest) }
  }

  leads
}

// Whether bell 6 is last in every row of a lead, or next to last where the line is. If the line is
// bell 6's own, there's nothing to choose.
fn keeps_tenor_behind(lead: [Change], places: [Place]) -> Bool {
  if places[0] == 5 { return true }
  var row = rounds
  for i, change in lead {
    row = row.after(change)
    if row.place_of(6) != (if places[i + 1] == 5 { 4 } else { 5 }) { return false }
  }

  true
}

test "every line of up to five rows gets the best of all its leads" {
  set_time_limit(2m)
  (row_count, texture) = (each(2..=5), Texture.all[each(0..3)])
  options = Options { texture, is_tenor_behind: each(false, true) }
  for number in 0..6.pow(row_count) {
    places = List.filled_by(Size(row_count), row => Place(number / 6.pow(row) % 6))
    line = snap(places)
    if line.places != places { continue }
    var leads = every_lead(places)
    if options.is_tenor_behind { leads.retain(lead => keeps_tenor_behind(lead, places)) }
    best = leads.map(lead => flaws_of(lead, texture)).min() else panic("no lead")
    expect flaws_of(propose_lead(line, options), texture) == best

    // Another weave may stray from the texture, but gives up nothing else.
    varied = propose_lead(line, Options { ..options, weave_number: u16(number + 1) })
    expect Flaws { ..flaws_of(varied, texture), cost: best.cost } == best
  }
}

type Places = List<Place> where 2 <= it.size <= 61

// A bad proposal is mended without a word, so this is what would notice a slip in the search.
test "the search proposes a lead that fits, and judges its course truly" (
  places: Places,
  texture: Texture,
) {
  set_time_limit(2m)
  line = snap(places)
  proposal = best_proposal(line, Options { texture })
  expect line.fits(proposal.lead) and proposal.flaws == flaws_of(proposal.lead, texture)
}

test "with the tenor behind, the lead that's proposed keeps it there, and is judged truly" (
  places: Places,
  texture: Texture,
) {
  set_time_limit(2m)
  line = snap(places)
  proposal = best_proposal(line, Options { texture, is_tenor_behind: true })
  expect line.fits(proposal.lead) and keeps_tenor_behind(proposal.lead, line.places)
  expect proposal.flaws == flaws_of(proposal.lead, texture)
}

// The search is brief, so it may miss the best. A far longer one gives 29 of these six leads.
test "long wandering lines get no repeat, and most get six leads" {
  set_time_limit(2m)
  var full_count = 0
  for seed in 0..30 {
    options = Options { texture: Texture.all[seed % 3], weave_number: u16(seed) }
    (leads, _, repeats) = outcome(wander(seed, 61, from: seed % 6), options)
    expect repeats == 0
    if leads == 6 { full_count += 1 }
  }

  expect full_count >= 26
}
