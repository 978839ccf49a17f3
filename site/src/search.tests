import ./line { snap }
import ./row { Place, Row, rounds }
import ./samples { figures, plain_hunt_rows, wander }
import ./texture { Texture }

const as_drawn = Options { brings_home: false }
const tenor_behind = Options { is_tenor_behind: true }

fn straight(place: Place, row_count: Size) -> Line { snap(List.filled(row_count, place)) }

test "a line out to the back and home again gives Plain Hunt, as ringers know it" {
  plait = weave(snap([0, 1, 2, 3, 4, 5, 5, 4, 3, 2, 1, 0, 0]), Options {})
  expect figures(plait).join(" ") == plain_hunt_rows
}

test "a line of one row is just rounds" {
  expect figures(weave(snap([4]), Options {})) == ["123456"]
}

// With a bell fixed in third place, two bells can be ordered in 2 ways and three in 6.
test "a bell that stays in third place leaves twelve orders, and all are used before any repeats" {
  whole = weave(straight(2, 13), as_drawn)
  expect whole.comes_round() and whole.repeat_count() == 0
  expect weave(straight(2, 20), as_drawn).repeat_count() == 7
}

test "a bell that stays in second place leaves 24 orders, and the search finds them all" (
  texture: Texture,
) {
  plait = weave(straight(1, 25), Options { ..as_drawn, texture })
  expect plait.comes_round() and plait.repeat_count() == 0
}

test "rows are added only when that's allowed, and no more than the way home takes" {
  line = snap([0, 1, 2, 3])
  expect weave(line, as_drawn).rows.size == 4
  plait = weave(line, Options {})
  expect plait.comes_round() and plait.path_of(1) == [0, 1, 2, 3, 2, 1, 0]
}

// Ringing a change twice undoes it, so an even number of these gets home.
fn crosses(count: Size) -> List<Change> { List.filled(count, Change.all_cross) }

test "added rows are left off if they aren't wanted, don't get home, or number over eight" {
  expect accept(snap([0, 1]), crosses(2), Options {}).rows.size == 3
  expect accept(snap([0, 1]), crosses(2), as_drawn).rows.size == 2
  expect accept(snap([0, 1]), crosses(3), Options {}).rows.size == 2
  expect accept(snap([0, 1, 0]), crosses(10), Options {}).rows.size == 11
  expect accept(snap([0, 1]), crosses(10), Options {}).rows.size == 2
}

// `weave` mends a bad proposal without a word, so this is what would notice a slip in the search.
test "the search proposes nothing that has to be mended, and judges its weave truly" (
  first: Place,
  rest: List<Place>,
  options: Options,
) {
  line = snap([first] + rest[..min(rest.size, 60)])
  plait = weave(line, options)
  changes = propose(line, options)
  expect plait.rows.size == changes.size + 1
  for i, change in changes { expect plait.rows[i + 1] == plait.rows[i].after(change) }

  if line.places.size == 1 { return }
  proposal = attempt(line, options, 0).best
  rung = Plait.along(line, proposal.changes)
  expect proposal.flaws == Flaws {
    repeats: rung.repeat_count(),
    is_unfinished: not rung.comes_round(),
    length: rung.rows.size - 1,
  }
}

test "a later attempt steps around a repeat that the first one walks into" {
  line = snap(straight(3, 11).places + [4, 3, 2] + straight(1, 9).places)
  expect attempt(line, Options {}, 0).best.flaws.repeats == 1
  expect weave(line, Options {}).repeat_count() == 0
}

test "long wandering lines come round with no repeats" {
  for seed in 0..30 {
    options = Options { texture: Texture.all[seed % 3], weave_number: u16(seed) }
    plait = weave(wander(seed, 61), options)
    expect plait.comes_round() and plait.repeat_count() == 0
    expect plait.rows.size <= 61 + max_added_rows
  }
}

test "each texture moves the bells in its own way" {
  line = wander(1, 40)
  (flowing, dodging, calm) = (paths(line, :flowing), paths(line, :dodging), paths(line, :calm))
  expect count_turns(dodging) > 2 * count_turns(flowing)
  expect count_steps(calm) * 3 < count_steps(flowing) * 2
}

fn paths(line: Line, texture: Texture) -> List<List<Place>> {
  plait = weave(line, Options { texture })
  rounds.bells.map(bell => plait.path_of(bell))
}

fn count_steps(paths: [List<Place>]) -> Int {
  var count = 0
  for path in paths {
    for i in 1..path.size { count += (path[i] - path[i - 1]).abs() }
  }

  count
}

fn count_turns(paths: [List<Place>]) -> Int {
  var count = 0
  for path in paths {
    for i in 2..path.size {
      if path[i] == path[i - 2] and path[i] != path[i - 1] { count += 1 }
    }
  }

  count
}

// The slow model, which tries every weave. It gives the fewest repeats, and whether the best weave
// with that many fails to come round.
fn least_flaws(line: Line, edit rows: List<Row>) -> (Int, Bool) {
  if rows.size == line.places.size {
    is_finished = rows.last() == rounds
    repeats = rows.size - Set.of(rows.map(row => row.figures())).size
    return (if is_finished { repeats - 1 } else { repeats }, not is_finished)
  }

  var least = (rows.size + line.places.size, true)
  for change in Change.all {
    next = rows[rows.size - 1].after(change)
    if next.bells[line.places[rows.size]] != line.bell() { continue }
    rows.push(next)
    flaws = least_flaws(line, edit rows)
    if flaws < least { least = flaws }
    _ = rows.pop()
  }

  least
}

test "on short lines, the search does as well as trying every weave" {
  set_time_limit(2m)
  for seed in 0..120 {
    line = wander(seed, 2 + seed % 7)
    plait = weave(line, Options { ..as_drawn, texture: Texture.all[seed % 3] })
    var rows: List<Row> = [rounds]
    expect (plait.repeat_count(), not plait.comes_round()) == least_flaws(line, edit rows)
  }
}

// The fewest rows that every bell needs to get back to its own place.
fn farthest_from_home(row: Row) -> Int {
  var farthest = 0
  for place, bell in row.bells { farthest = max(farthest, (bell - 1 - place).abs()) }
  farthest
}

// The rows that can come next. Past the line's end, any change will do. With the tenor behind, they
// are just those that have it as far back as any does.
fn next_rows(line: Line, rows: [Row], is_tenor_behind: Bool) -> List<Row> {
  var found = Change.all.map(change => rows[rows.size - 1].after(change))
  if line.places.get(rows.size) is some(place) {
    found.retain(row => row.bells[place] == line.bell())
  }

  if not is_tenor_behind { return found }
  farthest = found.map(row => row.place_of(6)).max()
  found.filter(row => row.place_of(6) == farthest)
}

// The slow model for added rows. It tries every way of going on from `rows` to rounds, in just
// `rows_left` more rows and with no repeat.
fn can_get_home(line: Line, is_tenor_behind: Bool, edit rows: List<Row>, rows_left: Int) -> Bool {
  for next in next_rows(line, rows, is_tenor_behind) {
    if farthest_from_home(next) >= rows_left { continue }
    if rows_left == 1 { return true }
    if rows.has(next) { continue }
    rows.push(next)
    is_found = can_get_home(line, is_tenor_behind, edit rows, rows_left - 1)
    _ = rows.pop()
    if is_found { return true }
  }

  false
}

fn fewest_rows_home(line: Line, is_tenor_behind: Bool = false) -> Int? {
  var rows: List<Row> = [rounds]
  for row_count in line.places.size..=line.places.size + 8 {
    if can_get_home(line, is_tenor_behind, edit rows, row_count - 1) { return row_count }
  }

  none
}

// Every legal line of this many rows.
fn all_lines(row_count: Int) -> List<List<Place>> {
  if row_count == 1 { return [[0], [1], [2], [3], [4], [5]] }
  var lines = List<List<Place>>()
  for start in all_lines(row_count - 1) {
    end = start[start.size - 1]
    for place in max(end - 1, 0)..=min(end + 1, 5) { lines.push(start + [place]) }
  }

  lines
}

test "every line of up to seven rows gets home with no repeat, in as few rows as any weave could" {
  set_time_limit(2m)
  for places in all_lines(each(2..=7)) {
    line = snap(places)
    row_count = fewest_rows_home(line) else panic("a short line can get home with no repeat")
    for texture in Texture.all {
      plait = weave(line, Options { texture })
      expect plait.comes_round() and plait.repeat_count() == 0 and plait.rows.size == row_count
    }
  }
}

test "with the tenor behind, a line of up to seven rows gets home as soon as any true weave could" {
  set_time_limit(2m)
  for places in all_lines(each(2..=7)) {
    line = snap(places)
    row_count = fewest_rows_home(line, is_tenor_behind: true)
    for texture in Texture.all {
      plait = weave(line, Options { ..tenor_behind, texture })
      is_flawless = plait.comes_round() and plait.repeat_count() == 0
      expect (if is_flawless { some(plait.rows.size) } else { none }) == row_count
    }
  }
}

test "the tenor is as far back as the line lets it be, in every row" (
  first: Place,
  rest: List<Place>,
  options: Options,
) {
  line = snap([first] + rest[..min(rest.size, 60)])
  rows = weave(line, Options { ..options, is_tenor_behind: true }).rows
  for i in 1..rows.size { expect next_rows(line, rows[..i], true).has(rows[i]) }
}

test "keeping the tenor behind can make the way home longer" {
  texture = Texture.all[each(0..3)]
  (line, with_it, without) = each((snap([0, 1, 2, 3]), 8, 7), (snap([1, 2, 3, 2]), 6, 5))
  plait = weave(line, Options { ..tenor_behind, texture })
  expect plait.comes_round() and plait.repeat_count() == 0 and plait.rows.size == with_it
  expect plait.rows.all(row => row.bells[5] == 6)
  expect weave(line, Options { texture }).rows.size == without
}

test "a bell that stays in third place leaves four orders in front of the tenor" (
  texture: Texture,
) {
  plait = weave(straight(2, 16), Options { ..tenor_behind, texture })
  expect plait.rows.size == 16 and plait.comes_round() and plait.repeat_count() == 11
  expect figures(plait).all(row => row is "123456" | "213456" | "123546" | "213546")
}

test "no row is added to a line that a later attempt brings home by itself" {
  line = snap([3, 4, 4, 4, 4, 4, 4, 3])
  expect attempt(line, Options { texture: :dodging }, 0).best.changes.size == 8
  plait = weave(line, Options { texture: :dodging })
  expect plait.comes_round() and plait.repeat_count() == 0 and plait.rows.size == 8
}

// Backtracks, for up to `budget` rows, in search of a weave that rings no order twice.
fn can_avoid_repeats(line: Line, edit rows: List<Row>, edit budget: Int) -> Bool {
  if rows.size == line.places.size { return true }
  if budget == 0 { return false }
  budget -= 1
  for change in Change.all {
    next = rows[rows.size - 1].after(change)
    if next.bells[line.places[rows.size]] != line.bell() { continue }
    if rows.size == line.places.size - 1 and next == rounds { return true }
    if rows.has(next) { continue }
    rows.push(next)
    if can_avoid_repeats(line, edit rows, edit budget) { return true }
    _ = rows.pop()
  }

  false
}

// A bell that lingers in the middle leaves the others very few orders, so these are the hard lines.
fn linger(seed: Int) -> Line {
  var dice = random.new(seed), places = List<Place>()
  for _ in 0..4 {
    places.extend(List.filled(Size(1 + dice.below(12)), 1 + dice.below(4)))
  }

  snap(places)
}

test "on cramped lines, a slower search that backtracks can't avoid the repeats either" {
  set_time_limit(2m)
  var flawed_count = 0
  for seed in 0..120 {
    line = linger(seed)
    plait = weave(line, Options { ..as_drawn, texture: Texture.all[seed % 3] })
    if plait.repeat_count() == 0 { continue }
    flawed_count += 1
    var rows: List<Row> = [rounds], budget = 10_000
    expect not can_avoid_repeats(line, edit rows, edit budget)
  }

  expect flawed_count >= 10
}

test "allowing added rows never costs a repeat, or lengthens a plait that was as good without them" {
  set_time_limit(2m)
  var home_count = 0
  for seed in 0..120 {
    line = there_and_back(if seed % 2 == 0 { linger(seed) } else { wander(seed, 3 + seed % 11) })
    options = Options { texture: Texture.all[seed % 3], weave_number: u16(seed % 5) }
    (on, off) = (weave(line, options), weave(line, Options { ..options, brings_home: false }))
    expect on.repeat_count() <= off.repeat_count()
    if off.comes_round() and on.repeat_count() == off.repeat_count() {
      expect on.comes_round() and on.rows.size == off.rows.size
      home_count += 1
    }
  }

  expect home_count >= 60
}

// The line, and then the straightest way back to where it began.
fn there_and_back(line: Line) -> Line {
  steps = (line.places[line.places.size - 1] - line.places[0]).abs()
  snap(line.places + List.filled(Size(steps), line.places[0]))
}
