// The search for the other five bells' paths.
//
// It goes down the line a row at a time, and keeps the best way that it knows of reaching each
// order. That never loses an order that can be reached, but it can walk into a repeat that another
// way would have missed. So a flawed weave is tried again a few times, with more left to chance.
//
// Careful: a link holds no rows, so every link that has been shared depends on just what this
// finds. That takes in each number here and in options.stet and texture.stet, the way that ties are
// broken, the order of the changes and the numbering of the orders, and the order of the dice
// rolls. link.tests checks that links open the rows that they always have.
import random
import ./layers { Step, changes_to, walk_back }
import ./line { Line, has_steps }
import ./options { Options }
import ./orders { order_after, order_count, rounds_order }
import ./plait { Plait }
import ./row { Change }

// Six changes can bring any order back to rounds. The other two leave room to step around a repeat.
pub const max_added_rows = 8

// A short line has few ways home, so it takes more tries to hit on the best. They cost little.
// The same goes for any line when two bells are held.
fn max_attempts(line: Line, options: Options) -> Int {
  max(8, 128 / line.places.size) * (if options.holds_two_bells(line.bell()) { 3 } else { 1 })
}

pub fn weave(line: Line, options: Options) -> Plait {
  claim every i, place in line.places { result.rows[i].bells[place] == line.bell() }
  claim adds_rows_fairly(result, line, options.brings_home)
  claim if options.is_tenor_behind { result.keeps_tenor_behind(line, result.rows.size) }

  accept(line, propose(line, options), options)
}

// At most eight rows follow the line, and any that do are wanted and end in the starting order.
spec fn adds_rows_fairly(plait: Plait, line: Line, brings_home: Bool) -> Bool {
  added = plait.rows.size - line.places.size
  added == 0
    or (1 <= added <= 8
      and brings_home
      and plait.rows[plait.rows.size - 1].bells == [1, 2, 3, 4, 5, 6])
}

// Rings what the search proposed. If the rows that it added break a rule, they're left off.
fn accept(line: Line, proposed: [Change], options: Options) -> Plait {
  spec whole = Plait.along(line, proposed, options.is_tenor_behind)
  claim adds_rows_fairly(result, line, options.brings_home)
  claim every i, place in line.places { result.rows[i].bells[place] == line.bell() }
  claim if options.is_tenor_behind { result.keeps_tenor_behind(line, result.rows.size) }
  claim if adds_rows_fairly(whole, line, options.brings_home) { result == whole }

  plait = Plait.along(line, proposed, options.is_tenor_behind)
  added = plait.rows.size - line.places.size
  if added == 0 or (options.brings_home and added <= max_added_rows and plait.comes_round()) {
    return plait
  }

  Plait.along(line, proposed[..line.places.size - 1], options.is_tenor_behind)
}

// What a weave is judged by, most important first. Less is better, and false is less than true.
data Flaws { repeats: Int, is_unfinished: Bool, length: Int }
Flaws is Ordered

data Proposal { changes: List<Change>, flaws: Flaws }

// No weave of the line has fewer flaws than `ideal`, so there's no point in trying for one.
data Attempt { best: Proposal, ideal: Flaws }

fn propose(line: Line, options: Options) -> List<Change> {
  if not has_steps(line.places) { return [] }
  first = attempt(line, options, 0)
  var best = first.best
  for number in 1..max_attempts(line, options) {
    if best.flaws <= first.ideal { break }
    other = attempt(line, options, number).best
    if other.flaws < best.flaws { best = other }
  }

  best.changes
}

fn attempt(line: Line, options: Options, number: Int) -> Attempt {
  var search = Search(options, number)
  last = line.places.size - 1
  for i in 1..=last {
    search.advance(line.changes_into(i, options.is_tenor_behind), may_finish: i == last)
  }

  var best = search.best_so_far()
  for added in 1..=(if options.brings_home { max_added_rows } else { 0 }) {
    if not best.flaws.is_unfinished { break }
    search.advance(line.changes_into(last + added, options.is_tenor_behind), may_finish: true)
    longer = search.best_so_far()
    if longer.flaws < best.flaws { best = longer }
  }

  Attempt { best, ideal: search.ideal_flaws(last) }
}

type Search {
  // There's a layer for each row, with at most one step for each order.
  layers: List<List<Step>>,

  // How awkward each change is after each other one.
  awkwardness: List<List<Int>>,

  // The options' own, and more at each attempt.
  max_whim: Int,
  dice: random.Rng,
}

fn Search.new(options: Options, attempt_number: Int) -> Search {
  start = Step { order: rounds_order, change: :hold_16, parent: 0, repeats: 0, cost: 0 }
  Search {
    layers: [[start]],
    awkwardness: options.texture.awkwardness_table(),
    max_whim: options.max_whim() + 8 * attempt_number,
    dice: random.stream(options.weave_number, attempt_number),
  }
}

// Adds a row, by trying each allowed change after each step of the last layer.
fn Search.advance(edit self, allowed: [Change], may_finish: Bool = false) {
  depth = @layers.size - 1
  var whims = List<Int>()
  for _ in allowed { whims.push(@dice.below(@max_whim + 1)) }

  var best: List<Step?> = List.filled(order_count, none)
  var heard_by = List.filled(order_count, -1)
  for parent, from in @layers[depth] {
    // Each partial weave writes its own position at the orders that it has rung.
    walk_back(@layers, parent, step => { heard_by[step.order] = parent })
    for i, change in allowed {
      order = order_after(from.order, change)
      is_repeat = heard_by[order] == parent and not (may_finish and order == rounds_order)
      repeats = from.repeats + (if is_repeat { 1 } else { 0 })
      cost = from.cost + @awkwardness[Int(from.change)][Int(change)] + whims[i]
      if best[order] is some(rival) and (rival.repeats, rival.cost) <= (repeats, cost) { continue }
      best[order] = Step { order, change, parent, repeats, cost }
    }
  }

  @layers.push(best.filter_map(step => step))
}

fn Search.best_so_far(self) -> Proposal {
  last = @layers.size - 1
  tip = @layers[last].min_by(step => (step.repeats, step.order != rounds_order, step.cost))
    else panic("every step of a line has a change")

  flaws = Flaws { repeats: tip.repeats, is_unfinished: tip.order != rounds_order, length: last }
  Proposal { changes: changes_to(tip, @layers[..last]), flaws }
}

// No repeats, and home in the first row from the line's last in which rounds can be reached at all.
fn Search.ideal_flaws(self, last: Int) -> Flaws {
  added = @layers[last..].find_where(layer => layer.any(step => step.order == rounds_order))
  Flaws { repeats: 0, is_unfinished: added is none, length: last + (added else 0) }
}
