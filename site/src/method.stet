// The search for a method's lead, which is judged by the whole course that it gives.
//
// Which rows will repeat in later leads depends on where a lead ends. So this weaves the course's
// last lead, which ends in rounds, from each order that it could start in. That order settles how
// many leads there are and which orders are of one family, so repeats can be counted row by row.
// Every start gets a quick try, and in each later heat the most promising get a more careful one.
//
// Careful: a link holds no rows, so every link that has been shared depends on just what this
// finds. That takes in each number here and in options.stet and texture.stet, the way that ties are
// broken, the order of the changes and the numbering of the orders, and the order of the dice
// rolls. link.tests checks that links open the rows that they always have.
import random
import ./layers { Step, changes_to, walk_back }
import ./line { Line, has_steps }
import ./options { Options }
import ./orders { families, order_after, order_count, rounds_order }
import ./row { Change }

// Each heat has this many times fewer starts than the last, and keeps as many times more weaves.
const narrowing = 4
const heat_count = 4

// How many partial weaves the first heat keeps. A step of a line allows at most seven changes, so
// for up to five rows that's all of them. With two bells held there are a fifth as many starts,
// and the time that's saved goes to keeping more.
fn first_width(line: Line, options: Options) -> Int {
  if line.places.size <= 5 { return 7.pow(4) }
  max(2, 128 / line.places.size) * (if options.holds_two_bells(line.bell()) { 5 } else { 1 })
}

// What a course is judged by, most important first. Less is better.
data Flaws { repeats: Int, leads_short_of_six: Int, cost: Int }
Flaws is Ordered

fn Flaws.lead_count(self) -> Int { 6 - @leads_short_of_six }

data Proposal { start: Int, lead: List<Change>, flaws: Flaws }

pub fn propose_lead(line: Line, options: Options) -> List<Change> {
  if has_steps(line.places) { best_proposal(line, options).lead } else { [] }
}

fn best_proposal(line: Line, options: Options) -> Proposal {
  search = Search(line, options)
  var starts = search.starts(), width = first_width(line, options)
  var best = search.weave_from(starts[0], width)
  for _ in 0..heat_count {
    var heat = starts.map(start => search.weave_from(start, width))
    for proposal in heat {
      if proposal.flaws < best.flaws { best = proposal }
    }

    // Fewer leads can only win by having fewer repeats.
    heat.retain(
      other => best.flaws.repeats > 0 or other.flaws.lead_count() >= best.flaws.lead_count()
    )
    heat.sort_by(other => (rows_to_mend(other.flaws, best.flaws), other.flaws))
    heat.truncate(starts.size.ceil_div(narrowing))
    starts = heat.map(proposal => proposal.start)
    width *= narrowing
  }

  best
}

// How many rows of a lead would have to stop repeating, for it to win on repeats or on leads.
fn rows_to_mend(flaws: Flaws, best: Flaws) -> Int {
  allowed = if flaws.lead_count() > best.lead_count() { best.repeats } else { best.repeats - 1 }
  (flaws.repeats - allowed).ceil_div(flaws.lead_count())
}

// A change that the line allows, and what chance adds to its cost.
data Choice { change: Change, whim: Int }

type Search {
  // There's a list for each step of the line.
  choices: List<List<Choice>>,

  // For each row and each order, whether the rest of the line can take that order to rounds.
  can_get_home: List<List<Bool>>,

  // How awkward each change is after each other one.
  awkwardness: List<List<Int>>,
}

fn Search.new(line: Line, options: Options) -> Search {
  last = line.places.size - 1
  var dice = random.new(options.weave_number), choices = List.filled(last, List<Choice>())
  var can_get_home = List.filled(line.places.size, List.filled(order_count, false))
  can_get_home[last][rounds_order] = true
  for row in reverse 0..last {
    for change in line.changes_into(row + 1, options.is_tenor_behind) {
      choices[row].push(Choice { change, whim: dice.below(options.max_whim() + 1) })
      for order in 0..order_count {
        if can_get_home[row + 1][order_after(order, change)] { can_get_home[row][order] = true }
      }
    }
  }

  Search { choices, can_get_home, awkwardness: options.texture.awkwardness_table() }
}

fn Search.starts(self) -> List<Int> {
  List.filled_by(order_count, order => order).filter(order => @can_get_home[0][order])
}

// Goes down the line a row at a time, and keeps up to `width` partial weaves. A step's `repeats`
// counts the rows whose family this lead has already rung, and each costs a repeat in every lead.
fn Search.weave_from(self, start: Int, width: Int) -> Proposal {
  family_of = families(start)
  var layers: List<List<Step>> = [
    [Step { order: start, change: :all_cross, parent: 0, repeats: 0, cost: 0 }],
  ]
  var heard_by = List.filled(order_count, -1)
  for _ in 1..@choices.size {
    layers.push(thinned(@next_steps(layers, family_of, edit heard_by), width))
  }

  lead_count = family_of.count(family => family == family_of[rounds_order])
  proposals = @next_steps(layers, family_of, edit heard_by).map(tip => {
    lead = changes_to(tip, layers)
    join_cost = @awkwardness[Int(tip.change)][Int(lead[0])]
    flaws = Flaws {
      repeats: lead_count * tip.repeats,
      leads_short_of_six: 6 - lead_count,
      cost: lead_count * tip.cost + (lead_count - 1) * join_cost,
    }

    Proposal { start, lead, flaws }
  })

  proposals.min_by(proposal => proposal.flaws) else panic("every step that's kept can get home")
}

// Every way of adding a row that can still get home. Each partial weave writes a mark of its own in
// `heard_by`, at the families that it has rung.
fn Search.next_steps(
  self,
  layers: [List<Step>],
  family_of: [Int],
  edit heard_by: [Int],
) -> List<Step> {
  row = layers.size - 1
  is_lead_end = row + 1 == @choices.size
  var steps = List<Step>()
  for parent, from in layers[row] {
    mark = parent * @choices.size + row
    walk_back(layers, parent, step => { heard_by[family_of[step.order]] = mark })
    for Choice { change, whim } in @choices[row] {
      order = order_after(from.order, change)
      if not @can_get_home[row + 1][order] { continue }
      is_repeat = heard_by[family_of[order]] == mark and not is_lead_end
      repeats = from.repeats + (if is_repeat { 1 } else { 0 })
      awkwardness = if row == 0 { 0 } else { @awkwardness[Int(from.change)][Int(change)] }
      steps.push(Step { order, change, parent, repeats, cost: from.cost + awkwardness + whim })
    }
  }

  steps
}

// If there are too many steps, this keeps the best, and for variety just one for each order.
fn thinned(take steps: List<Step>, width: Int) -> List<Step> {
  if steps.size <= width { return steps }
  steps.sort_with((a, b) => a.repeats < b.repeats or (a.repeats == b.repeats and a.cost < b.cost))
  var kept = List<Step>()
  for step in steps {
    if kept.size == width { break }
    if not kept.any(other => other.order == step.order) { kept.push(step) }
  }

  kept
}
