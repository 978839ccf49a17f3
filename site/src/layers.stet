// How both searches keep their partial weaves. There's a layer of steps for each row, and each step
// points to the one before it, so weaves that begin alike share those steps.
import ./row { Change }

// The last row of a partial weave, and the change that led to it. `parent` is where the step before
// it is, in the layer above. `repeats` and `cost` are for the whole weave so far.
pub data Step { order: Int, change: Change, parent: Int, repeats: Int, cost: Int }

// Visits each step of the weave that ends at this position in the last layer, from there back to
// the first row.
pub fn walk_back(layers: [List<Step>], end: Int, visit: fn(Step)) {
  var position = end
  for _, layer in reverse layers {
    visit(layer[position])
    position = layer[position].parent
  }
}

// The changes that lead from the first row to a step which is just below the last layer.
pub fn changes_to(tip: Step, layers: [List<Step>]) -> List<Change> {
  var changes: List<Change> = [tip.change]
  walk_back(layers[1..], tip.parent, step => changes.push(step.change))
  changes.reversed()
}

test "a weave is traced by its parents, and no change leads to its first row" {
  first = Step { order: 0, change: :hold_16, parent: 0, repeats: 0, cost: 0 }
  layers: List<List<Step>> = [
    [first],
    [Step { ..first, order: 1, change: :hold_12 }, Step { ..first, order: 2, change: :hold_14 }],
  ]
  var orders = List<Int>()
  walk_back(layers, 1, step => orders.push(step.order))
  expect orders == [2, 0]
  expect changes_to(Step { ..first, change: :hold_56, parent: 1 }, layers) == [:hold_14, :hold_56]
  expect changes_to(layers[1][0], layers[..1]) == [:hold_12]
}
