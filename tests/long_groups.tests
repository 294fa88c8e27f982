// A group that a few selections can describe mustn't be listed combination by combination.
import editions { Dimension, Tree, choice, describe, node, only, when }
import ./samples { add_up, switches }

// Each model has an extra of its own, which adds 10 to its price. The model is declared last.
fn catalog(count: Size) -> Tree<Int> {
  model = Dimension { name: "model", options: List.filled_by(count, at => "m{at}") }
  offers = List.filled_by(count, at => when(["m{at}"], [only("extra{at}", ["y"], [node(10)])]))
  Tree(switches("extra", count) + [model], node(100, [choice("model", offers)]))
}

test "a model's price doesn't list the extras of the other models" {
  groups = catalog(12).fold(0, add_up).groups()
  expect groups.map(group => (group.answer, group.selections.size)) == [(100, 12), (110, 12)]
  expect groups[1].selections.map(describe) == List.filled_by(12, at => "model=m{at}, extra{at}=y")
}
