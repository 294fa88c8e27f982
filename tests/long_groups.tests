// A group that a few selections can describe mustn't be listed combination by combination.
import editions { Dimension, Part, Rule, Tree, choice, describe, node, only, when }
import random { Rng }
import ./samples { add_up, needs, switches }

// Each model has an extra of its own, which adds 10 to its price. The model is declared last.
fn catalog(count: Size, rules: List<Rule> = []) -> Tree<Int> {
  model = Dimension { name: "model", options: List.filled_by(count, at => "m{at}") }
  offers = List.filled_by(count, at => when(["m{at}"], [only("extra{at}", ["y"], [node(10)])]))
  Tree(switches("extra", count) + [model], node(100, [choice("model", offers)]), rules)
}

test "a model's price doesn't list the extras of the other models" {
  groups = catalog(12).fold(0, add_up).groups()
  expect groups.map(group => (group.answer, group.selections.size)) == [(100, 12), (110, 12)]
  expect groups[1].selections.map(describe) == List.filled_by(12, at => "model=m{at}, extra{at}=y")
}

test "nor does it if rules tie the extras together" {
  rules = List.filled_by(10, at => needs("r{at}", "extra{2 * at}", "extra{2 * at + 1}"))
  groups = catalog(20, rules).fold(0, add_up).groups()
  expect groups.map(group => (group.answer, group.selections.size)) == [(100, 20), (110, 20)]
  expect groups[1].selections.map(describe) == List.filled_by(20, at => "model=m{at}, extra{at}=y")
}

type Growth = bushy | wide | chain

// Nested choices that lead to `count` prices from 0 to 2. Each adds a dimension of its own.
fn decisions(
  count: Size,
  growth: Growth,
  edit dimensions: List<Dimension>,
  edit rng: Rng,
) -> Part<Int> {
  if count < 2 { return node(rng.below(3)) }

  width = min(count, 2 + rng.below(if growth == :wide { 30 } else { 2 }))
  var shares = List.filled(width, Size(1))
  for _ in width..count {
    shares[if growth == :chain { 0 } else { rng.below(width) }] += 1
  }

  rng.shuffle(edit shares)

  name = "d{dimensions.size}"
  dimensions.push(Dimension { name, options: List.filled_by(width, at => "{at}") })
  choice(name, List.filled_by(width, at => {
    when(["{at}"], [decisions(shares[at], growth, edit dimensions, edit rng)])
  }))
}

test "nested choices give no group longer than the tree, however they're declared" {
  var rng = random.new(u64(each(0..10))), dimensions = List<Dimension>()
  root = decisions(120, each(Growth.all), edit dimensions, edit rng)
  rng.shuffle(edit dimensions)
  tree = Tree(dimensions, root)
  answers = tree.fold(0, add_up)

  // The limit makes this fail quickly where `groups` would run out of memory.
  listed = answers.distinct().map(answer => answers.selections(answer, tree.node_count() + 1))
  for selections in listed { expect selections.size <= tree.node_count() }
  expect answers.groups().map(group => group.selections) == listed
}

test "the declared order stays if the deciding dimensions seldom matter" {
  // s8 and s9 can each make the other irrelevant, but only count if the first eight are all alike.
  var parts = List.filled_by(8, at => only("s{at}", ["y"], [node(1)]))
  for option in ["n", "y"] {
    var rare = only("s8", ["y"], [only("s9", ["y"], [node(1)])])
    for at in 0..8 { rare = only("s{at}", [option], [rare]) }
    parts.push(rare)
  }

  parity = Tree(switches("s", 10), node(0, parts)).fold(0, (a, b, c) => add_up(a, b, c) % 2)
  expect parity.groups().map(group => group.selections.size) == [130, 130]
}
