// A group that a few selections can describe mustn't be listed combination by combination.
import editions { Dimension, Group, Part, Rule, Tree, choice, describe, node, only, requires, when }
import random { Rng }
import ./model { full_selections, model_edition, random_switching }
import ./samples {
  add_up, checksum, folded_in_random_order, having, leaves, needs, picks, switches,
}

// Each model has an extra of its own, which adds 10 to its price. The model is declared last.
fn catalog(count: Size, rules: List<Rule> = []) -> Tree<Int> {
  model = Dimension { name: "model", options: List.filled_by(count, at => "m{at}") }
  offers = List.filled_by(count, at => when(["m{at}"], [only("extra{at}", ["y"], [node(10)])]))
  Tree(switches("extra", count) + [model], node(100, [choice("model", offers)]), rules)
}

test "a model's price doesn't list the extras of the other models" {
  groups = catalog(12).fold(0, add_up).groups()
  expect groups.map(group => (group.answer, group.selections.size)) == [(100, 12), (110, 12)]
  expect groups[1].selections.map(describe) == List.filled_by(12, at => "model=m{at}, extra{at}=y")
}

test "a model's price doesn't list other models' extras, even if rules tie the extras together" {
  rules = List.filled_by(10, at => needs("r{at}", "extra{2 * at}", "extra{2 * at + 1}"))
  groups = catalog(20, rules).fold(0, add_up).groups()
  expect groups.map(group => (group.answer, group.selections.size)) == [(100, 20), (110, 20)]
  expect groups[1].selections.map(describe) == List.filled_by(20, at => "model=m{at}, extra{at}=y")
}

type Growth = bushy | wide | chain

// Nested choices that lead to `count` prices from 0 to 2. Each adds a dimension of its own.
fn decisions(
  count: Size,
  growth: Growth,
  edit dimensions: List<Dimension>,
  edit rng: Rng,
) -> Part<Int> {
  if count < 2 { return node(rng.below(3)) }

  width = min(count, 2 + rng.below(if growth == :wide { 30 } else { 2 }))
  var shares = List.filled(width, Size(1))
  for _ in width..count {
    shares[if growth == :chain { 0 } else { rng.below(width) }] += 1
  }

  rng.shuffle(edit shares)

  name = "d{dimensions.size}"
  dimensions.push(Dimension { name, options: List.filled_by(width, at => "{at}") })
  choice(name, List.filled_by(width, at => {
    when(["{at}"], [decisions(shares[at], growth, edit dimensions, edit rng)])
  }))
}

test "nested choices give no group longer than the tree, however they're declared" {
  var rng = random.new(u64(each(0..10))), dimensions = List<Dimension>()
  root = decisions(120, each(Growth.all), edit dimensions, edit rng)
  rng.shuffle(edit dimensions)
  tree = Tree(dimensions, root)
  answers = tree.fold(0, add_up)

  // The limit makes this fail quickly where `groups` would run out of memory.
  listed = answers.distinct().map(answer => answers.selections(answer, tree.node_count() + 1))
  for selections in listed { expect selections.size <= tree.node_count() }
  expect answers.groups().map(group => group.selections) == listed
}

test "the declared order stays if the deciding dimensions seldom matter" {
  // s8 and s9 can each make the other irrelevant, but only count if the first eight are all alike.
  var parts = List.filled_by(8, at => only("s{at}", ["y"], [node(1)]))
  for option in ["n", "y"] {
    var rare = only("s8", ["y"], [only("s9", ["y"], [node(1)])])
    for at in 0..8 { rare = only("s{at}", [option], [rare]) }
    parts.push(rare)
  }

  parity = Tree(switches("s", 10), node(0, parts)).fold(0, (a, b, c) => add_up(a, b, c) % 2)
  expect parity.groups().map(group => group.selections.size) == [130, 130]
}

// Each extra is sold with about half of 40 models. Which sets of extras some model has would take
// millions of nodes to say without the model.
fn extras_by_model() -> Tree<Text> {
  var rng = random.new(1)
  model = Dimension { name: "model", options: List.filled_by(40, at => "m{at}") }
  extras = switches("extra", 60)
  rules = extras.map(
    each => requires(
      each.name,
      picks("{each.name}=y"),
      List.filled_by(40, _ => ("model", "m{rng.below(40)}")),
    )
  )
  Tree(
    [model] + extras,
    node("root", extras.map(each => only(each.name, ["y"], leaves("extra")))),
    rules,
  )
}

test "a model that limits many extras isn't spelled out in a group that only they decide" {
  set_time_limit(120s)
  answers = having("extra", extras_by_model())
  groups = answers.groups()
  expect groups.map(group => group.selections.size) == [1, 60]
  for group in groups {
    for selection in group.selections {
      expect selection.all(pick => pick.0 != "model")
      expect answers.select(selection).distinct() == [group.answer]
    }
  }
}

// How many selections it takes to split a table of switches in their declared order.
fn declared_length(is_met: [Bool]) -> Int {
  if is_met.size == 1 { return Int(is_met[0]) }
  (off, on) = (is_met[..is_met.size / 2], is_met[is_met.size / 2..])
  if off == on { declared_length(off) } else { declared_length(off) + declared_length(on) }
}

test "a long group is only ever shortened, and alike whatever the order of questions" {
  var rng = random.new(1), shortened = 0, kept = 0
  for seed in 0..20 {
    tree = Tree(switches("s", 11), node("a", List.filled_by(7, _ => random_switching(3, edit rng))))
    answers = tree.fold("a", checksum)
    shuffled = folded_in_random_order(tree, checksum, u64(seed))
    expect answers.groups() == shuffled.groups()

    table =
      full_selections(tree.dimensions()).map(full => model_edition(tree, full).fold("a", checksum))
    for Group { answer, selections } in answers.groups() {
      usual = declared_length(table.map(each => each == answer))
      expect if usual <= 100 { selections.size == usual } else { selections.size <= usual }
      if selections.size < usual {
        shortened += 1
      } else if usual > 100 {
        kept += 1
        expect answers.selections(answer, 101) == selections.first_items(101)
      }

      expect shuffled.selections(answer, max(selections.size, 100) + 1) == selections
      for limit in [100, 101, selections.size] {
        expect answers.selections(answer, limit) == shuffled.selections(answer, limit)
        expect answers.selections(answer, limit).size == limit
          or answers.selections(answer, limit) == selections
      }
    }
  }

  expect shortened > 2 and kept > 2
}
