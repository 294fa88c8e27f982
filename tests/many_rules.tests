// A hundred dimensions with simple rules, however those are declared.
import editions { Dimension, Tree, choice, node, only, requires, when }
import random
import ./samples {
  count_node, described, feature_rules, having, leaves, needs, optional_nodes, picks, switches,
}

test "fifty extras that each need a base of their own" {
  set_time_limit(120s)
  rules = List.filled_by(50, at => needs("extra{at}", "extra{at}", "base{at}"))
  parts = List.filled_by(
    50,
    at => only<Text>("extra{at}", ["y"], [choice("base{at}", [when(["y"], [node("Part {at}")])])]),
  )
  tree = Tree(switches("base", 50) + switches("extra", 50), node("root", parts), rules)

  for made in [tree, tree.prune(), tree.push_down()] {
    expect made.fold(0, count_node).distinct() == List.filled_by(51, at => at + 1)
    expect described(having("Part 6", made)) == ["extra6=n", "extra6=y"]
    expect made.select(picks("extra6=y")).dimensions()[6]
      == Dimension { name: "base6", options: ["y"] }
  }
}

test "a chain of 99 rules, in its own order or shuffled" {
  var dimensions = switches("s", 100), rng = random.new(1)
  if each(false, true) { rng.shuffle(edit dimensions) }
  tree =
    Tree(dimensions, node("root"), List.filled_by(99, at => needs("r{at}", "s{at}", "s{at + 1}")))

  expect tree.edition(picks("s0=y")).label == "root"
  expect tree.select(picks("s39=y s42=n")) fails :forbidden(["r39", "r40", "r41"])
  blamed = {
    _ = tree.select(picks("s0=y s99=n"))
    List<Text>()
  } catch :forbidden(names) {
    names
  }

  expect blamed == tree.rules().map(rule => rule.name)
}

test "any forest of rules is quick, however it's shuffled" {
  set_time_limit(120s)
  var rng = random.new(u64(each(0..5))), dimensions = switches("s", 100)
  var rules = feature_rules(none, edit rng)
  rng.shuffle(edit dimensions)
  rng.shuffle(edit rules)

  tree = Tree(dimensions, node("root", optional_nodes(dimensions)), rules).push_down()
  expect described(having("s6", tree)) == ["s6=n", "s6=y"]
  expect tree.select(picks("s99=y s0=n")) fails :forbidden(_)
}

// Each extra is sold with about half of 40 models. Which sets of extras some model has would take
// millions of nodes to say without the model.
fn extras_by_model() -> Tree<Text> {
  var rng = random.new(1)
  model = Dimension { name: "model", options: List.filled_by(40, at => "m{at}") }
  extras = switches("extra", 60)
  rules = extras.map(
    each => requires(
      each.name,
      picks("{each.name}=y"),
      List.filled_by(40, _ => ("model", "m{rng.below(40)}")),
    )
  )
  Tree(
    [model] + extras,
    node("root", extras.map(each => only(each.name, ["y"], leaves("extra")))),
    rules,
  )
}

test "a model that limits many extras isn't spelled out in a group that only they decide" {
  set_time_limit(120s)
  answers = having("extra", extras_by_model())
  groups = answers.groups()
  expect groups.map(group => group.selections.size) == [1, 60]
  for group in groups {
    for selection in group.selections {
      expect selection.all(pick => pick.0 != "model")
      expect answers.select(selection).distinct() == [group.answer]
    }
  }
}
