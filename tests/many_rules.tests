// A hundred dimensions with simple rules, however those are declared.
import editions { Dimension, Part, Rule, Tree, choice, describe, node, only, requires, when }
import random
import ./samples { count_node, leaves, picks }

fn numbered(prefix: Str, count: Size) -> List<Dimension> {
  List.filled_by(count, at => Dimension { name: "{prefix}{at + 1}", options: ["no", "yes"] })
}

fn needs(name: Str, other: Str) -> Rule {
  requires(name, picks("{name}=yes"), picks("{other}=yes"))
}

fn has_label(tree: Tree<Text>, wanted: Str) -> List<Text> {
  answers = tree.fold(false, (before, label, inside) => before or inside or label == wanted)
  answers.groups().map(group => group.selections.map(describe).join("; "))
}

test "fifty extras that each need a base of their own" {
  set_time_limit(120s)
  rules = List.filled_by(50, at => needs("extra{at + 1}", "base{at + 1}"))
  parts = List.filled_by(
    50,
    at => only<Text>(
      "extra{at + 1}",
      ["yes"],
      [choice("base{at + 1}", [when(["yes"], [node("Part {at + 1}")])])],
    ),
  )
  tree = Tree(numbered("base", 50) + numbered("extra", 50), node("root", parts), rules)

  for made in [tree, tree.prune(), tree.push_down()] {
    expect made.fold(0, count_node).distinct() == List.filled_by(51, at => at + 1)
    expect has_label(made, "Part 7") == ["extra7=no", "extra7=yes"]
    expect made.select(picks("extra7=yes")).dimensions()[6]
      == Dimension { name: "base7", options: ["yes"] }
  }
}

test "a chain of 99 rules, in its own order or shuffled" {
  var dimensions = numbered("s", 100), rng = random.new(1)
  if each(false, true) { rng.shuffle(edit dimensions) }
  tree = Tree(dimensions, node("root"), List.filled_by(99, at => needs("s{at + 1}", "s{at + 2}")))

  expect tree.edition(picks("s1=yes")).label == "root"
  expect tree.select(picks("s40=yes s43=no")) fails :forbidden(["s40", "s41", "s42"])
  blamed = {
    _ = tree.select(picks("s1=yes s100=no"))
    List<Text>()
  } catch :forbidden(names) {
    names
  }

  expect blamed == tree.rules().map(rule => rule.name)
}

test "any forest of rules is quick, however it's shuffled" {
  set_time_limit(120s)
  var rng = random.new(u64(each(0..5))), dimensions = numbered("s", 100)
  var rules = List.filled_by(99, at => needs("s{at + 2}", "s{rng.below(at + 1) + 1}"))
  rng.shuffle(edit dimensions)
  rng.shuffle(edit rules)

  parts: List<Part<Text>> = dimensions.map(each => only(each.name, ["yes"], leaves(each.name)))
  tree = Tree(dimensions, node("root", parts), rules).push_down()
  expect has_label(tree, "s7") == ["s7=no", "s7=yes"]
  expect tree.select(picks("s100=yes s1=no")) fails :forbidden(_)
}

// Each extra is sold with about half of 40 models. Which sets of extras some model has would take
// millions of nodes to say without the model.
fn extras_by_model() -> Tree<Text> {
  var rng = random.new(1)
  model = Dimension { name: "model", options: List.filled_by(40, at => "m{at}") }
  extras = numbered("extra", 60)
  rules = extras.map(
    each => requires(
      each.name,
      picks("{each.name}=yes"),
      List.filled_by(40, _ => ("model", "m{rng.below(40)}")),
    )
  )
  Tree(
    [model] + extras,
    node("root", extras.map(each => only(each.name, ["yes"], leaves("extra")))),
    rules,
  )
}

test "a model that limits many extras isn't spelled out in a group that only they decide" {
  set_time_limit(120s)
  answers =
    extras_by_model().fold(false, (before, label, inside) => before or inside or label == "extra")
  groups = answers.groups()
  expect groups.map(group => group.selections.size) == [1, 60]
  for group in groups {
    for selection in group.selections {
      expect selection.all(pick => pick.0 != "model")
      expect answers.select(selection).distinct() == [group.answer]
    }
  }
}
