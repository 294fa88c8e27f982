// What a refusal says when no edition is left.
import editions { Dimension, Problem, Rule, Selection, Tree, forbid, node, requires }
import random
import ./model { allows, model_editions, random_rules, random_ruled, random_selection, random_tree }
import ./samples { kettle, picks, write_node }

test "a forbidden pair is refused by its rule alone, in one selection or in two" {
  (first, second) =
    each(("", "region=us model=mini"), ("region=us", "model=mini"), ("model=mini", "region=us"))
  expect kettle().select(picks(first)).select(picks(second)) fails :forbidden(["uncertified"])
  expect kettle().select(picks(first)).edition(picks(second)) fails :forbidden(["uncertified"])

  answers = kettle().fold("", write_node)
  expect answers.select(picks(first)).select(picks(second)) fails :forbidden(["uncertified"])
  expect answers.select(picks(first)).at(picks(second)) fails :forbidden(["uncertified"])
}

test "a refusal names each rule of a chain, in the order that they were written" {
  tree = kettle([forbid("uk-basic", picks("region=uk model=max"))])
  expect tree.select(picks("region=uk plan=pro")) fails :forbidden(["needs-wifi", "uk-basic"])
  expect tree.select(picks("region=uk")).select(picks("plan=pro")) fails :forbidden([
    "needs-wifi", "uk-basic",
  ])
}

test "picks that contradict each other are refused without naming a rule" {
  expect kettle().select(picks("model=mini")).select(picks("model=max plan=pro")) fails :ruled_out(
    "model"
  )

  // The rule has closed plan=pro, but only the region was picked twice.
  expect kettle()
    .select(picks("model=mini region=eu"))
    .select(picks("plan=pro region=uk")) fails :ruled_out("region")
}

test "rules that leave no edition are refused as the tree is built" {
  (no_mini, no_max) = (forbid("no-mini", picks("model=mini")), forbid("no-max", picks("model=max")))
  expect kettle([no_mini, no_max]) fails :forbidden(["no-mini", "no-max"])
  expect kettle([forbid("nothing", [])]) fails :forbidden(["nothing"])
  expect Tree([], node(1), [requires("idle", [], []), forbid("nothing", [])]) fails :forbidden([
    "nothing",
  ])
}

expect "{Problem.forbidden(["needs-wifi", "uk-basic"])}"
  == "no edition is left by these rules: needs-wifi, uk-basic"

fn leaves_an_edition(dimensions: [Dimension], rules: [Rule], selections: [Selection]) -> Bool {
  model_editions(dimensions, rules)
    .any(full => selections.all(selection => allows(selection, full)))
}

pub fn expect_explained(
  problem: Problem,
  dimensions: [Dimension],
  rules: [Rule],
  selections: [Selection],
) {
  expect (problem is :ruled_out(_)) == not leaves_an_edition(dimensions, [], selections)
  if problem is :ruled_out(_) { return }

  :forbidden(names) = problem else panic("nothing was misspelled")
  blamed = rules.filter(rule => names.has(rule.name))
  expect blamed.map(rule => rule.name) == names
  expect not leaves_an_edition(dimensions, blamed, selections)
  for spared in blamed {
    expect leaves_an_edition(dimensions, blamed.filter(rule => rule != spared), selections)
  }
}

test "a refused selection names rules that forbid all the picks so far, with none to spare" (
  seed: u64,
) {
  ruled = random_ruled(seed)
  dimensions = ruled.plain.dimensions()
  var tree = copy ruled.tree, accepted = List<Selection>()
  for step in 0..12 {
    selection = random_selection(dimensions, seed +% u64(step))
    tree = tree.select(selection) catch problem {
      expect_explained(problem, dimensions, tree.rules(), accepted + [selection])
      continue
    }

    accepted.push(selection)
  }
}

test "so do rules that are refused as a tree is built" (seed: u64) {
  var rng = random.new(seed)
  dimensions = copy random_tree(seed).dimensions()
  rules = random_rules(dimensions, edit rng)
  _ = Tree(dimensions, node(1), rules) catch problem {
    expect_explained(problem, dimensions, rules, [])
    return
  }

  expect leaves_an_edition(dimensions, rules, [])
}
