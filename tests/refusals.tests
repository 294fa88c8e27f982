// What a refusal says.
import editions {
  Dimension, Problem, Selection, Tree, choice, forbid, node, otherwise, requires, when,
}
import random
import ./model {
  expect_explained, leaves_an_edition, random_ruled, random_rules, random_selection, random_tree,
}
import ./samples { declaring, kettle, leaves, needs, picks, write_node, written }

fn refusal<R: Owned>(call: fn() -> R fails Problem) -> Text {
  _ = call() catch problem { return "{problem}" }
  "accepted"
}

test "a refused tree says what's wrong with it" {
  (plan, root) = (declaring("plan"), node<Text>("A"))
  expect refusal(() => Tree(plan + plan, root)) == "there are two dimensions named plan"
  expect refusal(() => Tree([Dimension { name: "plan", options: [] }], root))
    == "plan has no options"
  expect refusal(() => Tree([Dimension { name: "plan", options: ["pro", "pro"] }], root))
    == "plan=pro is listed twice"

  rule = forbid("x", picks("plan=free"))
  expect refusal(() => Tree(plan, root, [rule, rule])) == "there are two rules named x"

  misplaced = choice("plan", [otherwise(leaves("A")), when(["pro"], leaves("B"))])
  expect refusal(() => Tree(plan, misplaced))
    == "a choice of plan has an alternative after its `otherwise`"
}

test "a refused selection says what's wrong with it" {
  tree = Tree(declaring("plan"), node<Text>("A"))
  expect refusal(() => tree.select(picks("plna=pro"))) == "there is no dimension named plna"
  expect refusal(() => tree.select(picks("plan=por"))) == "plan has no option por"
  expect refusal(() => tree.edition([])) == "exactly one option of plan has to be selected"
  expect refusal(() => tree.select(picks("plan=pro")).select(picks("plan=free")))
    == "an earlier selection ruled out what was picked for plan"
}

test "an alternative at the root needs one part even if a rule forbids it, but may be left out" {
  (plan, paid) = (declaring("plan"), forbid("paid", picks("plan=free")))
  pro = when(["pro"], leaves("A"))
  expect refusal(() => Tree(plan, choice<Text>("plan", [when(["free"], []), pro]), [paid]))
    == "a choice of plan at the root needs exactly one part in each alternative"
  expect written(Tree(plan, choice("plan", [pro]), [paid]).edition([])) == "A"
}

test "a forbidden pair is refused by its rule alone, in one selection or in two" {
  (first, second) =
    each(("", "region=us model=mini"), ("region=us", "model=mini"), ("model=mini", "region=us"))
  expect kettle().select(picks(first)).select(picks(second)) fails :forbidden(["uncertified"])
  expect kettle().select(picks(first)).edition(picks(second)) fails :forbidden(["uncertified"])

  answers = kettle().fold("", write_node)
  expect answers.select(picks(first)).select(picks(second)) fails :forbidden(["uncertified"])
  expect answers.select(picks(first)).at(picks(second)) fails :forbidden(["uncertified"])
}

test "a refusal names each rule of a chain, in the order that they were written" {
  tree = kettle([forbid("uk-basic", picks("region=uk model=max"))])
  expect tree.select(picks("region=uk plan=pro")) fails :forbidden(["needs-wifi", "uk-basic"])
  expect tree.select(picks("region=uk")).select(picks("plan=pro")) fails :forbidden([
    "needs-wifi", "uk-basic",
  ])
}

test "picks that contradict each other are refused without naming a rule" {
  expect kettle().select(picks("model=mini")).select(picks("model=max plan=pro")) fails :ruled_out(
    "model"
  )

  // The rule has closed plan=pro, but only the region was picked twice.
  expect kettle()
    .select(picks("model=mini region=eu"))
    .select(picks("plan=pro region=uk")) fails :ruled_out("region")
}

test "rules that leave no edition are refused as the tree is built" {
  (no_mini, no_max) = (forbid("no-mini", picks("model=mini")), forbid("no-max", picks("model=max")))
  expect kettle([no_mini, no_max]) fails :forbidden(["no-mini", "no-max"])
  expect kettle([forbid("nothing", [])]) fails :forbidden(["nothing"])
  expect Tree([], node(1), [requires("idle", [], []), forbid("nothing", [])]) fails :forbidden([
    "nothing",
  ])
}

expect "{Problem.forbidden(["needs-wifi", "uk-basic"])}"
  == "no edition is left by these rules: needs-wifi, uk-basic"

test "a refused selection names rules that forbid all the picks so far, with none to spare" (
  seed: u64,
) {
  ruled = random_ruled(seed)
  dimensions = ruled.plain.dimensions()
  var tree = copy ruled.tree, accepted = List<Selection>()
  for step in 0..12 {
    selection = random_selection(dimensions, seed +% u64(step))
    tree = tree.select(selection) catch problem {
      expect_explained(problem, dimensions, tree.rules(), accepted + [selection])
      continue
    }

    accepted.push(selection)
  }
}

test "a refused tree names rules that leave no edition, with none to spare" (seed: u64) {
  var rng = random.new(seed)
  dimensions = copy random_tree(seed).dimensions()
  rules = random_rules(dimensions, edit rng)
  _ = Tree(dimensions, node(1), rules) catch problem {
    expect_explained(problem, dimensions, rules, [])
    return
  }

  expect leaves_an_edition(dimensions, rules, [])
}
