// What refactoring removes from a tree, with and without rules.
import editions { Part, Tree, choice, forbid, node, only, otherwise, when }
import ./model {
  Ruled, allows, expect_tidy_version, model_editions, random_ruled, random_selection, random_tree,
}
import ./samples { by_model, kettle, leaves, market, market_rules, outline, picks, tree_of }

fn pruned(part: Part<Text>) -> Text { outline(tree_of(node("doc", [part])).prune()) }

test "an alternative that an outer choice rules out is removed" {
  mark = choice("region", [
    when(["eu"], leaves("CE")),
    when(["uk"], leaves("UKCA")),
    when(["us"], leaves("UL")),
  ])
  expect pruned(only("region", ["eu", "uk"], [node("mark", [mark])]))
    == "doc(region<eu,uk: mark(region<eu: CE | uk: UKCA>) | us:>)"
  expect pruned(only("region", ["us"], [node("mark", [mark])]))
    == "doc(region<eu,uk: | us: mark(UL)>)"
}

test "a choice whose alternatives are all equal is removed" {
  expect pruned(choice("plan", [when(["pro"], leaves("a b")), otherwise(leaves("a b"))]))
    == "doc(a b)"
  expect pruned(only("plan", ["pro"], [])) == "doc"
}

test "a choice is removed if its alternatives only become equal once they're pruned" {
  expect pruned(only("plan", ["pro"], [only("plan", ["free"], leaves("a"))])) == "doc"
}

test "a choice is removed if its equal alternatives ask about its own dimension again" {
  heat = node("heat", [choice("region", [when(["us"], leaves("F")), otherwise(leaves("C"))])])
  expect pruned(choice("region", [when(["eu"], [heat]), otherwise([heat])]))
    == "doc(heat(region<eu,uk: C | us: F>))"
}

test "alternatives are equal however their inner choices were written" {
  one = choice("region", [when(["us"], leaves("F")), otherwise(leaves("C"))])
  other = choice("region", [
    when(["uk"], leaves("C")),
    when(["eu"], leaves("C")),
    when(["us"], leaves("F")),
  ])
  expect pruned(choice("plan", [when(["pro"], [one]), otherwise([other])]))
    == "doc(region<eu,uk: C | us: F>)"
}

test "pruning a random tree tidies it and changes no edition" (seed: u64) {
  tree = random_tree(seed)
  expect tree.prune().dimensions() == tree.dimensions()
  expect_tidy_version(tree.prune(), tree)
}

test "what the rules put out of reach is removed, and they stay in force" {
  made = each(kettle().prune(), kettle().push_down())
  expect (kettle().node_count(), made.node_count()) == (6, 5)
  expect outline(made)
    == "Kettle(model<mini: region<eu: Schuko | uk: TypeG> | max: Base> plan<free: | pro: App>)"

  editions = model_editions(market(), market_rules())
  expect editions.size == 8 and editions.all(full => made.edition(full) == kettle().edition(full))
  expect made.edition(picks("region=us model=mini plan=free")) fails :forbidden(["uncertified"])
}

test "a choice between alternatives that are equal as written goes, though the rules would prune one" {
  same = by_model("A", "B")
  root = node("doc", [choice("region", [when(["eu", "uk"], [same]), when(["us"], [same])])])
  tree = Tree(market(), root, market_rules())
  expect outline(each(tree.prune(), tree.push_down(), tree.select([])))
    == "doc(model<mini: A | max: B>)"
}

test "an option can be put out of reach by two alternatives together" {
  inner =
    choice("region", [when(["eu"], leaves("x")), when(["uk"], leaves("y")), otherwise(leaves("z"))])
  root = choice("plan", [
    when(["pro"], [choice("model", [when(["max"], [inner]), otherwise(leaves("a"))])]),
    otherwise(leaves("b")),
  ])
  expect outline(
    Tree(market(), root, [forbid("rare", picks("region=uk model=max plan=pro"))]).prune()
  ) == "plan<free: b | pro: model<mini: a | max: region<eu: x | us: z>>>"
}

test "refactoring a random tree under rules tidies it and changes no edition" (
  seed: u64,
  other_seed: u64,
) {
  Ruled { plain, tree, editions } = random_ruled(seed)
  for made in [tree.prune(), tree.push_down()] {
    expect model_editions(made.dimensions(), made.rules()) == editions
    expect_tidy_version(made, plain)
    expect Tree(plain.dimensions(), made.root, made.rules()) == made
  }

  expect tree.push_down().node_count() <= tree.prune().node_count()
  selection = random_selection(tree.dimensions(), other_seed)
  if editions.any(full => allows(selection, full)) {
    expect_tidy_version(tree.select(selection), plain)
  }
}
