// Pruning and pushing down a tree that has rules.
import editions { Tree, choice, forbid, node, otherwise, when }
import ./model {
  Ruled, allows, expect_tidy_version, model_editions, random_ruled, random_selection,
}
import ./samples { by_model, kettle, leaves, market, market_rules, outline, picks }

test "what the rules put out of reach is removed, and they stay in force" {
  made = each(kettle().prune(), kettle().push_down())
  expect (kettle().node_count(), made.node_count()) == (6, 5)
  expect outline(made)
    == "Kettle(model<mini: region<eu: Schuko | uk: TypeG> | max: Base> plan<free: | pro: App>)"

  editions = model_editions(market(), market_rules())
  expect editions.size == 8 and editions.all(full => made.edition(full) == kettle().edition(full))
  expect made.edition(picks("region=us model=mini plan=free")) fails :forbidden(["uncertified"])
}

test "a choice between alternatives that are equal as written goes, though the rules would prune one" {
  same = by_model("A", "B")
  root = node("doc", [choice("region", [when(["eu", "uk"], [same]), when(["us"], [same])])])
  tree = Tree(market(), root, market_rules())
  expect outline(each(tree.prune(), tree.push_down(), tree.select([])))
    == "doc(model<mini: A | max: B>)"
}

test "a choice that moves inside another lists only the options that reach it there" {
  root = choice("region", [when(["eu"], [by_model("a", "c")]), otherwise([by_model("b", "c")])])
  expect outline(Tree(market(), root, market_rules()).push_down())
    == "model<mini: region<eu: a | uk: b> | max: c>"
}

test "an option can be put out of reach by two alternatives together" {
  inner =
    choice("region", [when(["eu"], leaves("x")), when(["uk"], leaves("y")), otherwise(leaves("z"))])
  root = choice("plan", [
    when(["pro"], [choice("model", [when(["max"], [inner]), otherwise(leaves("a"))])]),
    otherwise(leaves("b")),
  ])
  expect outline(
    Tree(market(), root, [forbid("rare", picks("region=uk model=max plan=pro"))]).prune()
  ) == "plan<free: b | pro: model<mini: a | max: region<eu: x | us: z>>>"
}

test "refactoring a random tree under rules tidies it and changes no edition" (
  seed: u64,
  other_seed: u64,
) {
  Ruled { plain, tree, editions } = random_ruled(seed)
  for made in [tree.prune(), tree.push_down()] {
    expect model_editions(made.dimensions(), made.rules()) == editions
    expect_tidy_version(made, plain)
    expect Tree(plain.dimensions(), made.root, made.rules()) == made
  }

  expect tree.push_down().node_count() <= tree.prune().node_count()
  selection = random_selection(tree.dimensions(), other_seed)
  if editions.any(full => allows(selection, full)) {
    expect_tidy_version(tree.select(selection), plain)
  }
}
