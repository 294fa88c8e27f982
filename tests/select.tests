import editions { Selection, Tree, choice, node, only, otherwise, when }
import ./model {
  allows, expect_tidy_version, full_selections, model_edition, random_selection, random_tree,
}
import ./samples { leaves, market, outline, tree_of, written }

fn manual() -> Tree<Text> {
  tree_of(node("manual", [
    choice("region", [when(["us"], leaves("120V")), otherwise(leaves("230V"))]),
    only("plan", ["pro"], [node("app", [only("region", ["eu"], leaves("consent"))])]),
  ]))
}

test "selecting one dimension leaves the others open" {
  europe = manual().select([("region", "eu")])
  expect outline(europe) == "manual(230V plan<free: | pro: app(consent)>)"
  expect written(europe.edition([("model", "max"), ("plan", "pro")])) == "manual(230V app(consent))"
}

test "several options of a dimension can be kept" {
  expect outline(manual().select([("region", "eu"), ("region", "uk"), ("plan", "pro")]))
    == "manual(230V app(region<eu: consent | uk:>))"
}

test "a selection that's misspelled, or contradicts an earlier one, is refused" {
  expect manual().select([("region", "ue")]) fails :unknown_option("region", "ue")
  expect manual().select([("plan", "pro")]).select([("plan", "free")]) fails :ruled_out("plan")
}

test "selections that overlap can be made in either order" {
  europe: Selection = [("region", "eu"), ("region", "uk")]
  britain: Selection = [("region", "uk")]
  expect manual().select(europe).select(britain) == manual().select(britain)
  expect manual().select(britain).select(europe) == manual().select(britain)
}

test "a selected tree has just the editions that were allowed" (seed: u64, other_seed: u64) {
  tree = random_tree(seed)
  selection = random_selection(other_seed)
  selected = tree.select(selection)
  expect full_selections(selected.dimensions())
    == full_selections(market()).filter(full => allows(selection, full))
  expect_tidy_version(selected, tree)
}

test "every order of selecting gives the same edition" (seed: u64) {
  tree = random_tree(seed)
  for full in full_selections(market()) {
    for order in [[0, 1, 2], [0, 2, 1], [1, 0, 2], [1, 2, 0], [2, 0, 1], [2, 1, 0]] {
      var selected = copy tree
      for at in order { selected = selected.select([full[at]]) }
      expect selected.edition([]) == model_edition(tree, full)
      expect selected == tree.select(full)
    }
  }
}
