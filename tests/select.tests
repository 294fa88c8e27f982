import editions { Selection, Tree, choice, node, only, otherwise, when }
import random { Rng }
import ./model {
  allows, expect_tidy_version, full_selections, model_edition, random_selection, random_tree,
}
import ./samples { leaves, outline, tree_of, written }

fn manual() -> Tree<Text> {
  tree_of(node("manual", [
    choice("region", [when(["us"], leaves("120V")), otherwise(leaves("230V"))]),
    only("plan", ["pro"], [node("app", [only("region", ["eu"], leaves("consent"))])]),
  ]))
}

test "selecting one dimension leaves the others open" {
  europe = manual().select([("region", "eu")])
  expect outline(europe) == "manual(230V plan<free: | pro: app(consent)>)"
  expect written(europe.edition([("model", "max"), ("plan", "pro")])) == "manual(230V app(consent))"
}

test "several options of a dimension can be kept" {
  expect outline(manual().select([("region", "eu"), ("region", "uk"), ("plan", "pro")]))
    == "manual(230V app(region<eu: consent | uk:>))"
}

test "a selection that's misspelled, or contradicts an earlier one, is refused" {
  expect manual().select([("region", "ue")]) fails :unknown_option("region", "ue")
  expect manual().select([("plan", "pro")]).select([("plan", "free")]) fails :ruled_out("plan")
}

test "selections that overlap can be made in either order" {
  europe: Selection = [("region", "eu"), ("region", "uk")]
  britain: Selection = [("region", "uk")]
  expect manual().select(europe).select(britain) == manual().select(britain)
  expect manual().select(britain).select(europe) == manual().select(britain)
}

test "a selected tree has just the editions that were allowed" (seed: u64, other_seed: u64) {
  tree = random_tree(seed)
  selection = random_selection(tree.dimensions(), other_seed)
  selected = tree.select(selection)
  expect full_selections(selected.dimensions())
    == full_selections(tree.dimensions()).filter(full => allows(selection, full))
  expect_tidy_version(selected, tree)
}

// Every order of up to three picks, or six random orders of more.
fn orders(picks: Selection, edit rng: Rng) -> List<Selection> {
  if picks.size > 3 {
    return List.filled_by(6, _ => {
      var order = copy picks
      rng.shuffle(edit order)
      order
    })
  }

  if picks.is_empty() { return [[]] }
  picks.flat_map(
    first => orders(picks.filter(pick => pick != first), edit rng).map(rest => [first] + rest)
  )
}

test "every order of selecting gives the same edition" (seed: u64, other_seed: u64) {
  set_time_limit(120s)
  tree = random_tree(seed)
  var rng = random.new(other_seed)
  for full in full_selections(tree.dimensions()) {
    (expected, at_once) = (model_edition(tree, full), tree.select(full))
    for order in orders(full, edit rng) {
      var selected = copy tree
      for pick in order { selected = selected.select([pick]) }
      expect selected.edition([]) == expected
      expect selected == at_once
    }
  }
}
