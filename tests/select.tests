// Selecting from a tree, with and without rules.
import editions { Selection, Tree, choice, forbid, node, only, otherwise, requires, when }
import random { Rng }
import ./model {
  Ruled, allows, expect_tidy_version, full_selections, model_edition, model_editions, model_open,
  random_ruled, random_selection, random_tree,
}
import ./samples { kettle, leaves, open_options, outline, picks, switches, tree_of, written }

fn manual() -> Tree<Text> {
  tree_of(node("manual", [
    choice("region", [when(["us"], leaves("120V")), otherwise(leaves("230V"))]),
    only("plan", ["pro"], [node("app", [only("region", ["eu"], leaves("consent"))])]),
  ]))
}

test "selecting one dimension leaves the others open" {
  europe = manual().select([("region", "eu")])
  expect outline(europe) == "manual(230V plan<free: | pro: app(consent)>)"
  expect written(europe.edition([("model", "max"), ("plan", "pro")])) == "manual(230V app(consent))"
}

test "several options of a dimension can be kept" {
  expect outline(manual().select([("region", "eu"), ("region", "uk"), ("plan", "pro")]))
    == "manual(230V app(region<eu: consent | uk:>))"
}

test "a selection that's misspelled, or contradicts an earlier one, is refused" {
  expect manual().select([("region", "ue")]) fails :unknown_option("region", "ue")
  expect manual().select([("plan", "pro")]).select([("plan", "free")]) fails :ruled_out("plan")
}

test "selections that overlap can be made in either order" {
  europe: Selection = [("region", "eu"), ("region", "uk")]
  britain: Selection = [("region", "uk")]
  expect manual().select(europe).select(britain) == manual().select(britain)
  expect manual().select(britain).select(europe) == manual().select(britain)
}

test "a selected tree has just the editions that were allowed" (seed: u64, other_seed: u64) {
  tree = random_tree(seed)
  selection = random_selection(tree.dimensions(), other_seed)
  selected = tree.select(selection)
  expect full_selections(selected.dimensions())
    == full_selections(tree.dimensions()).filter(full => allows(selection, full))
  expect_tidy_version(selected, tree)
}

// Every order of up to three picks, or six random orders of more.
fn orders(picks: Selection, edit rng: Rng) -> List<Selection> {
  if picks.size > 3 {
    return List.filled_by(6, _ => {
      var order = copy picks
      rng.shuffle(edit order)
      order
    })
  }

  if picks.is_empty() { return [[]] }
  picks.flat_map(
    first => orders(picks.filter(pick => pick != first), edit rng).map(rest => [first] + rest)
  )
}

test "every order of selecting gives the same edition" (seed: u64, other_seed: u64) {
  set_time_limit(120s)
  tree = random_tree(seed)
  var rng = random.new(other_seed)
  for full in full_selections(tree.dimensions()) {
    (expected, at_once) = (model_edition(tree, full), tree.select(full))
    for order in orders(full, edit rng) {
      var selected = copy tree
      for pick in order { selected = selected.select([pick]) }
      expect selected.edition([]) == expected
      expect selected == at_once
    }
  }
}

test "one pick can settle other dimensions" {
  expect open_options(kettle().select(picks("model=mini"))) == "eu uk, mini, free"
  expect open_options(kettle().select(picks("region=us"))) == "us, max, free pro"
}

test "a selection is full if it leaves one edition" {
  expect written(kettle().edition(picks("region=eu model=mini"))) == "Kettle(Schuko)"
  expect kettle().edition(picks("region=us")) fails :undecided("plan")
  expect written(kettle().edition(picks("region=us region=uk model=mini"))) == "Kettle(TypeG)"

  uk_basic = forbid("uk-basic", picks("region=uk model=max"))
  expect written(kettle([uk_basic]).edition(picks("region=uk"))) == "Kettle(TypeG)"
}

test "a new tree's options are open only if some edition has them" {
  expect open_options(kettle([forbid("no-mini", picks("model=mini"))])) == "eu uk us, max, free pro"
  expect open_options(kettle([requires("paid", [], picks("plan=pro"))])) == "eu uk us, max, pro"
  expect open_options(kettle([requires("idle", picks("plan=pro"), [])])) == open_options(kettle())
}

test "an option is closed even if no single rule shows it" {
  // With s0 on, each of the four combinations of s1 and s2 is forbidden by a rule of its own.
  rules = ["s1=n s2=n", "s1=n s2=y", "s1=y s2=n", "s1=y s2=y"].map(
    rest => forbid(rest, picks("s0=y {rest}"))
  )
  expect open_options(Tree(switches("s", 3), node("a"), rules)) == "n, n y, n y"
}

test "just the combinations that break no rule have an edition, which is as it was" (seed: u64) {
  Ruled { plain, tree, editions } = random_ruled(seed)
  expect tree.dimensions() == model_open(plain.dimensions(), editions)
  for full in full_selections(plain.dimensions()) {
    if editions.has(full) {
      expect tree.edition(full) == model_edition(plain, full)
    } else {
      expect tree.edition(full) fails _
    }
  }
}

fn selected(tree: Tree<Text>, selections: [Selection]) -> Tree<Text>? {
  var narrowed = copy tree
  for selection in selections {
    narrowed = narrowed.select(selection) catch _ { return none }
  }

  narrowed
}

test "selections leave the model's editions and options in any order, or are refused" (
  seed: u64,
  other_seed: u64,
) {
  Ruled { plain, tree, editions } = random_ruled(seed)
  var rng = random.new(other_seed)
  var selections = List.filled_by(
    1 + rng.below(3),
    at => random_selection(plain.dimensions(), other_seed +% u64(at)),
  )
  left = editions.filter(full => selections.all(selection => allows(selection, full)))
  for _ in 0..4 {
    rng.shuffle(edit selections)
    made = selected(tree, selections)
    expect (made is none) == left.is_empty()
    if made is some(narrowed) {
      expect narrowed.dimensions() == model_open(plain.dimensions(), left)
      expect model_editions(narrowed.dimensions(), narrowed.rules()) == left
      for full in left { expect narrowed.edition(full) == model_edition(plain, full) }
      if left is [full] {
        expect narrowed.edition([]) == model_edition(plain, full)
      } else {
        expect narrowed.edition([]) fails :undecided(_)
      }
    }
  }
}
