// Selecting from a tree that has rules.
import editions { Selection, Tree, forbid, node, requires }
import random
import ./model {
  Ruled, allows, full_selections, model_edition, model_editions, model_open, random_ruled,
  random_selection,
}
import ./samples { kettle, open_options, picks, switches, written }

test "one pick can settle other dimensions" {
  expect open_options(kettle().select(picks("model=mini"))) == "eu uk, mini, free"
  expect open_options(kettle().select(picks("region=us"))) == "us, max, free pro"
}

test "a selection is full if it leaves one edition" {
  expect written(kettle().edition(picks("region=eu model=mini"))) == "Kettle(Schuko)"
  expect kettle().edition(picks("region=us")) fails :undecided("plan")
  expect written(kettle().edition(picks("region=us region=uk model=mini"))) == "Kettle(TypeG)"

  uk_basic = forbid("uk-basic", picks("region=uk model=max"))
  expect written(kettle([uk_basic]).edition(picks("region=uk"))) == "Kettle(TypeG)"
}

test "a new tree's options are open only if some edition has them" {
  expect open_options(kettle([forbid("no-mini", picks("model=mini"))])) == "eu uk us, max, free pro"
  expect open_options(kettle([requires("paid", [], picks("plan=pro"))])) == "eu uk us, max, pro"
  expect open_options(kettle([requires("idle", picks("plan=pro"), [])])) == open_options(kettle())
}

test "an option is closed even if no single rule shows it" {
  // With s0 on, each of the four combinations of s1 and s2 is forbidden by a rule of its own.
  rules = ["s1=n s2=n", "s1=n s2=y", "s1=y s2=n", "s1=y s2=y"].map(
    rest => forbid(rest, picks("s0=y {rest}"))
  )
  expect open_options(Tree(switches("s", 3), node("a"), rules)) == "n, n y, n y"
}

test "just the combinations that break no rule have an edition, which is as it was" (seed: u64) {
  Ruled { plain, tree, editions } = random_ruled(seed)
  expect tree.dimensions() == model_open(plain.dimensions(), editions)
  for full in full_selections(plain.dimensions()) {
    if editions.has(full) {
      expect tree.edition(full) == model_edition(plain, full)
    } else {
      expect tree.edition(full) fails _
    }
  }
}

fn selected(tree: Tree<Text>, selections: [Selection]) -> Tree<Text>? {
  var narrowed = copy tree
  for selection in selections {
    narrowed = narrowed.select(selection) catch _ { return none }
  }

  narrowed
}

test "selections leave the model's editions and options in any order, or are refused" (
  seed: u64,
  other_seed: u64,
) {
  Ruled { plain, tree, editions } = random_ruled(seed)
  var rng = random.new(other_seed)
  var selections = List.filled_by(
    1 + rng.below(3),
    at => random_selection(plain.dimensions(), other_seed +% u64(at)),
  )
  left = editions.filter(full => selections.all(selection => allows(selection, full)))
  for _ in 0..4 {
    rng.shuffle(edit selections)
    made = selected(tree, selections)
    expect (made is none) == left.is_empty()
    if made is some(narrowed) {
      expect narrowed.dimensions() == model_open(plain.dimensions(), left)
      expect model_editions(narrowed.dimensions(), narrowed.rules()) == left
      for full in left { expect narrowed.edition(full) == model_edition(plain, full) }
      if left is [full] {
        expect narrowed.edition([]) == model_edition(plain, full)
      } else {
        expect narrowed.edition([]) fails :undecided(_)
      }
    }
  }
}
