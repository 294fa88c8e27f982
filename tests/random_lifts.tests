// Lifting rules from random trees, between selections and refactorings, against the model.
import editions { Rule, Selection, Tree }
import random
import ./model {
  Ruled, allows, expect_explained, expect_tidy_version, full_selections, is_correct, model_edition,
  model_editions, model_open, random_ruled, random_selection,
}
import ./samples { write_node, written }

// What the model knows of a tree: its content without rules, and what narrows that.
data History { plain: Tree<Text>, rules: List<Rule>, selections: List<Selection> = [] }

fn History.editions(self) -> List<Selection> {
  model_editions(@plain.dimensions(), @rules)
    .filter(full => @selections.all(selection => allows(selection, full)))
}

fn History.expect_met_by(self, tree: Tree<Text>) {
  (editions, texts) = (@editions(), tree.fold("", write_node))
  expect tree.rules() == @rules and tree.dimensions() == model_open(@plain.dimensions(), editions)
  for full in full_selections(@plain.dimensions()) {
    edition = tree.edition(full) catch problem {
      expect not editions.has(full)
      expect texts.at(full) fails _
      expect_explained(problem, @plain.dimensions(), @rules, @selections + [full])
      continue
    }

    expect editions.has(full) and edition == model_edition(@plain, full)
    expect texts.at(full) == written(edition)
  }
}

test "a lifted tree has the editions that it would if it had never had the rule" (seed: u64) {
  ruled = random_ruled(seed)
  var rng = random.new(seed), tree = copy ruled.tree, is_refactored = false
  var history = History { plain: ruled.plain, rules: tree.rules() }
  while not history.rules.is_empty() {
    match rng.below(5) {
      0 => (tree, is_refactored) = (tree.prune(), true)
      1 => (tree, is_refactored) = (tree.push_down(), true)
      2 => {
        selection = random_selection(ruled.plain.dimensions(), u64(rng.below(1 << 32)))
        tree = tree.select(selection) catch _ { continue }
        history.selections.push(selection)
        is_refactored = true
      }
      else => tree = tree.lift(history.rules.remove(rng.below(history.rules.size)).name)
    }

    history.expect_met_by(tree)
    if is_refactored {
      expect_tidy_version(tree, ruled.plain)
    } else {
      expect tree == Tree(ruled.plain.dimensions(), ruled.plain.root, history.rules)
    }
  }
}

test "lifting is refused just if a choice has no alternative for a new edition" {
  set_time_limit(120s)
  var accepted = 0, refused = 0
  for seed in 0..600 {
    Ruled { plain, tree, .. } = random_ruled(u64(seed))

    // This is written for just the editions that the rules leave.
    root = tree.prune().root
    selection = random_selection(plain.dimensions()[..1], u64(seed))
    selected = Tree(plain.dimensions(), root, tree.rules()).select(selection) catch _ { continue }
    for rule in tree.rules() {
      rules = tree.rules().filter(other => other != rule)
      history = History { plain, rules, selections: [selection] }
      if is_correct(root, plain.dimensions(), history.editions()) {
        lifted = selected.lift(rule.name)
        expect model_editions(lifted.dimensions(), lifted.rules()) == history.editions()
        expect_tidy_version(lifted, tree.prune())
        accepted += 1
      } else {
        expect selected.lift(rule.name) fails :missing_alternative(_, _)
        refused += 1
      }
    }
  }

  expect accepted > 500 and refused > 50
}
