// The package's laws, each as a function that makes the calls that it's about. This file is only
// here for its proofs, and users can't import it.
import ./core/edition { shape, shape_decides }
import ./core/listing { matches }
import ./core/meaning { are_distinct, part_meaning }
import ./core/rule { obeys, obeys_all_but }
import ./core/space {
  like_spaces_decide_alike, narrowing_commutes, narrowing_keeps_decision, rules_keep_decision,
  Space,
}
import ./editions { Dimension, Part, Pick, Rule, Tree }

// A combination that breaks a rule has no edition and no answer. One that breaks none has both, and
// its edition is what the parts mean without any rules.
pub fn rules_remove_just_what_they_forbid(
  dimensions: [Dimension],
  root: Part<Text>,
  rules: [Rule],
  step: pure fn(Int, Text, Int) -> Int,
  full: [Pick],
) -> ProofOnly<Bool> {
  claim if succeeds { result }

  plain = Space(dimensions)
  combination = plain.decide(full)
  tree = Tree(dimensions, root, rules)
  proof rules_keep_decision(plain, tree.space, full)

  answer: Int? = tree.fold(0, step).at(full) catch _ { none }
  edition = tree.edition(full) catch _ {
    return proof_only(answer is none and not obeys(combination, rules))
  }

  proof_only(
    answer is not none
      and obeys(combination, rules)
      and [shape(edition)] == part_meaning(root, combination)
  )
}

// Once a rule is lifted, a combination has an edition just if the picks and the other rules allow
// it. It holds what was first written for it, even if that had been refactored away.
pub fn lifting_restores_what_was_written(
  dimensions: [Dimension],
  root: Part<Text>,
  rules: [Rule],
  some_picks: [Pick],
  name: Str,
  full: [Pick],
) -> ProofOnly<Bool> {
  claim if succeeds { result }

  plain = Space(dimensions)
  combination = plain.decide(full)
  lifted = Tree(dimensions, root, rules).select(some_picks).push_down().lift(name)
  spec is_edition = combination.fits(some_picks) and obeys_all_but(combination, rules, name)
  prove lifted.space.has(combination) == is_edition
  proof rules_keep_decision(plain, lifted.space, full)

  edition = lifted.edition(full) catch _ { return proof_only(not is_edition) }
  proof_only(is_edition and [shape(edition)] == part_meaning(root, combination))
}

// If a tree has an edition for a selection, then the pruned tree has the same one.
pub fn pruning_changes_no_edition(tree: Tree<Text>, full: [Pick]) -> Bool {
  claim succeeds and result

  before = tree.edition(full) catch _ { return true }
  after = tree.prune().edition(full)
  proof shape_decides(before, after)
  before == after
}

// So does the tree whose choices were pushed down.
pub fn pushing_down_changes_no_edition(tree: Tree<Text>, full: [Pick]) -> Bool {
  claim succeeds and result

  before = tree.edition(full) catch _ { return true }
  after = tree.push_down().edition(full)
  proof shape_decides(before, after)
  before == after
}

// If two selections are accepted, so is the other order, and it leaves the same options open. If
// the rest then leads to an edition, it leads to the same one there.
pub fn selections_commute(tree: Tree<Text>, first: [Pick], second: [Pick], rest: [Pick]) -> Bool {
  claim succeeds and result

  once = tree.select(first) catch _ { return true }
  twice = once.select(second) catch _ { return true }
  other = tree.select(second)
  other_twice = other.select(first)
  proof narrowing_commutes(
    tree.space, once.space, twice.space, other.space, other_twice.space, first, second,
  )
  if twice.dimensions() != other_twice.dimensions() { return false }

  proof like_spaces_decide_alike(twice.space, other_twice.space, rest)
  edition = twice.edition(rest) catch _ { return true }
  other_edition = other_twice.edition(rest)
  proof shape_decides(edition, other_edition)
  edition == other_edition
}

// An edition of a selected tree is the one that the whole tree has for the same full selection.
pub fn selecting_changes_no_edition(tree: Tree<Text>, some_picks: [Pick], full: [Pick]) -> Bool {
  claim if succeeds { result }

  whole = tree.edition(full)
  selected = tree.select(some_picks).edition(full)
  proof narrowing_keeps_decision(tree.space, some_picks, full)
  proof shape_decides(whole, selected)
  whole == selected
}

// If a tree has an edition for a selection, then the fold's answer for it is that edition's.
pub fn folding_agrees_with_editions(
  tree: Tree<Text>,
  empty: Int,
  step: pure fn(Int, Text, Int) -> Int,
  full: [Pick],
) -> Bool {
  claim succeeds and result

  edition = tree.edition(full) catch _ { return true }
  tree.fold(empty, step).at(full) == edition.fold(empty, step)
}

// If selecting and then folding leads to an answer, folding and then selecting leads to the same.
pub fn folding_commutes_with_selecting(
  tree: Tree<Text>,
  empty: Int,
  step: pure fn(Int, Text, Int) -> Int,
  some_picks: [Pick],
  rest: [Pick],
) -> Bool {
  claim succeeds and result

  selected_first = tree.select(some_picks).fold(empty, step).at(rest) catch _ { return true }
  tree.fold(empty, step).select(some_picks).at(rest) == selected_first
}

// Each edition is allowed by exactly one selection in the group of its own answer, and by none in
// any other group.
pub fn groups_sort_the_editions(
  tree: Tree<Text>,
  empty: Int,
  step: pure fn(Int, Text, Int) -> Int,
  full: [Pick],
) -> ProofOnly<Bool> {
  claim if succeeds { result }

  answer = tree.edition(full).fold(empty, step)
  config = tree.space.decide(full)
  answers = tree.fold(empty, step)
  groups = answers.groups()
  few = answers.selections(answer, 1)
  proof_only(
    (any group in groups { group.answer == answer })
      and are_distinct(groups.map(group => group.answer))
      and (every group in groups {
        matches(group.selections, config) == Int(group.answer == answer)
      })
      and few.size == 1
  )
}
