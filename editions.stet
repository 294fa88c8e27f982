// Holds all the editions of a tree in one value with named choice points, and selects, folds and
// refactors them without expanding every combination.

pub module

import ./core/answers { answer_for, answers_of, space_of }
import ./core/check { check_tree }
import ./core/edition { resolve, shape }
import ./core/fold { fold_tree }
import ./core/meaning { folded, Shape, is_lean, part_meaning }
import ./core/part
import ./core/problem
import ./core/reach { consistent_is_reachable, is_reachable }
import ./core/refactor { Goal, refactor }
import ./core/rule { obeys, obeys_all_but }
import ./core/scope { Scope }
import ./core/space { Configuration, Space }
import ./core/validity {
  closing_adds_no_mistake, is_covered, is_exhaustive, is_one_root, is_well_written,
}

// Something that editions differ by, such as a region, with the names of its options.
pub type Dimension = space.Dimension

// A dimension's name and one of its options, such as ("region", "eu").
pub type Pick = space.Pick

// A list of picks. It leaves open the dimensions that it doesn't name. If it names one several
// times, it allows each of those options.
pub type Selection = space.Selection

// A named rule that forbids some combinations. Build one with `forbid` or `requires`.
pub type Rule = rule.Rule

// Why a tree, a selection or the lifting of a rule was refused.
pub type Problem = problem.Problem

// A node or a choice. Build one with `node`, `choice` or `only`, and read one with `match`.
pub type Part<T: Key + Copy + Owned> = part.Part<T>

// One alternative of a choice. Build one with `when` or `otherwise`.
pub type Alternative<T: Key + Copy + Owned> = part.Alternative<T>

// A tree without choices, which has a `label` and `children`.
pub type Edition<T: Key + Copy + Owned> = edition.Edition<T>

// What a fold returns: an answer for each edition.
pub type Answers<R: Key + Copy + Owned> = answers.Answers<R>

// An `answer`, and the `selections` that lead to it.
pub type Group<R: Key + Copy + Owned> = answers.Group<R>

// Writes a selection for a person to read, as in "region=eu|uk, plan=pro".
pub fn describe(selection: [Pick]) -> Text {
  if selection.is_empty() { return "every edition" }
  by_dimension = selection.group_by(pick => pick.0)
  by_dimension.map((name, picks) => "{name}={picks.map(pick => pick.1).join("|")}").join(", ")
}

pub fn node<T: Key + Copy + Owned>(take label: T, take children: List<Part<T>> = []) -> Part<T> {
  :node(label, children)
}

// A choice point. In an edition, the parts of one alternative take its place among its siblings.
pub fn choice<T: Key + Copy + Owned>(
  dimension: Str,
  take alternatives: List<Alternative<T>>,
) -> Part<T> {
  :choice(dimension, alternatives)
}

// The alternative for these options. It may have any number of parts, or none.
pub fn when<T: Key + Copy + Owned>(
  take options: List<Text>,
  take parts: List<Part<T>>,
) -> Alternative<T> {
  Alternative { options, parts }
}

// The alternative for all the options that a choice doesn't list. It has to come last.
pub fn otherwise<T: Key + Copy + Owned>(take parts: List<Part<T>>) -> Alternative<T> {
  Alternative { options: [], parts, is_otherwise: true }
}

// Parts that are there for these options, and left out for the others.
pub fn only<T: Key + Copy + Owned>(
  dimension: Str,
  take options: List<Text>,
  take parts: List<Part<T>>,
) -> Part<T> {
  choice(dimension, [when(options, parts), otherwise([])])
}

// "Never A": forbids each combination that the selection allows.
pub fn forbid(name: Str, take selection: Selection) -> Rule { Rule { name, selection } }

// "A requires B": forbids each combination that `selection` allows and `required` doesn't.
pub fn requires(name: Str, take selection: Selection, take required: Selection) -> Rule {
  Rule { name, selection, required }
}

// All the editions of a tree whose nodes have labels of type T.
pub type Tree<T: Key + Copy + Owned> {
  internal readonly space: Space,
  pub readonly root: Part<T>,
  // Refactoring drops what the rules put out of reach, which lifting one needs back. So a tree that
  // was built with rules keeps its first root, and shares that with the trees made from it.
  written: Frozen<Part<T>>?,
  // How far `root` has been refactored since then.
  goal: Goal? = none,
}
  claim @space.rules.is_empty() or @written is not none
  claim every config: Configuration {
    if @written is some(first) and @space.has(config) {
      part_meaning(@root, config) == part_meaning(first.value, config)
    }
  }

// What was refactored away doesn't count.
pub Tree<T> is Equal {
  fn equals(self, other: Self) -> Bool { @space.is_given_as(other.space) and @root == other.root }
}

// Checks a tree, and keeps it as it's written. Its editions are the combinations that no rule
// forbids, and there has to be one. Every name has to be declared, and each option that some
// edition brings to a choice needs one alternative there. If the root is a choice, each of its
// alternatives has to hold exactly one part.
pub fn Tree.new(
  take dimensions: List<Dimension>,
  take root: Part<T>,
  take rules: List<Rule> = [],
) -> Tree<T> fails Problem {
  claim if succeeds { result.root == old root and result.rules() == old rules }
  claim if succeeds and not (old rules).is_empty() { result.was_written_as(old root) }

  claim if succeeds and (old rules).is_empty() { result.dimensions() == old dimensions }
  claim if succeeds and not (old rules).is_empty() { result.space.is_tight() }
  claim every config: Configuration {
    if succeeds {
      result.space.has(config) == (config.is_within(old dimensions) and obeys(config, old rules))
        and result.space.is_picked(config) == config.is_within(old dimensions)
    }
  }

  claim if succeeds and not (old rules).is_empty() {
    Space(old dimensions).accepts_rules(old rules)
  }

  claim if succeeds {
    is_well_written(result.root, result.space) and is_one_root(result.root) and result.is_complete()
  }

  claim if Space(old dimensions) returns declared {
    if ((old rules).is_empty() or declared.accepts_rules(old rules))
        and is_well_written(old root, declared)
        and is_one_root(old root)
        and is_exhaustive(old root, declared) {
      succeeds
    }
  } by {
    // As a step in the body, this would stop an importer's proofs (slow/importer.sh).
    if Space(old dimensions) returns plain and plain.with_rules(old rules) returns ruled {
      closing_adds_no_mistake(old root, plain, ruled)
    }
  }

  declared = Space(dimensions).with_rules(rules)
  check_tree(root, declared)
  written = if declared.rules.is_empty() { none } else { some(Frozen.of(root)) }
  Tree { space: declared, root, written }
}

// The dimensions, each with the options that are still open, which some edition has.
pub fn Tree.dimensions(self) -> [Dimension] { @space.dimensions }

// The rules, as they were written.
pub fn Tree.rules(self) -> [Rule] { @space.rules }

// How many nodes the tree stores, in all of its alternatives.
pub fn Tree.node_count(self) -> Int { @root.node_count() }

// Returns the edition for a full selection, which is one that leaves exactly one. It may leave out
// a dimension that the rules or earlier selections settle.
pub fn Tree.edition(self, selection: [Pick]) -> Edition<T> fails Problem {
  claim succeeds == @space.is_full(selection)
  claim if succeeds {
    [shape(result)] == part_meaning(@root, @space.decide(selection))
  }

  the_root(resolve([@root], @space.decide(selection)))
}

// Returns the tree of just those editions that a selection allows, pruned. A dimension that's
// selected stays in `dimensions()` with the options that were picked, so a later selection may
// narrow it further, and fails if it would leave no edition.
pub fn Tree.select(self, selection: [Pick]) -> Tree<T> fails Problem {
  claim succeeds == @space.accepts(selection)
  claim if succeeds {
    result.space == @space.narrowed(selection)
      and result.agrees_with(self)
      and result.is_complete()
      and result.is_tidy()
  }

  open = @space.narrowed(selection)
  Tree { ..self, space: open, root: @refactored_root(open, :prune), goal: @goal else :prune }
}

// Returns the tree without one of its rules. What's been picked stays picked. Each new edition
// holds what was first written for it, and the tree is pruned or pushed down again if this one was.
// It fails if there's no such rule, or if a choice as written has no alternative for a new edition.
pub fn Tree.lift(self, name: Str) -> Tree<T> fails Problem {
  claim if not @space.has_rule(name) { fails :unknown_rule(given) and given == name }
  claim if succeeds {
    result.space == @space.without_rule(name)
      and result.rules() == @rules().filter(rule => rule.name != name)
      and result.is_complete()
  }

  // No edition is lost or changed.
  claim if succeeds { @agrees_with(result) }
  claim every config: Configuration {
    if succeeds and @space.has(config) { result.space.has(config) }
  }

  // The picks and the other rules stay in force, and nothing else does.
  claim every config: Configuration {
    if succeeds {
      result.space.has(config)
        == (@space.is_picked(config) and obeys_all_but(config, @rules(), name))
    }
  }

  wider = @space.without_rule(name)
  written = @written else panic("a tree with rules keeps its first root")
  check_tree(written.value, wider)
  lifted = Tree { space: wider, root: written.value, written }
  match @goal {
    none => lifted
    :prune => lifted.prune()
    :push_down => lifted.push_down()
  }
}

// Removes the alternatives that no edition reaches, joins those that are equal, and replaces a
// choice that has only one left with its parts. Each alternative of the result lists its options.
pub fn Tree.prune(self) -> Tree<T> {
  claim result.space == @space
    and result.agrees_with(self)
    and result.is_complete()
    and result.is_tidy()

  Tree { ..self, root: @refactored_root(@space, :prune), goal: @goal else :prune }
}

// Prunes the tree, and moves what a choice's alternatives have in common out of it, so that choices
// are left around the parts that differ.
pub fn Tree.push_down(self) -> Tree<T> {
  claim result.space == @space
    and result.agrees_with(self)
    and result.is_complete()
    and result.is_tidy()

  // Under rules, fewer options may reach a choice once it has moved inside another.
  pushed = Tree { ..self, root: @refactored_root(@space, :push_down), goal: :push_down }
  if @space.rules.is_empty() { pushed } else { pushed.prune() }
}

// Returns what `Edition.fold` would for each edition. `step` is only given arguments that folding
// some edition would give it. The work grows with the number of different answers along the way,
// and with how tangled the dimensions that decide them are. README.md says more under its costs.
pub fn Tree.fold<T: Key + Copy + Owned, R: Key + Copy + Owned>(
  self,
  empty: R,
  step: pure fn(R, T, R) -> R,
) -> Answers<R> {
  claim space_of(result) == @space
  claim every config: Configuration {
    if @space.has(config) {
      answer_for(result, config) == some(folded(part_meaning(@root, config), empty, empty, step))
    }
  }

  (diagram, order) = fold_tree(@root, @space, empty, step)
  answers_of(@space, diagram, order)
}

// Its callers build the tree. Doing that here would take a `proved require` on `open`, which each
// importer would have to prove again (slow/importer.sh).
fn Tree.refactored_root(self, open: Space, goal: Goal) -> Part<T> {
  claim is_lean([result]) and is_reachable([result], open, [])
  claim every config: Configuration {
    if open.has(config) {
      part_meaning(result, config) == part_meaning(@root, config) and is_covered(result, config)
    }
  }

  root = the_root(refactor([@root], Scope(open), goal))
  proof consistent_is_reachable([root], open, [])
  root
}

fn the_root<Root: Owned>(take roots: List<Root>) -> Root {
  if roots.size != 1 { panic("Tree.new checks that every edition has one root") }
  roots.remove(0)
}

// The claims above are written in these terms, and those of meaning.stet, reach.stet and
// validity.stet in core/.

pub spec fn Tree.was_written_as(self, root: Part<T>) -> Bool {
  @written is some(first) and first.value == root
}

// Both keep the same first root, and each edition of this tree is the one that the other has for
// the same configuration.
pub spec fn Tree.agrees_with(self, other: Tree<T>) -> Bool {
  @written == other.written and every config: Configuration {
    if @space.has(config) {
      part_meaning(@root, config) == part_meaning(other.root, config)
    }
  }
}

// No edition falls back on an alternative that wasn't written for it.
pub spec fn Tree.is_complete(self) -> Bool {
  every config: Configuration {
    if @space.has(config) { is_covered(@root, config) }
  }
}

// Each choice has two or more alternatives, which all differ, and some selection reaches each.
pub spec fn Tree.is_tidy(self) -> Bool { is_lean([@root]) and is_reachable([@root], @space, []) }
