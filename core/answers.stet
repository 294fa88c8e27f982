// What a fold returns.
import ./condition { Condition, branches, is_readable, simplified }
import ./diagram { Diagram, Point, Remainders, combine, locked_levels }
import ./meaning { are_distinct }
import ./naming { short_condition }
import ./order { Order }
import ./problem { Problem }
import ./space {
  Configuration, Dimension, Pick, Selection, Space, editions_are_below_counts, positions_in,
}
import ./splitting { shorter_order }

// A group of at most this many selections isn't worth the search for a shorter way to list it.
const short_group = 100

// An answer for each edition of a tree, stored without listing the editions. The diagram has none
// for a combination that a rule forbids, and asks in `order`.
pub type Answers<R: Key + Copy + Owned> { space: Space, diagram: Diagram<R?>, order: Order }

pub Answers<R> is Equal {
  fn equals(self, other: Self) -> Bool {
    @space.is_open_as(other.space) and @diagram.agrees_with(other.diagram)
  }
}

// An answer, and the selections that lead to it. No edition is allowed by two of them, and they
// leave out any dimension that has no bearing on whether an edition has this answer. They're read
// under the tree's rules, so they may span forbidden combinations.
pub data Group<R: Key + Copy + Owned> { answer: R, selections: List<Selection> }

pub fn answers_of<R: Key + Copy + Owned>(
  take space: Space,
  take diagram: Diagram<R?>,
  take order: Order,
) -> Answers<R> {
  Answers { space, diagram, order }
}

// The answer for a full selection.
pub fn Answers.at(self, selection: [Pick]) -> R fails Problem {
  claim succeeds == @space.is_full(selection)
  claim if succeeds and answer_for(self, @space.decide(selection)) is some(answer) {
    result == answer
  }

  @diagram.answer(@space.positions(@space.decide(selection)))
    else panic("every edition has an answer")
}

// The answers of just those editions that a selection allows.
pub fn Answers.select(self, selection: [Pick]) -> Answers<R> fails Problem {
  claim succeeds == @space.accepts(selection)
  claim if succeeds { result.space == @space.narrowed(selection) }
  claim every config: Configuration {
    if succeeds and result.space.has(config) and answer_for(self, config) is some(answer) {
      answer_for(result, config) == some(answer)
    }
  }

  space = @space.narrowed(selection)
  diagram = @diagram.narrowed(positions_in(space.dimensions, @space.dimensions))
  Answers { space, diagram, order: @order }
}

// Each answer that some edition has, once, in the order of their groups.
pub fn Answers.distinct(self) -> List<R> {
  claim are_distinct(result)
  claim every config: Configuration {
    if answer_for(self, config) is some(answer) { result.has(answer) }
  }

  @diagram.answers().filter_map(answer => answer)
}

// Each distinct answer, with all the selections that lead to it. Every edition is allowed by
// exactly one of those selections. If many dimensions all affect the answer, that can be too many
// to list, so use `distinct` and `selections` then.
pub fn Answers.groups(self) -> List<Group<R>> {
  claim result.map(group => group.answer) == @distinct()
  claim are_distinct(result.map(group => group.answer))
  claim every config: Configuration {
    if answer_for(self, config) is some(answer) {
      any group in result { group.answer == answer }
    }
  }

  claim every group in result { is_group(self, group.answer, group.selections, true) }

  var conditions = @diagram.conditions(), groups = List<Group<R>>()
  spec first = conditions
  (answers, packs) = (@distinct(), @packs())
  editions = if @space.rules.is_empty() {
    none
  } else {
    some(@diagram.map(each => each is not none))
  }

  for at, answer in answers {
    invariant is_readable(conditions.remainders, @space)
      and conditions.remainders.extends(first.remainders)
    invariant groups.map(group => group.answer) == answers[..at]
    invariant every group in groups { is_group(self, group.answer, group.selections, true) }

    root = conditions.roots[some(answer)]
    selections = if editions is some(is_edition) {
      @listed_under_rules(
        editions_only(conditions.remainders.diagram(root), is_edition, @order),
        packs,
        none,
      )
    } else {
      listed(edit conditions.remainders, root, @space, none)
    }

    groups.push(Group { answer, selections })
  }

  groups
}

// An answer's group if it has fewer than `limit` selections. Otherwise this returns that many
// selections that lead to the answer and don't overlap, and the rest aren't worked out.
pub fn Answers.selections(self, answer: R, limit: Size) -> List<Selection> {
  claim result.size <= limit and is_group(self, answer, result, result.size < limit)

  condition = @diagram.map(each => if each is some(own) { some(own == answer) } else { none })
  if not @space.rules.is_empty() { return @listed_under_rules(condition, @packs(), limit) }

  var remainders = condition.remainders()
  listed(edit remainders, condition.root, @space, limit)
}

// The levels that may be shorter to name than those that the rules lock them to.
fn Answers.packs(self) -> Set<Size> {
  locked_levels(@space.allowed, @space.order, @space.dimensions.size)
}

fn editions_only(
  condition: Diagram<Bool?>,
  is_edition: Diagram<Bool>,
  order: Order,
) -> Diagram<Bool?> {
  claim every point: Point {
    if condition.at(point) is some(is_met) and is_edition.at(point) == some(true) {
      result.at(point) == some(is_met)
    }
  }

  combine(condition, is_edition, order, (is_met, is_kept) => if is_kept { is_met } else { none })
}

// The selections that lead to true in a diagram that has gaps.
fn Answers.listed_under_rules(
  self,
  diagram: Diagram<Bool?>,
  packs: Set<Size>,
  limit: Size?,
) -> List<Selection> {
  claim are_open(result, @space)
  claim if limit is some(most) { result.size <= most }
  claim every config: Configuration {
    if @space.has(config) and diagram.at(@space.point(config)) is some(some(is_met)) {
      has_listed(result, config, Int(is_met), limit)
    }
  }

  condition = short_condition(diagram, @order, @space, packs)
  var remainders = condition.remainders(@space)

  proof editions_are_below_counts(@space)

  // This step keeps the proof quick.
  prove every config: Configuration {
    if @space.has(config) and diagram.at(@space.point(config)) is some(some(is_met)) {
      remainders.at(condition.diagram.root, @space.point(config)) == some(some(is_met))
    }
  }

  trimmed(listed(edit remainders, condition.diagram.root, @space, limit), @space)
}

fn trimmed(selections: [Selection], space: Space) -> List<Selection> {
  claim result.size == selections.size
  claim if are_open(selections, space) { are_open(result, space) }
  claim every config: Configuration {
    if space.has(config) { matches(result, config) == matches(selections, config) }
  }

  selections.map(selection => space.trimmed(selection))
}

// The paths from a node to true. They're in the declared order of dimensions, unless that makes a
// long list and another order makes a shorter one.
fn listed(
  edit remainders: Remainders<Bool?>,
  root: Size,
  space: Space,
  limit: Size?,
) -> List<Selection> {
  claim remainders.extends(old remainders) and are_open(result, space)
  claim if limit is some(most) { result.size <= most }
  claim if is_readable(old remainders, space) { is_readable(remainders, space) }
  claim every config: Configuration {
    if is_readable(old remainders, space)
        and space.has(config)
        and (old remainders).at(root, space.point(config)) is some(some(is_met)) {
      has_listed(result, config, Int(is_met), limit)
    }
  }

  if limit is some(most) and most <= short_group {
    return paths(edit remainders, root, space, limit)
  }

  start = paths(edit remainders, root, space, short_group + 1)
  if start.size <= short_group { return start }

  condition = Condition { diagram: remainders.diagram(root), gaps: remainders.gaps }
  var reordered = condition.remainders(space, shorter_order(condition, space, limit))
  paths(edit reordered, condition.diagram.root, space, limit)
}

// A selection for each path from a node to true, in the order that the remainders are read in.
fn paths(
  edit remainders: Remainders<Bool?>,
  root: Size,
  space: Space,
  limit: Size?,
) -> List<Selection> {
  claim remainders.extends(old remainders) and are_open(result, space)
  claim if limit is some(most) { result.size <= most }
  claim if is_readable(old remainders, space) { is_readable(remainders, space) }
  claim every config: Configuration {
    if is_readable(old remainders, space)
        and space.has(config)
        and (old remainders).at(root, space.point(config)) is some(some(is_met)) {
      has_listed(result, config, Int(is_met), limit)
    }
  }

  var path = List<Pick>(), found = List<Selection>()
  start = simplified(edit remainders, root, space)
  list_paths(edit remainders, start, space, 0, limit, edit path, edit found)
  found
}

// Adds the selections that begin with `path`, which has settled the ranks before `from`. Every
// question in a reduced diagram has a path to true, so little time goes to dead ends.
fn list_paths(
  edit remainders: Remainders<Bool?>,
  id: Size,
  space: Space,
  from: Size,
  limit: Size?,
  edit path: List<Pick>,
  edit found: List<Selection>,
) {
  spec was_right =
    is_readable(old remainders, space) and is_before(old path, space, (old remainders).order, from)

  claim path == old path and remainders.extends(old remainders)
  claim if limit is some(most) and (old found).size <= most {
    (old found).size <= found.size <= most
  }

  claim if limit == (old found).size { found == old found }
  claim if is_readable(old remainders, space) { is_readable(remainders, space) }
  claim if is_open(old path, space) and are_open(old found, space) { are_open(found, space) }
  claim every config: Configuration {
    if was_right
        and space.has(config)
        and share(old remainders, id, space, old path, config) is some(due) {
      has_listed(found, config, matches(old found, config) + due, limit)
    }
  }

  if limit == found.size { return }
  if remainders.nodes()[id] is :answer(is_met) {
    if is_met == true { found.push(path) }
    return
  }

  level = remainders.first_level(id) else panic("a question has a level")
  rank = remainders.order.rank(level)
  if rank < from {
    panic("a remainder doesn't ask about a level that's settled")
  }

  dimension = space.dimensions[level]
  proof editions_are_below_counts(space)  // This keeps the proof quick.
  next = branches(edit remainders, id, level, space)
  picks_for = picks_by_outcome(dimension, next, remainders)

  spec settled = remainders
  size = path.size
  for target, picks in picks_for {
    invariant path == old path and remainders.extends(settled)
    invariant if limit is some(most) and (old found).size <= most {
      (old found).size <= found.size <= most
    }

    invariant if is_readable(old remainders, space) { is_readable(remainders, space) }
    invariant if is_open(old path, space) and are_open(old found, space) { are_open(found, space) }
    invariant every config: Configuration {
      if was_right
          and space.has(config)
          and share(old remainders, id, space, old path, config) is some(due)
          and next.get(space.point(config).positions[level]) is some(own) {
        has_listed(
          found,
          config,
          matches(old found, config) + if _rest.has(own) { 0 } else { due },
          limit,
        )
      }
    }

    prove every config: Configuration {
      if was_right and space.has(config) {
        next.get(space.point(config).positions[level]) is some(own)
          and config.fits(path + picks) == (config.fits(path) and own == target)
      }
    } by {
      picks_narrow_a_path(space, level, next, target, path, picks, config)
    }

    path.extend(picks)
    prove if was_right { is_before(path, space, remainders.order, rank + 1) }
    prove every config: Configuration {
      if was_right
          and space.has(config)
          and share(old remainders, id, space, old path, config) is some(due)
          and next.get(space.point(config).positions[level]) is some(own) {
        share(remainders, target, space, path, config) == some(if own == target { due } else { 0 })
      }
    }

    // allow(may-not-terminate): each call is at least one rank further on.
    list_paths(edit remainders, target, space, rank + 1, limit, edit path, edit found)
    path.truncate(size)
  }
}

// The picks that lead to each outcome of a question, apart from false.
fn picks_by_outcome(
  dimension: Dimension,
  next: [Size],
  remainders: Remainders<Bool?>,
) -> Map<Size, List<Pick>> {
  require next.size == dimension.options.size
  claim every target, picks in result { are_picks_for(picks, target, dimension, next) }
  claim every target in next {
    result.has(target) or remainders.nodes().get(target) is some(:answer(some(false)))
  }

  var picks_for = Map<Size, List<Pick>>()
  for at, target in next {
    invariant every each, picks in picks_for {
      are_picks_for(picks, each, dimension, next[..at])
        and remainders.nodes().get(each) is not some(:answer(some(false)))
    }

    invariant every each in next[..at] {
      picks_for.has(each) or remainders.nodes().get(each) is some(:answer(some(false)))
    }

    if remainders.nodes()[target] is not :answer(some(false)) {
      picks_for.get_or_insert(target, []).push((dimension.name, dimension.options[at]))
    }
  }

  picks_for
}

// The claims are written in these terms.

// No edition with another answer is allowed by any of these selections, and one with this answer
// is allowed by just one of them, or by at most one if they aren't the whole group.
pub spec fn is_group<R: Key + Copy + Owned>(
  answers: Answers<R>,
  answer: R,
  selections: [Selection],
  is_whole: Bool,
) -> Bool {
  are_open(selections, answers.space) and every config: Configuration {
    if answers.space.has(config) and answer_for(answers, config) is some(own) {
      due = Int(own == answer)
      if is_whole { matches(selections, config) == due } else { matches(selections, config) <= due }
    }
  }
}

// How many of the selections allow a configuration.
pub spec fn matches(selections: [Selection], config: Configuration) -> Int {
  selections.count(selection => config.fits(selection))
}

// How many of the selections that begin with `path` should allow a configuration.
spec fn share(
  remainders: Remainders<Bool?>,
  id: Size,
  space: Space,
  path: [Pick],
  config: Configuration,
) -> Int? {
  if config.fits(path) { Int(try try remainders.at(id, space.point(config))) } else { 0 }
}

spec fn has_listed(found: [Selection], config: Configuration, due: Int, limit: Size?) -> Bool {
  matches(found, config) <= due and (limit == found.size or matches(found, config) == due)
}

spec fn are_open(selections: [Selection], space: Space) -> Bool {
  every selection in selections { is_open(selection, space) }
}

spec fn is_open(picks: [Pick], space: Space) -> Bool {
  every pick in picks { space.is_open(pick.0, pick.1) }
}

// The picks name no dimension from this rank on.
spec fn is_before(picks: [Pick], space: Space, order: Order, rank: Int) -> Bool {
  every pick in picks {
    every at, each in space.dimensions { order.has_among_first(at, rank) or each.name != pick.0 }
  }
}

// These are the picks for just the options that lead to the target, and there's at least one.
spec fn are_picks_for(picks: [Pick], target: Size, dimension: Dimension, next: [Size]) -> Bool {
  picks.size > 0
    and next.size <= dimension.options.size
    and (every at, each in next {
      each != target or picks.has((dimension.name, dimension.options[at]))
    })
    and every pick in picks {
      pick.0 == dimension.name
        and any at, each in next { each == target and dimension.options[at] == pick.1 }
    }
}

proof fn picks_narrow_a_path(
  space: Space,
  level: Size,
  next: [Size],
  target: Size,
  path: [Pick],
  picks: [Pick],
  config: Configuration,
) {
  require level < space.dimensions.size, next.size == space.dimensions[level].options.size
  require space.has(config),
    every pick in path { pick.0 != space.dimensions[level].name },
    are_picks_for(picks, target, space.dimensions[level], next)
  claim next.get(space.point(config).positions[level]) is some(own)
    and config.fits(path + picks) == (config.fits(path) and own == target)
}

pub spec fn space_of<R: Key + Copy + Owned>(answers: Answers<R>) -> Space { answers.space }

pub spec fn answer_for<R: Key + Copy + Owned>(answers: Answers<R>, config: Configuration) -> R? {
  try answers.diagram.at(answers.space.point(config))
}
