// Lists a group's selections, which are the paths through its condition that lead to true.
import ./condition { Condition, branches, is_readable, simplified }
import ./diagram { Remainders }
import ./order { Order }
import ./space { Configuration, Dimension, Pick, Selection, Space, editions_are_below_counts }
import ./splitting { shorter_order }

// A group of at most this many selections isn't worth the search for a shorter way to list it.
const short_group = 100

// The paths from a node to true. They're in the declared order of dimensions, unless that makes a
// long list and another order makes a shorter one.
pub fn listed(
  edit remainders: Remainders<Bool?>,
  root: Size,
  space: Space,
  limit: Size?,
) -> List<Selection> {
  claim remainders.extends(old remainders) and are_open(result, space)
  claim if limit is some(most) { result.size <= most }
  claim if is_readable(old remainders, space) { is_readable(remainders, space) }
  claim every config: Configuration {
    if is_readable(old remainders, space)
        and space.has(config)
        and (old remainders).at(root, space.point(config)) is some(some(is_met)) {
      has_listed(result, config, Int(is_met), limit)
    }
  }

  if limit is some(most) and most <= short_group {
    return paths(edit remainders, root, space, limit)
  }

  start = paths(edit remainders, root, space, short_group + 1)
  if start.size <= short_group { return start }

  condition = Condition { diagram: remainders.diagram(root), gaps: remainders.gaps }
  var reordered = condition.remainders(space, shorter_order(condition, space, limit))
  paths(edit reordered, condition.diagram.root, space, limit)
}

// A selection for each path from a node to true, in the order that the remainders are read in.
fn paths(
  edit remainders: Remainders<Bool?>,
  root: Size,
  space: Space,
  limit: Size?,
) -> List<Selection> {
  claim remainders.extends(old remainders) and are_open(result, space)
  claim if limit is some(most) { result.size <= most }
  claim if is_readable(old remainders, space) { is_readable(remainders, space) }
  claim every config: Configuration {
    if is_readable(old remainders, space)
        and space.has(config)
        and (old remainders).at(root, space.point(config)) is some(some(is_met)) {
      has_listed(result, config, Int(is_met), limit)
    }
  }

  var path = List<Pick>(), found = List<Selection>()
  start = simplified(edit remainders, root, space)
  list_paths(edit remainders, start, space, 0, limit, edit path, edit found)
  found
}

// Adds the selections that begin with `path`, which has settled the ranks before `from`. Every
// question in a reduced diagram has a path to true, so little time goes to dead ends.
fn list_paths(
  edit remainders: Remainders<Bool?>,
  id: Size,
  space: Space,
  from: Size,
  limit: Size?,
  edit path: List<Pick>,
  edit found: List<Selection>,
) {
  spec was_right =
    is_readable(old remainders, space) and is_before(old path, space, (old remainders).order, from)

  claim path == old path and remainders.extends(old remainders)
  claim if limit is some(most) and (old found).size <= most {
    (old found).size <= found.size <= most
  }

  claim if limit == (old found).size { found == old found }
  claim if is_readable(old remainders, space) { is_readable(remainders, space) }
  claim if is_open(old path, space) and are_open(old found, space) { are_open(found, space) }
  claim every config: Configuration {
    if was_right
        and space.has(config)
        and share(old remainders, id, space, old path, config) is some(due) {
      has_listed(found, config, matches(old found, config) + due, limit)
    }
  }

  if limit == found.size { return }
  if remainders.nodes()[id] is :answer(is_met) {
    if is_met == true { found.push(path) }
    return
  }

  level = remainders.first_level(id) else panic("a question has a level")
  rank = remainders.order.rank(level)
  if rank < from {
    panic("a remainder doesn't ask about a level that's settled")
  }

  dimension = space.dimensions[level]
  proof editions_are_below_counts(space)  // This keeps the proof quick.
  next = branches(edit remainders, id, level, space)
  picks_for = picks_by_outcome(dimension, next, remainders)

  spec settled = remainders
  size = path.size
  for target, picks in picks_for {
    invariant path == old path and remainders.extends(settled)
    invariant if limit is some(most) and (old found).size <= most {
      (old found).size <= found.size <= most
    }

    invariant if is_readable(old remainders, space) { is_readable(remainders, space) }
    invariant if is_open(old path, space) and are_open(old found, space) { are_open(found, space) }
    invariant every config: Configuration {
      if was_right
          and space.has(config)
          and share(old remainders, id, space, old path, config) is some(due)
          and next.get(space.point(config).positions[level]) is some(own) {
        has_listed(
          found,
          config,
          matches(old found, config) + if _rest.has(own) { 0 } else { due },
          limit,
        )
      }
    }

    prove every config: Configuration {
      if was_right and space.has(config) {
        next.get(space.point(config).positions[level]) is some(own)
          and config.fits(path + picks) == (config.fits(path) and own == target)
      }
    } by {
      picks_narrow_a_path(space, level, next, target, path, picks, config)
    }

    path.extend(picks)
    prove if was_right { is_before(path, space, remainders.order, rank + 1) }
    prove every config: Configuration {
      if was_right
          and space.has(config)
          and share(old remainders, id, space, old path, config) is some(due)
          and next.get(space.point(config).positions[level]) is some(own) {
        share(remainders, target, space, path, config) == some(if own == target { due } else { 0 })
      }
    }

    // allow(may-not-terminate): each call is at least one rank further on.
    list_paths(edit remainders, target, space, rank + 1, limit, edit path, edit found)
    path.truncate(size)
  }
}

// The picks that lead to each outcome of a question, apart from false.
fn picks_by_outcome(
  dimension: Dimension,
  next: [Size],
  remainders: Remainders<Bool?>,
) -> Map<Size, List<Pick>> {
  require next.size == dimension.options.size
  claim every target, picks in result { are_picks_for(picks, target, dimension, next) }
  claim every target in next {
    result.has(target) or remainders.nodes().get(target) is some(:answer(some(false)))
  }

  var picks_for = Map<Size, List<Pick>>()
  for at, target in next {
    invariant every each, picks in picks_for {
      are_picks_for(picks, each, dimension, next[..at])
        and remainders.nodes().get(each) is not some(:answer(some(false)))
    }

    invariant every each in next[..at] {
      picks_for.has(each) or remainders.nodes().get(each) is some(:answer(some(false)))
    }

    if remainders.nodes()[target] is not :answer(some(false)) {
      picks_for.get_or_insert(target, []).push((dimension.name, dimension.options[at]))
    }
  }

  picks_for
}

// The claims are written in these terms.

// How many of the selections allow a configuration.
pub spec fn matches(selections: [Selection], config: Configuration) -> Int {
  selections.count(selection => config.fits(selection))
}

// How many of the selections that begin with `path` should allow a configuration.
spec fn share(
  remainders: Remainders<Bool?>,
  id: Size,
  space: Space,
  path: [Pick],
  config: Configuration,
) -> Int? {
  if config.fits(path) { Int(try try remainders.at(id, space.point(config))) } else { 0 }
}

pub spec fn has_listed(found: [Selection], config: Configuration, due: Int, limit: Size?) -> Bool {
  matches(found, config) <= due and (limit == found.size or matches(found, config) == due)
}

pub spec fn are_open(selections: [Selection], space: Space) -> Bool {
  every selection in selections { is_open(selection, space) }
}

spec fn is_open(picks: [Pick], space: Space) -> Bool {
  every pick in picks { space.is_open(pick.0, pick.1) }
}

// The picks name no dimension from this rank on.
spec fn is_before(picks: [Pick], space: Space, order: Order, rank: Int) -> Bool {
  every pick in picks {
    every at, each in space.dimensions { order.has_among_first(at, rank) or each.name != pick.0 }
  }
}

// These are the picks for just the options that lead to the target, and there's at least one.
spec fn are_picks_for(picks: [Pick], target: Size, dimension: Dimension, next: [Size]) -> Bool {
  picks.size > 0
    and next.size <= dimension.options.size
    and (every at, each in next {
      each != target or picks.has((dimension.name, dimension.options[at]))
    })
    and every pick in picks {
      pick.0 == dimension.name
        and any at, each in next { each == target and dimension.options[at] == pick.1 }
    }
}

proof fn picks_narrow_a_path(
  space: Space,
  level: Size,
  next: [Size],
  target: Size,
  path: [Pick],
  picks: [Pick],
  config: Configuration,
) {
  require level < space.dimensions.size, next.size == space.dimensions[level].options.size
  require space.has(config),
    every pick in path { pick.0 != space.dimensions[level].name },
    are_picks_for(picks, target, space.dimensions[level], next)
  claim next.get(space.point(config).positions[level]) is some(own)
    and config.fits(path + picks) == (config.fits(path) and own == target)
}
