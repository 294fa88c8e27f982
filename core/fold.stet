// Folds every edition of a tree in one pass. Editions that agree on the answer so far share the
// work that follows.
import ./attempt { Attempt, Room, TooBroad }
import ./diagram { Diagram, combine_within }
import ./meaning { Shape, chosen, folded, folded_in_two, meaning, part_meaning }
import ./order { Order }
import ./part { Alternative, Part }
import ./routes { Routes }
import ./rule { allowed_by }
import ./space { Configuration, Space }
import ./survey { fold_orders }

// Which order of dimensions keeps the diagrams small depends on `step`, so this tries a few in
// turn, and allows them more room in each round. A combination that a rule forbids gets no answer.
// Also returns the order that the diagram asks in.
pub fn fold_tree<T: Key + Copy + Owned, R: Key + Copy + Owned>(
  root: Part<T>,
  space: Space,
  empty: R,
  step: pure fn(R, T, R) -> R,
) -> (Diagram<R?>, Order) {
  claim every config: Configuration {
    if space.has(config) {
      result.0.at(space.point(config))
        == some(some(folded(part_meaning(root, config), empty, empty, step)))
    }
  }

  orders = fold_orders(root, space)

  // In an order that suits it, a diagram takes a few nodes for each answer and dimension, or for
  // each answer and node of the rules' own diagram.
  var room = Room.expecting(max(space.dimensions.size, space.allowed.nodes.size))
  loop {
    for order in orders {
      attempt = Attempt { order, room: if orders.size > 1 { room } else { none } }
      diagram = fold_within(root, space, attempt, empty, step) catch TooBroad(_) { continue }
      return (diagram, order)
    }

    room.grow()
  }
}

pub fn fold_within<T: Key + Copy + Owned, R: Key + Copy + Owned>(
  root: Part<T>,
  space: Space,
  attempt: Attempt,
  empty: R,
  step: pure fn(R, T, R) -> R,
) -> Diagram<R?> fails TooBroad {
  claim every config: Configuration {
    if succeeds and space.has(config) {
      result.at(space.point(config))
        == some(some(folded(part_meaning(root, config), empty, empty, step)))
    }
  }

  start = allowed_by(space.rules, space.dimensions, attempt)
    .map(is_edition => if is_edition { Progress.reached(empty) } else { :elsewhere })
  fold_part(root, start, space, attempt, empty, step)
    .map(progress => if progress is :reached(answer) { some(answer) } else { none })
}

// The answer so far, for editions that reach the part in hand. Other combinations are marked, so
// that `step` never sees a mixture of alternatives that no edition has.
type Progress<R: Key + Copy + Owned> = reached(R) | elsewhere

fn fold_parts<T: Key + Copy + Owned, R: Key + Copy + Owned>(
  parts: [Part<T>],
  take before: Diagram<Progress<R>>,
  space: Space,
  attempt: Attempt,
  empty: R,
  step: pure fn(R, T, R) -> R,
) -> Diagram<Progress<R>> fails TooBroad {
  claim every config: Configuration {
    if succeeds and space.has(config) and (old before).at(space.point(config)) is some(start) {
      result.at(space.point(config)) == some(advanced(start, meaning(parts, config), empty, step))
    }
  }

  var after = before
  for at, part in parts {
    // Each configuration's answer has taken in the parts so far.
    invariant every config: Configuration {
      if space.has(config) and (old before).at(space.point(config)) is some(start) {
        after.at(space.point(config))
          == some(advanced(start, meaning(parts[..at], config), empty, step))
      }
    }

    prove every config: Configuration {
      every start: R {
        folded(meaning(parts[..at + 1], config), start, empty, step) == folded(
          part_meaning(part, config),
          folded(meaning(parts[..at], config), start, empty, step),
          empty,
          step,
        )
      }
    } by {
      folded_in_two(meaning(parts[..at], config), part_meaning(part, config), start, empty, step)
    }

    after = fold_part(part, after, space, attempt, empty, step)
  }

  after
}

fn fold_part<T: Key + Copy + Owned, R: Key + Copy + Owned>(
  part: Part<T>,
  before: Diagram<Progress<R>>,
  space: Space,
  attempt: Attempt,
  empty: R,
  step: pure fn(R, T, R) -> R,
) -> Diagram<Progress<R>> fails TooBroad {
  claim every config: Configuration {
    if succeeds and space.has(config) and before.at(space.point(config)) is some(start) {
      result.at(space.point(config))
        == some(advanced(start, part_meaning(part, config), empty, step))
    }
  }

  match part {
    :node(label, []) => before.map(progress => match progress {
      :reached(answer) => Progress.reached(step(answer, label, empty))
      :elsewhere => :elsewhere
    })
    :node(label, children) => {
      fresh =
        before.map(progress => if progress is :elsewhere { progress } else { :reached(empty) })
      inside = fold_parts(children, fresh, space, attempt, empty, step)
      combine_within(before, inside, attempt, (earlier, below) => match (earlier, below) {
        (:reached(a), :reached(b)) => Progress.reached(step(a, label, b))
        else => :elsewhere
      })
    }
    :choice(dimension, alternatives) =>
      fold_choice(dimension, alternatives, before, space, attempt, empty, step)
  }
}

fn fold_choice<T: Key + Copy + Owned, R: Key + Copy + Owned>(
  dimension: Str,
  alternatives: [Alternative<T>],
  before: Diagram<Progress<R>>,
  space: Space,
  attempt: Attempt,
  empty: R,
  step: pure fn(R, T, R) -> R,
) -> Diagram<Progress<R>> fails TooBroad {
  claim every config: Configuration {
    if succeeds and space.has(config) and before.at(space.point(config)) is some(start) {
      result.at(space.point(config)) == some(
        advanced(start, part_meaning(:choice(dimension, alternatives), config), empty, step)
      )
    }
  }

  // Tree.new allows this where no edition reaches the choice.
  if alternatives.is_empty() { return before }

  taken = alternative_taken(dimension, alternatives, space)
  var after = copy before
  for at, alternative in alternatives {
    invariant every config: Configuration {
      if space.has(config)
          and before.at(space.point(config)) is some(start)
          and taken.at(space.point(config)) is some(i) {
        after.at(space.point(config)) == some(
          if i < at {
            advanced(start, meaning(alternatives[i].parts, config), empty, step)
          } else {
            start
          }
        )
      }
    }

    if alternative.parts.is_empty() { continue }
    entering = combine_within(before, taken, attempt, (progress, i) => if i == at {
      progress
    } else {
      :elsewhere
    })

    leaving = fold_parts(alternative.parts, entering, space, attempt, empty, step)
    after = combine_within(after, leaving, attempt, (earlier, own) => if own is :elsewhere {
      earlier
    } else {
      own
    })
  }

  after
}

// The position of the alternative that each configuration takes.
fn alternative_taken<T: Key + Copy + Owned>(
  dimension: Str,
  alternatives: [Alternative<T>],
  space: Space,
) -> Diagram<Size> {
  claim every config: Configuration {
    if space.has(config) {
      config.options.get(dimension) is some(option)
        and result.at(space.point(config)) is some(at)
        and at == chosen(alternatives, option)
        and at < alternatives.size
    }
  }

  level =
    space.position(dimension) else panic("Tree.new checks that a choice's dimension is declared")
  routes = Routes.of(alternatives)
  Diagram.by_option(level, space.dimensions[level].options.map(option => routes.position(option)))
}

spec fn advanced<T: Key + Copy + Owned, R: Key + Copy + Owned>(
  start: Progress<R>,
  trees: [Shape<T>],
  empty: R,
  step: pure fn(R, T, R) -> R,
) -> Progress<R> {
  if start is :reached(answer) { :reached(folded(trees, answer, empty, step)) } else { :elsewhere }
}
