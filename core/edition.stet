// One edition of a tree, and how a configuration produces it.
import ./meaning { Shape, folded, meaning }
import ./part { Part }
import ./routes { position_for }
import ./space { Configuration }

// A tree without choices.
pub data Edition<T: Key + Copy + Owned> { label: T, children: List<Edition<T>> = [] }

// Calls `step(before, label, inside)` for each node, and returns the root's answer. `before` is the
// answer of the node's previous sibling, and `inside` is that of its last child. Each is `empty` if
// there's no such node.
pub fn Edition.fold<T: Key + Copy + Owned, R: Key + Copy + Owned>(
  self,
  empty: R,
  step: pure fn(R, T, R) -> R,
) -> R {
  claim result == folded([shape(self)], empty, empty, step)

  step(empty, @label, fold_siblings(@children, empty, step))
}

fn fold_siblings<T: Key + Copy + Owned, R: Key + Copy + Owned>(
  siblings: [Edition<T>],
  empty: R,
  step: pure fn(R, T, R) -> R,
) -> R {
  claim result == folded(shapes(siblings), empty, empty, step)

  var answer = copy empty
  for at, each in siblings {
    invariant answer == folded(shapes(siblings)[..at], empty, empty, step)

    answer = step(answer, each.label, fold_siblings(each.children, empty, step))
  }

  answer
}

pub fn resolve<T: Key + Copy + Owned>(parts: [Part<T>], config: Configuration) -> List<Edition<T>> {
  claim shapes(result) == meaning(parts, config)

  var editions = List<Edition<T>>()
  for at, part in parts {
    invariant shapes(editions) == meaning(parts[..at], config)

    match part {
      :node(label, children) =>
        editions.push(Edition { label, children: resolve(children, config) })
      :choice(dimension, alternatives) => {
        taken = alternatives[position_for(alternatives, config.options[dimension])]
        editions.append(resolve(taken.parts, config))
      }
    }
  }

  editions
}

pub spec fn shapes<T: Key + Copy + Owned>(editions: [Edition<T>]) -> List<Shape<T>> {
  editions.map(edition => shape(edition))
}

pub spec fn shape<T: Key + Copy + Owned>(edition: Edition<T>) -> Shape<T> {
  Shape { label: edition.label, children: shapes(edition.children) }
}

pub proof fn shape_decides<T: Key + Copy + Owned>(a: Edition<T>, b: Edition<T>) {
  require shape(a) == shape(b)
  claim a == b

  prove every i in 0..a.children.size { a.children[i] == b.children[i] } by {
    shape_decides(a.children[i], b.children[i])
  }
}
