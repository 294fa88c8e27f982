// Moves a choice down to where its alternatives differ.
import ./align
import ./choice { Choice }
import ./meaning { meaning }
import ./part { Part }
import ./space { Configuration }

// The choices inside this one's bodies have been pushed down already.
pub fn push_down<T: Key + Copy + Owned>(given: Choice<T>) -> List<Part<T>> {
  claim given.is_met_by(result)

  choice = given.distinct()
  if choice.bodies.size < 2 { return choice.parts() }

  // allow(may-not-terminate): each call gets fewer parts than this one has.
  below_node(choice) else in_pieces(choice) else choice.parts()
}

// D<n(a), n(b)> becomes n(D<a, b>).
fn below_node<T: Key + Copy + Owned>(choice: Choice<T>) -> List<Part<T>>? {
  claim if result is some(parts) { choice.is_met_by(parts) }

  [[:node(label, _)], ..] = choice.bodies else return none
  var insides = List<List<Part<T>>>()
  for at, body in choice.bodies {
    invariant insides.size == at
    invariant every i in 0..at { choice.bodies[i] == [Part.node(label, insides[i])] }

    [:node(other, children)] = body else return none
    if other != label { return none }
    insides.push(children)
  }

  [:node(label, push_down(Choice(choice.fork, insides)))]
}

// D<a x b, c x d> becomes D<a, c> D<x, x> D<b, d>.
fn in_pieces<T: Key + Copy + Owned>(choice: Choice<T>) -> List<Part<T>>? {
  claim if result is some(parts) { choice.is_met_by(parts) }

  cuts = align.cuts(choice.bodies)
  if cuts.is_empty() { return none }

  var done = List<Part<T>>(), from = List.filled(choice.bodies.size, Size(0))
  ends = cuts + [choice.bodies.map(body => Size(body.size))]
  for at, to in ends {
    invariant at == 0 or from == ends[at - 1]
    invariant from.size >= choice.bodies.size
      and every i, body in choice.bodies { from[i] <= body.size }
    invariant every config: Configuration {
      if choice.fork.branch(config) is some(i) {
        meaning(done, config) == meaning(choice.bodies[i][..from[i]], config)
      }
    }

    done.append(push_down(Choice(copy choice.fork, between(choice.bodies, from, to))))
    from = to
  }

  done
}

fn between<Item: Copy + Owned>(lists: [List<Item>], from: [Size], to: [Size]) -> List<List<Item>> {
  require from.size == lists.size, to.size == lists.size
  claim result.size == lists.size
  claim every at, list in lists {
    from[at] <= to[at] <= list.size and identical(result[at], list[from[at]..to[at]])
  }

  var pieces = List<List<Item>>()
  for at, list in lists { pieces.push(list[from[at]..to[at]]) }
  pieces
}
