// Moves a choice down to where its alternatives differ.
part push_down_proofs

import ./align { Cut, Split }
import ./choice { Choice }
import ./families { Families }
import ./meaning { are_distinct, chosen, is_lean, meaning }
import ./part { Alternative, Part }
import ./reach { is_consistent, is_led_to, lists }
import ./space { Configuration }
import ./validity { are_covered, is_covered }

// The choices inside this one's bodies have been pushed down already.
pub fn push_down<T: Key + Copy + Owned>(given: Choice<T>) -> List<Part<T>> {
  claim given.is_met_by(result) and given.is_tidily_met_by(result) and given.is_fully_met_by(result)
  claim if given.has_lean_bodies() { is_lean(result) }

  choice = given.distinct()
  if choice.bodies.size < 2 { return choice.parts() }

  // allow(may-not-terminate): each call gets fewer parts than this one has.
  below_node(choice) else below_choice(choice) else split_up(choice) else choice.parts()
}

fn split_up<T: Key + Copy + Owned>(choice: Choice<T>) -> List<Part<T>>? {
  claim if result is some(parts) {
    choice.is_met_by(parts) and choice.is_tidily_met_by(parts) and choice.is_fully_met_by(parts)
  }

  claim if result is some(parts) and choice.has_lean_bodies() { is_lean(parts) }

  Split { families, cuts } = align.split(choice.bodies)
  by_family = if families is some(found) {
    in_families(choice, found, not cuts.is_empty())
  } else {
    none
  }

  by_family else in_pieces(choice, cuts)
}

// D<n(a), n(b)> becomes n(D<a, b>).
fn below_node<T: Key + Copy + Owned>(choice: Choice<T>) -> List<Part<T>>? {
  claim if result is some(parts) {
    choice.is_met_by(parts) and choice.is_tidily_met_by(parts) and choice.is_fully_met_by(parts)
  }

  claim if result is some(parts) and choice.has_lean_bodies() { is_lean(parts) }

  [[:node(label, _)], ..] = choice.bodies else return none
  var insides = List<List<Part<T>>>()
  for body in choice.bodies {
    [:node(other, children)] = body else return none
    if other != label { return none }
    insides.push(children)
  }

  [:node(label, push_down(Choice(choice.fork, insides)))]
}

// D<E<a, b>, E<a, c>> becomes E<a, D<b, c>>, but only if that stores fewer nodes.
fn below_choice<T: Key + Copy + Owned>(choice: Choice<T>) -> List<Part<T>>? {
  require choice.bodies.size >= 2
  claim if result is some(parts) {
    choice.is_met_by(parts) and choice.is_tidily_met_by(parts) and choice.is_fully_met_by(parts)
  }

  claim if result is some(parts) and choice.has_lean_bodies() { is_lean(parts) }

  [[:choice(dimension, first)], ..] = choice.bodies else return none
  var rows = List<List<Alternative<T>>>()
  for at, body in choice.bodies {
    invariant rows.size == at
    invariant every i in 0..at {
      choice.bodies[i] == [Part.choice(dimension, rows[i])] and list_the_same(rows[i], first)
    }

    [:choice(other, row)] = body else return none
    if other != dimension or not list_the_same(row, first) { return none }
    rows.push(row)
  }

  var columns = List<Alternative<T>>()
  for at, alternative in first {
    invariant list_the_same(columns, first[..at])
    invariant are_distinct(columns.map(column => column.parts))
    invariant if choice.has_lean_bodies() {
      every column in columns { is_lean(column.parts) }
    }

    invariant every column in columns { is_tidy_column(choice, dimension, column) }
    invariant every j, column in columns { is_full_column(choice, rows, j, column.parts) }
    invariant every config: Configuration {
      if choice.fork.branch(config) is some(i) {
        every j in 0..at {
          meaning(columns[j].parts, config) == meaning(rows[i][j].parts, config)
        }
      }
    }

    inner = Choice(copy choice.fork, rows.map(row => row[at].parts))
    parts = push_down(inner)

    proof column_is_tidy(choice, dimension, rows, at, inner, Alternative {
      options: alternative.options,
      parts,
    })

    // Equal alternatives would undo the pruning.
    if columns.any(column => column.parts == parts) { return none }
    columns.push(Alternative { options: alternative.options, parts })
  }

  prove every row in rows {
    every option: Text { chosen(row, option) == chosen(columns, option) }
  }

  proof swapped_is_full(choice, dimension, rows, columns)
  proof swapped_is_tidy(choice, dimension, first, columns)
  swapped = Part.choice(dimension, columns)
  if swapped.node_count() >= node_count(choice.bodies) { return none }
  [swapped]
}

fn list_the_same<T: Key + Copy + Owned>(a: [Alternative<T>], b: [Alternative<T>]) -> Bool {
  a.size == b.size and every at in 0..a.size { a[at].options == b[at].options }
}

// D<a x b, c x d> becomes D<a, c> D<x, x> D<b, d>.
fn in_pieces<T: Key + Copy + Owned>(choice: Choice<T>, cuts: [Cut]) -> List<Part<T>>? {
  claim if result is some(parts) {
    choice.is_met_by(parts) and choice.is_tidily_met_by(parts) and choice.is_fully_met_by(parts)
  }

  claim if result is some(parts) and choice.has_lean_bodies() { is_lean(parts) }

  if cuts.is_empty() { return none }

  var done = List<Part<T>>(), from = List.filled(choice.bodies.size, Size(0))
  ends = cuts + [choice.bodies.map(body => Size(body.size))]
  for at, to in ends {
    invariant choice.is_tidily_met_by(done) and choice.is_fully_met_by(done)
    invariant at == 0 or from == ends[at - 1]
    invariant every config: Configuration {
      if choice.fork.branch(config) is some(i) {
        meaning(done, config) == meaning(choice.bodies[i][..from[i]], config)
      }
    }

    done.append(push_down(Choice(copy choice.fork, between(choice.bodies, from, to))))
    from = to
  }

  done
}

fn between<Item: Copy + Owned>(lists: [List<Item>], from: [Size], to: [Size]) -> List<List<Item>> {
  require from.size == lists.size, to.size == lists.size
  claim result.size == lists.size
  claim every at, list in lists {
    from[at] <= to[at] <= list.size and identical(result[at], list[from[at]..to[at]])
  }

  var pieces = List<List<Item>>()
  for at, list in lists { pieces.push(list[from[at]..to[at]]) }
  pieces
}

// D<n(a), n(b), c> becomes D<D<n(a), n(b)>, c>, so that the first two can share n. It returns
// none if that stores no fewer nodes. If all the bodies `do_line_up` somewhere, the families then
// share that.
fn in_families<T: Key + Copy + Owned>(
  choice: Choice<T>,
  families: Families,
  do_line_up: Bool,
) -> List<Part<T>>? {
  require families.size == choice.bodies.size
  claim if result is some(parts) {
    choice.is_met_by(parts) and choice.is_tidily_met_by(parts) and choice.is_fully_met_by(parts)
  }

  claim if result is some(parts) and choice.has_lean_bodies() { is_lean(parts) }

  outer = choice.fork.rerouted(families.map(family => some(family)))
  var bodies = List<List<Part<T>>>()
  for family in 0..(try families.max()) + 1 {
    invariant bodies.size == family
    invariant every at, body in bodies {
      choice.is_tidily_met_by(body)
        and if choice.is_consistent() {
          every option: Text {
            if lists(body, outer.dimension, option) {
              outer.routes.get(option) is some(to) and to == at
            }
          }
        }
    }

    invariant if choice.has_lean_bodies() {
      every body in bodies { is_lean(body) }
    }

    invariant every config: Configuration {
      if outer.branch(config) is some(at) and at < family {
        some(meaning(bodies[at], config)) == choice.meaning(config)
      }
    }

    invariant every config: Configuration {
      if choice.is_consistent()
          and choice.is_covered(config)
          and outer.branch(config) is some(at)
          and at < family {
        are_covered(bodies[at], config)
      }
    }

    bodies.push(push_down(members(choice, families, family)))
  }

  if node_count(bodies) >= node_count(choice.bodies) { return none }
  nested = Choice(outer, bodies)

  // This step keeps the proof quick.
  prove every config: Configuration {
    if choice.meaning(config) is not none { nested.meaning(config) == choice.meaning(config) }
  }

  if do_line_up { push_down(nested) } else { nested.distinct().parts() }
}

fn node_count<T: Key + Copy + Owned>(bodies: [List<Part<T>>]) -> Int {
  bodies.sum(body => body.sum(part => part.node_count()))
}

// The choice between the bodies of one family.
fn members<T: Key + Copy + Owned>(choice: Choice<T>, families: Families, family: Int) -> Choice<T> {
  claim every body in result.bodies { choice.bodies.has(body) }
  claim result.fork.dimension == choice.fork.dimension
  claim if choice.is_consistent() { result.is_consistent() }
  claim every option, _ in result.fork.routes {
    choice.fork.routes.get(option) is some(at) and at < families.size and families[at] == family
  }

  claim every config: Configuration {
    if choice.fork.branch(config) is some(at) and at < families.size and families[at] == family {
      result.meaning(config) == choice.meaning(config)
        and result.is_covered(config) == choice.is_covered(config)
    }
  }

  var bodies = List<List<Part<T>>>(), targets = List<Size?>()
  for at, body in choice.bodies {
    invariant targets.size == at
    invariant every to in 0..bodies.size {
      any target in targets { target is some(own) and own == to }
    }

    invariant every i in 0..at {
      if targets[i] is some(to) {
        to < bodies.size
          and bodies[to] == choice.bodies[i]
          and i < families.size
          and families[i] == family
      } else {
        i < families.size and families[i] != family
      }
    }

    if families[at] == family {
      targets.push(bodies.size)
      bodies.push(body)
    } else {
      targets.push(none)
    }
  }

  Choice(choice.fork.rerouted(targets), bodies)
}
