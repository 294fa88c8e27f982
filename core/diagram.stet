// A reduced, ordered decision diagram, which gives an answer for each combination of options.
//
// It knows a dimension by its position among the dimensions, which is called its level, and an
// option by its position in the dimension. Each path asks about levels in the same order, no
// question has only equal outcomes, and no two nodes are equal. So a sum over n dimensions takes
// about n² nodes, and diagrams in one order that give the same answers are equal.

part gaps, packs, remainders, search

import ./attempt { Attempt, TooBroad }
import ./meaning { are_distinct }
import ./order { Order }

// `next` has a node's position for each option. Those nodes come before this one.
pub type Node<R: Key + Copy + Owned> = answer(R) | ask(level: Size, next: List<Size>)

pub type Diagram<R: Key + Copy + Owned> {
  pub readonly nodes: List<Node<R>>,
  pub readonly root: Size,
}
  claim every id, node in @nodes { links_below(node, id) }
  claim are_distinct(@nodes)

pub Diagram is Equal

pub fn Diagram.constant(take answer: R) -> Diagram<R> {
  claim every point: Point { result.at(point) == some(old answer) }

  Diagram { nodes: [:answer(answer)], root: 0 }
}

// The diagram that depends on one dimension, with an answer for each of its options.
pub fn Diagram.by_option(level: Size, answers: [R]) -> Diagram<R> {
  claim every point: Point {
    if point.positions.get(level) is some(at) and 0 <= at < answers.size {
      result.at(point) == some(answers[at])
    }
  }

  var builder = Builder<R> {}, next = List<Size>()
  for answer in answers {
    invariant every i, id in next {
      id < builder.nodes.size and builder.nodes[id] == :answer(answers[i])
    }

    next.push(builder.add(:answer(answer)))
  }

  root = builder.add_question(level, next)
  Diagram { nodes: builder.nodes, root }
}

// The answer for the options at these positions.
pub fn Diagram.answer(self, positions: [Size]) -> R {
  claim if @at(Point { positions }) is some(answer) { result == answer }

  var id = @root
  loop {
    invariant @at(Point { positions }) is none
      or @at(Point { positions }) == value(@nodes, id, Point { positions })
    decreases id

    match @nodes[id] {
      :answer(answer) => return answer
      :ask(level, next) => id = next[positions[level]]
    }
  }
}

pub fn Diagram.map<R: Key + Copy + Owned, S: Key + Copy + Owned>(
  self,
  change: pure fn(R) -> S,
) -> Diagram<S> {
  claim every point: Point {
    if @at(point) is some(answer) { result.at(point) == some(change(answer)) }
  }

  map_nodes(@nodes, @root, change)
}

// This only visits the nodes that `id` leads to.
fn map_nodes<R: Key + Copy + Owned, S: Key + Copy + Owned>(
  nodes: [Node<R>],
  id: Size,
  change: pure fn(R) -> S,
) -> Diagram<S> {
  claim every point: Point {
    if value(nodes, id, point) is some(answer) { result.at(point) == some(change(answer)) }
  }

  var builder = Builder<S> {}, done = Map<(Size, Size), Size>(), joins: Size = 0
  unit: List<Node<Bool>> = [:answer(true)]
  root = combine_nodes(
    nodes,
    unit,
    (id, 0),
    Order.declared(),
    (_, _) => {},
    (answer, _) => change(answer),
    edit builder,
    edit done,
    edit joins,
  )

  Diagram { nodes: builder.nodes, root }
}

// Keeps only some options of each level, which are then numbered by their positions in `kept`.
pub fn Diagram.narrowed(self, kept: [List<Size>]) -> Diagram<R> {
  claim every wide: Point {
    every narrow: Point {
      if narrow.stands_for(wide, kept) and @at(wide) is some(answer) {
        result.at(narrow) == some(answer)
      }
    }
  }

  var builder = Builder<R> {}, moved = List<Size>()
  for id, node in @nodes {
    invariant moved.size == id and every to in moved { to < builder.nodes.size }
    invariant every from, to in moved { is_moved(@nodes, from, kept, builder.nodes, to) }

    target = match node {
      :answer(_) => builder.add(node)
      :ask(level, next) =>
        builder.add_question(level, kept[level].map(option => moved[next[option]]))
    }

    prove is_moved(@nodes, id, kept, builder.nodes, target)
    moved.push(target)
  }

  // Mapping drops the nodes that the root no longer leads to.
  Diagram { nodes: builder.nodes, root: moved[@root] }.map(answer => answer)
}

// The answers, in the order of the first combinations that lead to them. Combinations are ordered
// by their option at level 0, then at level 1 and so on, whatever order the diagram asks in.
pub fn Diagram.answers(self) -> List<R> {
  claim are_distinct(result)
  claim every point: Point {
    if @at(point) is some(answer) { result.has(answer) }
  }

  prove every point: Point {
    if @at(point) is some(answer) {
      destination(@nodes, @root, point) is some(end) and @nodes[end] == :answer(answer)
    }
  }

  firsts = @first_combinations()
  var found = List<(List<(Int, Size)>, R)>()
  for id, node in @nodes {
    invariant are_distinct(found.map(each => each.1))
    invariant every answer: R {
      found.map(each => each.1).has(answer) == @nodes[..id].has(:answer(answer))
    }

    if node is :answer(answer) { found.push((firsts[id], answer)) }
  }

  spec unsorted = found
  found.sort_by(each => each.0[..])
  prove is_permutation(found.map(each => each.1), unsorted.map(each => each.1))
  found.map(each => each.1)
}

// The first combination that leads to each answer's node. It's written as a (-level, option) pair
// for each option that isn't 0, in rising order of levels, since `<` then compares two correctly.
fn Diagram.first_combinations(self) -> Map<Size, List<(Int, Size)>> {
  var firsts = Map<Size, List<(Int, Size)>>()
  firsts[@root] = []
  for id, node in reverse @nodes {
    :ask(level, next) = node else continue
    own = firsts.swap_remove(id) else panic("the root leads to every node")
    at = own.partition_point(pair => pair.0 > -level)
    for option, target in next {
      var combination = copy own
      if option > 0 { combination.insert(at, (-level, option)) }
      if firsts.get(target) is some(best) and best <= combination { continue }
      firsts[target] = combination
    }
  }

  firsts
}

// For each answer, a diagram that says whether the options lead to it. They share their nodes.
pub data Conditions<R: Key + Copy + Owned> { remainders: Remainders<Bool?>, roots: Map<R, Size> }

// This makes one pass for all the answers, since there may be nearly as many of them as nodes.
pub fn Diagram.conditions(self) -> Conditions<R> {
  claim result.remainders.is_sound() and result.remainders.gaps is none
  claim every point: Point {
    if @at(point) is some(own) {
      every answer, root in result.roots {
        result.remainders.at(root, point) == some(some(answer == own))
      }
    }
  }

  var builder = Builder<Bool?> {}
  no = builder.add(:answer(some(false)))
  yes = builder.add(:answer(some(true)))

  // Each node gets a condition for every answer below it, by the position of that answer's node.
  var below = List<Map<Size, Size>>()
  for id, node in @nodes {
    invariant below.size == id and has_truths(builder.nodes, no, yes)
    invariant every at, each in below { are_conditions(@nodes, at, each, builder.nodes) }

    var own = Map<Size, Size>()
    match node {
      :answer(_) => own[id] = yes
      :ask(level, next) => own = conditions_at(level, next, below, no, edit builder)
    }

    prove are_conditions(@nodes, id, own, builder.nodes)
    below.push(own)
  }

  var roots = Map<R, Size>()
  for id, root in below[@root] {
    invariant every answer, each in roots {
      any at, same in below[@root] {
        same == each and at < @nodes.size and @nodes[at] == :answer(answer)
      }
    }

    :answer(answer) = @nodes[id] else panic("only an answer's node is a key")
    roots[answer] = root
  }

  Conditions { remainders: Remainders { builder }, roots }
}

// The conditions of a question, from those of the nodes that it leads to.
fn conditions_at(
  level: Size,
  next: [Size],
  below: [Map<Size, Size>],
  no: Size,
  edit builder: Builder<Bool?>,
) -> Map<Size, Size> {
  claim extends(builder.nodes, (old builder).nodes)
  claim every target in next {
    target < below.size and every answer, _ in below[target] { result.has(answer) }
  }

  claim every answer, id in result {
    asks_about(answer, level, next, below, no, (old builder).nodes, builder.nodes, id)
  }

  var own = Map<Size, Size>()
  for answer in Set.of(next.flat_map(target => below[target].keys())) {
    own[answer] = builder.add_question(level, next.map(target => below[target].get(answer) else no))
  }

  own
}

// Joins the answers that two diagrams give for the same options. It calls `join` once for each pair
// of answers that some options lead to. Both have to ask in this order.
pub fn combine<A: Key + Copy + Owned, B: Key + Copy + Owned, R: Key + Copy + Owned>(
  left: Diagram<A>,
  right: Diagram<B>,
  order: Order,
  join: pure fn(A, B) -> R,
) -> Diagram<R> {
  claim every point: Point {
    if left.at(point) is some(a) and right.at(point) is some(b) {
      result.at(point) == some(join(a, b))
    }
  }

  combine_checked(left, right, order, (_, _) => {}, join)
}

// Does the same in an attempt's order, but gives up if that runs out of room.
pub fn combine_within<A: Key + Copy + Owned, B: Key + Copy + Owned, R: Key + Copy + Owned>(
  left: Diagram<A>,
  right: Diagram<B>,
  attempt: Attempt,
  join: pure fn(A, B) -> R,
) -> Diagram<R> fails TooBroad {
  claim every point: Point {
    if succeeds and left.at(point) is some(a) and right.at(point) is some(b) {
      result.at(point) == some(join(a, b))
    }
  }

  combine_checked(
    left,
    right,
    attempt.order,
    (nodes, answers) => attempt.check_size(nodes, answers),
    join,
  )
}

// `check_size` is given the numbers of nodes and answers so far, and this only fails if that does.
fn combine_checked<A: Key + Copy + Owned, B: Key + Copy + Owned, R: Key + Copy + Owned, E>(
  left: Diagram<A>,
  right: Diagram<B>,
  order: Order,
  check_size: pure fn(Size, Size) fails E,
  join: pure fn(A, B) -> R,
) -> Diagram<R> fails E {
  var builder = Builder<R> {}, done = Map<(Size, Size), Size>(), joins: Size = 0
  root = combine_nodes(
    left.nodes,
    right.nodes,
    (left.root, right.root),
    order,
    check_size,
    join,
    edit builder,
    edit done,
    edit joins,
  )
  Diagram { nodes: builder.nodes, root }
}

fn combine_nodes<A: Key + Copy + Owned, B: Key + Copy + Owned, R: Key + Copy + Owned, E>(
  left: [Node<A>],
  right: [Node<B>],
  pair: (Size, Size),
  order: Order,
  check_size: pure fn(Size, Size) fails E,
  join: pure fn(A, B) -> R,
  edit builder: Builder<R>,
  edit done: Map<(Size, Size), Size>,
  edit joins: Size,
) -> Size fails E {
  // This isn't a `proved require`, since every importer would have to prove that for its own steps.
  spec was_right = are_joined(left, right, old done, join, (old builder).nodes)

  claim if was_right and succeeds { are_joined(left, right, done, join, builder.nodes) }
  claim if was_right and succeeds { is_joined(left, right, pair, join, builder.nodes, result) }
  claim extends(builder.nodes, (old builder).nodes)

  if done.get(pair) is some(id) { return id }
  id = match (left[pair.0], right[pair.1]) {
    (:answer(a), :answer(b)) => {
      joins += 1
      builder.add(:answer(join(a, b)))
    }
    else => {
      check_size(done.size, joins)
      (level, count) = first_question(left[pair.0], right[pair.1], order)
      var next = List<Size>()
      for option in 0..count {
        invariant next.size == option and extends(builder.nodes, (old builder).nodes)
        invariant if was_right { are_joined(left, right, done, join, builder.nodes) }
        invariant every i, id in next {
          not was_right
            or is_joined(
              left,
              right,
              (follow(left, pair.0, level, i), follow(right, pair.1, level, i)),
              join,
              builder.nodes,
              id,
            )
        }

        below = (follow(left, pair.0, level, option), follow(right, pair.1, level, option))

        // allow(may-not-terminate): each call is at least one level further down.
        next.push(
          combine_nodes(
            left,
            right,
            below,
            order,
            check_size,
            join,
            edit builder,
            edit done,
            edit joins,
          )
        )
      }

      builder.add_question(level, next)
    }
  }

  done[pair] = id
  id
}

// The level that comes first of those that the nodes ask about, and how many options it has.
fn first_question<A: Key + Copy + Owned, B: Key + Copy + Owned>(
  left: Node<A>,
  right: Node<B>,
  order: Order,
) -> (Size, Size) {
  match (left, right) {
    (:ask(level, _), :ask(other, next)) if order.is_before(other, level) => (other, next.size)
    (:ask(level, next), _) | (_, :ask(level, next)) => (level, next.size)
    else => panic("two answers are joined without a question")
  }
}

// Where an option leads from a node. One that doesn't ask about that level stays where it is.
fn follow<R: Key + Copy + Owned>(nodes: [Node<R>], id: Size, level: Size, option: Int) -> Size {
  if nodes[id] is :ask(own, next) and own == level { next[option] } else { id }
}

// The nodes of a diagram that's being built, with an index that finds one that's there already.
type Builder<R: Key + Copy + Owned> { nodes: List<Node<R>> = [], ids: Map<Node<R>, Size> = Map() }
  claim every node, id in @ids { id < @nodes.size and @nodes[id] == node }
  claim every id, node in @nodes {
    links_below(node, id) and @ids.get(node) is some(own) and own == id
  }

fn Builder.add(edit self, node: Node<R>) -> Size {
  require links_below(node, @nodes.size)
  claim result < @nodes.size and @nodes[result] == node and extends(@nodes, old @nodes)

  if @ids.get(node) is some(id) { return id }
  id: Size = @nodes.size
  @nodes.push(node)
  @ids[node] = id
  proof prefix_keeps_values(old @nodes, @nodes)
  id
}

// allow(slow-guard): this goes through `next` anyway.
fn Builder.add_question(edit self, level: Size, next: [Size]) -> Size {
  require every id in next { id < @nodes.size }
  claim result < @nodes.size and extends(@nodes, old @nodes)
  claim every point: Point {
    if point.positions.get(level) is some(at) and 0 <= at < next.size {
      value(@nodes, result, point) == value(old @nodes, next[at], point)
    }
  }

  if next.all(id => id == next[0]) { next[0] } else { @add(:ask(level, next)) }
}

fn links_below<R: Key + Copy + Owned>(node: Node<R>, limit: Int) -> Bool {
  if node is :ask(_, next) { next.all(id => id < limit) } else { true }
}

// The claims are written in these terms.

// An option's position for each level.
pub spec data Point { positions: List<Int> }

pub spec fn Diagram.at(self, point: Point) -> R? { value(@nodes, @root, point) }

// The answer that a node leads to, or none if the point or a link is out of range.
spec fn value<R: Key + Copy + Owned>(nodes: [Node<R>], id: Size, point: Point) -> R? {
  decreases id

  match try nodes.get(id) {
    :answer(answer) => some(answer)
    :ask(level, next) => {
      below = try next.get(try point.positions.get(level))
      if below < id { value(nodes, below, point) } else { none }
    }
  }
}

// Nodes were only added, so the earlier ones lead to the answers that they did.
spec fn extends<R: Key + Copy + Owned>(nodes: [Node<R>], earlier: [Node<R>]) -> Bool {
  earlier.is_prefix_of(nodes) and every id: Size {
    every point: Point {
      if id < earlier.size { value(nodes, id, point) == value(earlier, id, point) }
    }
  }
}

// The node `id` gives the joined answers of a pair of nodes.
spec fn is_joined<A: Key + Copy + Owned, B: Key + Copy + Owned, R: Key + Copy + Owned>(
  left: [Node<A>],
  right: [Node<B>],
  pair: (Size, Size),
  join: pure fn(A, B) -> R,
  nodes: [Node<R>],
  id: Size,
) -> Bool {
  id < nodes.size and every point: Point {
    if value(left, pair.0, point) is some(a) and value(right, pair.1, point) is some(b) {
      value(nodes, id, point) == some(join(a, b))
    }
  }
}

spec fn are_joined<A: Key + Copy + Owned, B: Key + Copy + Owned, R: Key + Copy + Owned>(
  left: [Node<A>],
  right: [Node<B>],
  done: Map<(Size, Size), Size>,
  join: pure fn(A, B) -> R,
  nodes: [Node<R>],
) -> Bool {
  every pair, id in done { is_joined(left, right, pair, join, nodes, id) }
}

// This point has the same options as `wide`, once they're numbered by their positions in `kept`.
pub spec fn Point.stands_for(self, wide: Point, kept: [List<Size>]) -> Bool {
  @positions.size == kept.size
    and wide.positions.size == kept.size
    and every level, at in @positions {
      0 <= at < kept[level].size and kept[level][at] == wide.positions[level]
    }
}

// The node `to` gives the answers of the node `from`, for the options that are kept.
spec fn is_moved<R: Key + Copy + Owned>(
  before: [Node<R>],
  from: Size,
  kept: [List<Size>],
  after: [Node<R>],
  to: Size,
) -> Bool {
  every wide: Point {
    every narrow: Point {
      if narrow.stands_for(wide, kept) and value(before, from, wide) is some(answer) {
        value(after, to, narrow) == some(answer)
      }
    }
  }
}

spec fn has_truths(nodes: [Node<Bool?>], no: Size, yes: Size) -> Bool {
  no < nodes.size
    and yes < nodes.size
    and nodes[no] == :answer(some(false))
    and nodes[yes] == :answer(some(true))
}

// For each answer's node that `id` can lead to, `own` has a test of whether it does.
spec fn are_conditions<R: Key + Copy + Owned>(
  nodes: [Node<R>],
  id: Size,
  own: Map<Size, Size>,
  tests: [Node<Bool?>],
) -> Bool {
  (every _, test in own { test < tests.size }) and every point: Point {
    if destination(nodes, id, point) is some(end) {
      own.has(end)
        and every answer, test in own { value(tests, test, point) == some(some(answer == end)) }
    }
  }
}

// The node `id` asks about a level, and goes on to each outcome's test for one answer.
spec fn asks_about(
  answer: Size,
  level: Size,
  next: [Size],
  below: [Map<Size, Size>],
  no: Size,
  before: [Node<Bool?>],
  after: [Node<Bool?>],
  id: Size,
) -> Bool {
  id < after.size and every point: Point {
    if point.positions.get(level) is some(at)
        and next.get(at) is some(target)
        and target < below.size {
      test = below[target].get(answer) else no
      if test < before.size { value(after, id, point) == value(before, test, point) }
    }
  }
}

// The answer's node that a node leads to.
spec fn destination<R: Key + Copy + Owned>(nodes: [Node<R>], id: Size, point: Point) -> Size? {
  claim (result is none) == (value(nodes, id, point) is none)
  claim if result is some(end) {
    end < nodes.size and nodes[end] is :answer(answer) and value(nodes, id, point) == some(answer)
  }

  decreases id

  match try nodes.get(id) {
    :answer(_) => some(id)
    :ask(level, next) => {
      below = try next.get(try point.positions.get(level))
      if below < id { destination(nodes, below, point) } else { none }
    }
  }
}

proof fn prefix_keeps_values<R: Key + Copy + Owned>(earlier: [Node<R>], nodes: [Node<R>]) {
  require earlier.is_prefix_of(nodes)
  claim extends(nodes, earlier)

  prove every id: Size {
    every point: Point {
      if id < earlier.size { value(nodes, id, point) == value(earlier, id, point) }
    }
  } by {
    prefix_keeps_value(earlier, nodes, id, point)
  }
}

proof fn prefix_keeps_value<R: Key + Copy + Owned>(
  earlier: [Node<R>],
  nodes: [Node<R>],
  id: Size,
  point: Point,
) {
  require earlier.is_prefix_of(nodes), id < earlier.size
  claim value(nodes, id, point) == value(earlier, id, point)
}
