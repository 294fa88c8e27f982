// Reads a diagram in another order than the one that it asks in.
part of diagram

// A diagram's nodes, and what's left of them once some options are settled. These are all reduced
// and in the diagram's order, so two that give the same answers are the same node. `order` is the
// one that they're read in.
pub type Remainders<R: Key + Copy + Owned> {
  builder: Builder<R>,
  pub readonly order: Order = Order.declared(),
  pub readonly gaps: Gaps<R>? = none,
  firsts: List<Size?> = [],                      // What `first_level` has worked out so far.
  known: Map<(Size, Size, Size), Size> = Map(),  // What `given` has.
  merges: Map<(Size, Size), Size?> = Map(),      // What `merge` has.
  // How many more pairs of nodes the merge in hand may visit, and how many each starts with.
  // Leaving out a model that rules tie to dozens of extras could otherwise take exponential room.
  room: Size = 0,
  full_room: Size = 0,
}

pub fn Diagram.remainders(
  self,
  take order: Order = Order.declared(),
  take gaps: Gaps<R>? = none,
) -> Remainders<R> {
  claim result.is_sound() and every point: Point { result.at(@root, point) == @at(point) }
  claim identical(result.gaps, old gaps)

  var ids = Map<Node<R>, Size>()
  for id, node in @nodes { ids[node] = id }
  Remainders {
    builder: Builder { nodes: @nodes, ids },
    order,
    gaps,
    full_room: 4096 + 4 * @nodes.size,
  }
}

pub fn Remainders.nodes(self) -> [Node<R>] { @builder.nodes }

// The node that always gives this answer.
pub fn Remainders.constant(edit self, take answer: R) -> Size {
  claim @extends(old self) and @nodes().get(result) == some(:answer(old answer))
  claim if (old self).is_sound() { @is_sound() }

  @builder.add(:answer(answer))
}

// The diagram that a node stands for.
pub fn Remainders.diagram(self, id: Size) -> Diagram<R> {
  claim every point: Point {
    if @at(id, point) is some(answer) { result.at(point) == some(answer) }
  }

  map_nodes(@builder.nodes, id, answer => answer)
}

// The levels that a node's answer depends on.
pub fn Remainders.levels(self, id: Size) -> Set<Size> {
  var levels = Set<Size>()
  for question in @questions(id) {
    if @builder.nodes[question] is :ask(level, _) { levels.add(level) }
  }

  levels
}

// The questions that a node leads to, including itself.
fn Remainders.questions(self, id: Size) -> Set<Size> {
  var seen = Set<Size>(), waiting: List<Size> = [id]
  while waiting.pop() is some(each) {
    if not seen.has(each) and @builder.nodes[each] is :ask(_, next) {
      seen.add(each)
      waiting.extend(next)
    }
  }

  seen
}

// Of the levels that a node's answer depends on, the first in the order of reading, if there's any.
pub fn Remainders.first_level(edit self, id: Size) -> Size? {
  for node in @builder.nodes[@firsts.size..] {
    :ask(level, next) = node else {
      @firsts.push(none)
      continue
    }

    var first = level
    for target in next {
      if @firsts[target] is some(other) and @order.is_before(other, first) { first = other }
    }

    @firsts.push(first)
  }

  @firsts[id]
}

// The node for what's left of another, once a level has this option.
pub fn Remainders.given(edit self, id: Size, level: Size, option: Size) -> Size {
  claim @extends(old self)
  claim if (old self).is_sound() {
    @is_sound() and is_given(@builder.nodes, id, level, option, result)
  }

  if @builder.nodes[id] is :ask(own, next) and own == level { return next[option] }
  if @first_level(id) is not some(first) or @order.is_before(level, first) { return id }

  if @known.get((id, level, option)) is some(rest) { return rest }

  :ask(own, next) = copy @builder.nodes[id] else return id
  var rests = List<Size>()

  for target in next {
    invariant if (old self).is_sound() {
      @is_sound()
        and every at, rest in rests { is_given(@builder.nodes, next[at], level, option, rest) }
    }

    // allow(may-not-terminate): each call gets an earlier node.
    rests.push(@given(target, level, option))
  }

  rest = @builder.add_question(own, rests)
  @known[(id, level, option)] = rest
  rest
}

// What's left of a node for each option of a level.
pub fn Remainders.outcomes(edit self, id: Size, level: Size, count: Size) -> List<Size> {
  claim result.size == count and @extends(old self)
  claim if (old self).is_sound() { @is_sound() }
  claim every point: Point {
    if (old self).is_sound()
        and (old self).at(id, point) is some(answer)
        and point.positions.get(level) is some(option)
        and 0 <= option < count {
      @at(result[option], point) == some(answer)
    }
  }

  var next = List<Size>()
  for option in 0..count {
    invariant next.size == option and @extends(old self)
    invariant if (old self).is_sound() {
      @is_sound() and every at, rest in next { is_given(@builder.nodes, id, level, at, rest) }
    }

    next.push(@given(id, level, option))
  }

  next
}

// Whether two diagrams give the same answers, even if they ask in different orders.
pub fn Diagram.agrees_with(self, other: Diagram<R>) -> Bool {
  if self == other { return true }

  // Every path to one of this diagram's nodes has to leave the same remainder of the other.
  var remainders = other.remainders(), twins = Map<Size, Size>()
  twins[@root] = other.root
  for id, node in reverse @nodes {
    twin = twins[id]
    match node {
      :answer(_) => if remainders.nodes()[twin] != node { return false }
      :ask(level, next) => for option, target in next {
        rest = remainders.given(twin, level, option)
        if twins.get_or_insert(target, rest) != rest { return false }
      }
    }
  }

  true
}

// The claims are written in these terms.

pub spec fn Remainders.at(self, id: Size, point: Point) -> R? { value(@builder.nodes, id, point) }

pub spec fn Remainders.extends(self, earlier: Remainders<R>) -> Bool {
  extends(@builder.nodes, earlier.builder.nodes)
    and @order == earlier.order
    and identical(@gaps, earlier.gaps)
}

// What `given` and `merge` have remembered is right.
pub spec fn Remainders.is_sound(self) -> Bool {
  (every key, rest in @known { is_given(@builder.nodes, key.0, key.1, key.2, rest) })
    and every pair, both in @merges {
      both is not some(id)
        or (is_filled(@builder.nodes, @gaps, pair.0, id)
          and is_filled(@builder.nodes, @gaps, pair.1, id))
    }
}

// The node `rest` gives the answers of `id`, wherever this level has this option.
spec fn is_given<R: Key + Copy + Owned>(
  nodes: [Node<R>],
  id: Size,
  level: Size,
  option: Int,
  rest: Size,
) -> Bool {
  id < nodes.size and rest < nodes.size and every point: Point {
    if point.positions.get(level) == option and value(nodes, id, point) is some(answer) {
      value(nodes, rest, point) == some(answer)
    }
  }
}
