// Reads a diagram that has gaps, which are combinations whose answer doesn't matter. Two nodes can
// be read as one if they differ only where one of them has a gap.
part of diagram

// The answer that marks a diagram's gaps, and the order that it asks in.
pub data Gaps<R: Key + Copy + Owned> {
  answer: R,
  order: Order,
  counts: List<Size>,  // How many options each level has.
  // The levels that no answer needs, but that `without_each` had no room to leave out.
  tangled: Set<Size> = Set(),
}

// The node that has the answers of all of these, with a gap only where they all have one. Returns
// none if they give different answers somewhere, or if merging them runs out of room.
pub fn Remainders.merged(edit self, ids: [Size]) -> Size? {
  claim @extends(old self)
  claim if (old self).is_sound() { @is_sound() }
  claim if (old self).is_sound() and result is some(all) {
    every id in ids { @keeps(old self, id, all) }
  }

  @room = @full_room
  @merge_all(ids)
}

fn Remainders.merge_all(edit self, ids: [Size]) -> Size? {
  claim @extends(old self)
  claim if (old self).is_sound() { @is_sound() }
  claim if (old self).is_sound() and result is some(all) {
    every id in ids { @keeps(old self, id, all) }
  }

  var all = ids[0]
  for id in ids { all = try @merge(all, id) }

  all
}

fn Remainders.merge(edit self, one: Size, other: Size) -> Size? {
  claim @extends(old self)
  claim if (old self).is_sound() { @is_sound() }
  claim if (old self).is_sound() and result is some(both) {
    @keeps(old self, one, both) and @keeps(old self, other, both)
  }

  if one == other { return one }
  gaps = @gaps else return none
  if @builder.nodes[one] is :answer(answer) and answer == gaps.answer { return other }
  if @builder.nodes[other] is :answer(answer) and answer == gaps.answer { return one }
  if @builder.nodes[one] is :answer(_) and @builder.nodes[other] is :answer(_) { return none }
  if @merges.get((one, other)) is some(known) { return known }
  if @room == 0 { return none }
  @room -= 1

  (level, _) = first_question(@builder.nodes[one], @builder.nodes[other], gaps.order)
  var next = List<Size>()
  for option in 0..gaps.counts[level] {
    invariant next.size == option and @extends(old self)
    invariant if (old self).is_sound() {
      @is_sound() and every at, both in next {
        @keeps(old self, follow((old self).nodes(), one, level, at), both)
          and @keeps(old self, follow((old self).nodes(), other, level, at), both)
      }
    }

    // allow(may-not-terminate): each call is at least one level further down.
    below = @merge(
      follow(@builder.nodes, one, level, option),
      follow(@builder.nodes, other, level, option),
    ) else {
      if @room > 0 { @merges[(one, other)] = none }
      return none
    }

    next.push(below)
  }

  both = @builder.add_question(level, next)

  // This step keeps the proof quick.
  prove if (old self).is_sound() {
    is_filled(@builder.nodes, @gaps, one, both) and is_filled(@builder.nodes, @gaps, other, both)
  }

  @merges[(one, other)] = some(both)
  both
}

// A node that gives the same answers outside the gaps without asking about some levels, if the
// others are enough to tell the answers apart and there's room.
pub fn Remainders.without(edit self, id: Size, levels: Set<Size>) -> Size? {
  claim @extends(old self)
  claim if (old self).is_sound() { @is_sound() }
  claim if (old self).is_sound() and result is some(rest) { @keeps(old self, id, rest) }

  var done = Map<Size, Size>()
  @room = @full_room
  @skipping(id, levels, edit done)
}

fn Remainders.skipping(
  edit self,
  id: Size,
  levels: Set<Size>,
  edit done: Map<Size, Size>,
) -> Size? {
  spec was_right = (old self).is_sound() and (old self).remembers(old done)

  claim @extends(old self)
  claim if (old self).is_sound() { @is_sound() }
  claim if was_right { @remembers(done) }
  claim if was_right and result is some(rest) { @keeps(old self, id, rest) }

  if done.get(id) is some(rest) { return rest }
  :ask(level, next) = copy @builder.nodes[id] else return id

  var rests = List<Size>()

  for at, target in next {
    invariant rests.size == at and @extends(old self)
    invariant if (old self).is_sound() { @is_sound() }
    invariant if was_right {
      @remembers(done) and every i, rest in rests { @keeps(old self, next[i], rest) }
    }

    // allow(may-not-terminate): each call gets an earlier node.
    rests.push(try @skipping(target, levels, edit done))
  }

  rest = if levels.has(level) { try @merge_all(rests) } else { @builder.add_question(level, rests) }

  done[id] = rest
  rest
}

// The levels whose option alone can change a node's answer, and not just lead to a gap. One that
// takes too much room to tell is left out.
pub fn Remainders.deciding_levels(edit self, id: Size) -> Set<Size> {
  claim @extends(old self)
  claim if (old self).is_sound() { @is_sound() }

  var tangled = copy (@gaps else return @levels(id)).tangled, levels = Set<Size>()
  for question in @questions(id) {
    :ask(level, next) = copy @builder.nodes[question] else continue
    if levels.has(level) or tangled.has(level) or @merged(next) is not none { continue }
    if @room == 0 { tangled.add(level) } else { levels.add(level) }
  }

  levels
}

// The other levels that a node asks about.
pub fn Remainders.spare_levels(edit self, id: Size) -> Set<Size> {
  claim @extends(old self)
  claim if (old self).is_sound() { @is_sound() }

  @levels(id).difference(@deciding_levels(id))
}

// Like `without`, for as many of these levels as it can, trying each in turn. One that takes too
// much room is tried again once others are gone. Also returns those that it never had room for.
// Unless room runs out, the order that the diagram asks in makes no difference.
pub fn Remainders.without_each(edit self, id: Size, take levels: List<Size>) -> (Size, Set<Size>) {
  claim @extends(old self)
  claim if (old self).is_sound() { @is_sound() }
  claim if (old self).is_sound() { @keeps(old self, id, result.0) }

  if @without(id, Set.of(levels)) is some(bare) { return (bare, Set()) }
  var rest = id

  // allow(may-not-terminate): each round has fewer levels.
  loop {
    invariant @extends(old self)
    invariant if (old self).is_sound() { @is_sound() and @keeps(old self, id, rest) }

    var tangled = List<Size>()
    for level in levels {
      invariant if (old self).is_sound() { @is_sound() and @keeps(old self, id, rest) }

      if @without(rest, Set.of([level])) is some(fewer) {
        rest = fewer
      } else if @room == 0 {
        tangled.push(level)
      }
    }

    if tangled.size == levels.size { return (rest, Set.of(tangled)) }
    levels = tangled
  }
}

// The claims are written in these terms.

// The point is a combination of the levels' options, and its answer is no gap.
pub spec fn matters<R: Key + Copy + Owned>(gaps: Gaps<R>?, point: Point, answer: R) -> Bool {
  gaps is not some(own) or (answer != own.answer and point.is_below(own.counts))
}

pub spec fn Point.is_below(self, counts: [Size]) -> Bool {
  @positions.size == counts.size and every level, at in @positions { 0 <= at < counts[level] }
}

// The node `rest` gives each answer that `id` gave in the earlier remainders, apart from the gaps.
pub spec fn Remainders.keeps(self, earlier: Remainders<R>, id: Size, rest: Size) -> Bool {
  every point: Point {
    if earlier.at(id, point) is some(answer) and matters(@gaps, point, answer) {
      @at(rest, point) == some(answer)
    }
  }
}

// The same, for two nodes that are both there already.
spec fn is_filled<R: Key + Copy + Owned>(
  nodes: [Node<R>],
  gaps: Gaps<R>?,
  id: Size,
  rest: Size,
) -> Bool {
  id < nodes.size and every point: Point {
    if value(nodes, id, point) is some(answer) and matters(gaps, point, answer) {
      value(nodes, rest, point) == some(answer)
    }
  }
}

spec fn Remainders.remembers(self, done: Map<Size, Size>) -> Bool {
  every id, rest in done { is_filled(@builder.nodes, @gaps, id, rest) }
}
