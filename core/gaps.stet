// Reads a diagram that has gaps, which are combinations whose answer doesn't matter. Two nodes can
// be read as one if they differ only where one of them has a gap.
part of diagram

// The answer that marks a diagram's gaps, and the plan whose order it asks in.
pub data Gaps<R: Key + Copy + Owned> {
  answer: R,
  plan: Plan,
  // The levels that no answer needs, but that `without_spare_levels` had no room to leave out.
  tangled: Set<Size> = Set(),
}

// The node that has the answers of all of these, with a gap only where they all have one. Returns
// none if they give different answers somewhere, or if merging them runs out of room.
pub fn Remainders.merged(edit self, ids: [Size]) -> Size? {
  @room = @full_room
  @merge_all(ids)
}

fn Remainders.merge_all(edit self, ids: [Size]) -> Size? {
  var all = ids[0]
  for id in ids { all = try @merge(all, id) }
  all
}

fn Remainders.merge(edit self, one: Size, other: Size) -> Size? {
  if one == other { return one }
  gaps = @gaps else return none
  if @builder.nodes[one] is :answer(answer) and answer == gaps.answer { return other }
  if @builder.nodes[other] is :answer(answer) and answer == gaps.answer { return one }
  if @builder.nodes[one] is :answer(_) and @builder.nodes[other] is :answer(_) { return none }
  if @merges.get((one, other)) is some(known) { return known }
  if @room == 0 { return none }
  @room -= 1

  (level, count) = first_question(@builder.nodes[one], @builder.nodes[other], gaps.plan)
  var next = List<Size>()
  for option in 0..count {
    // allow(may-not-terminate): each call is at least one level further down.
    below = @merge(
      follow(@builder.nodes, one, level, option),
      follow(@builder.nodes, other, level, option),
    ) else {
      if @room > 0 { @merges[(one, other)] = none }
      return none
    }

    next.push(below)
  }

  both = @builder.add_question(level, next)
  @merges[(one, other)] = some(both)
  both
}

// A node that gives the same answers outside the gaps without asking about some levels, if the
// others are enough to tell the answers apart and there's room.
pub fn Remainders.without(edit self, id: Size, levels: Set<Size>) -> Size? {
  var done = Map<Size, Size>()
  @room = @full_room
  @skipping(id, levels, edit done)
}

fn Remainders.skipping(
  edit self,
  id: Size,
  levels: Set<Size>,
  edit done: Map<Size, Size>,
) -> Size? {
  if done.get(id) is some(rest) { return rest }
  :ask(level, next) = copy @builder.nodes[id] else return id

  var rests = List<Size>()

  // allow(may-not-terminate): each call gets an earlier node.
  for target in next { rests.push(try @skipping(target, levels, edit done)) }

  rest = if levels.has(level) { try @merge_all(rests) } else { @builder.add_question(level, rests) }

  done[id] = rest
  rest
}

// The levels whose option alone can change a node's answer, and not just lead to a gap. One that
// takes too much room to tell is left out.
pub fn Remainders.deciding_levels(edit self, id: Size) -> Set<Size> {
  var tangled = copy (@gaps else return @levels(id)).tangled, levels = Set<Size>()
  for question in @questions(id) {
    :ask(level, next) = copy @builder.nodes[question] else continue
    if levels.has(level) or tangled.has(level) or @merged(next) is not none { continue }
    if @room == 0 { tangled.add(level) } else { levels.add(level) }
  }

  levels
}

// Like `without`, for as many levels as it can find. Also returns those that it had no room for.
// Unless room runs out, the plan makes no difference.
pub fn Remainders.without_spare_levels(edit self, id: Size) -> (Size, Set<Size>) {
  spare = @levels(id).difference(@deciding_levels(id))
  if @without(id, spare) is some(rest) { return (rest, Set()) }

  // Some of them can stand in for each other. One may stand in for many, before or after it.
  levels = spare.keys().sorted()
  early = @without_each(id, levels.reversed())
  late = @without_each(id, levels)
  if @levels(late.0).size < @levels(early.0).size { late } else { early }
}

// A level that takes too much room is tried again once others are gone.
fn Remainders.without_each(edit self, id: Size, take levels: List<Size>) -> (Size, Set<Size>) {
  var rest = id

  // allow(may-not-terminate): each round has fewer levels.
  loop {
    var tangled = List<Size>()
    for level in levels {
      if @without(rest, Set.of([level])) is some(fewer) {
        rest = fewer
      } else if @room == 0 {
        tangled.push(level)
      }
    }

    if tangled.size == levels.size { return (rest, Set.of(tangled)) }
    levels = tangled
  }
}
