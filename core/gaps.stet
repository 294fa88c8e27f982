// Reads a diagram that has gaps, which are combinations whose answer doesn't matter. Two nodes can
// be read as one if they differ only where one of them has a gap.
part of diagram

// The answer that marks a diagram's gaps, and the plan whose order it asks in.
pub data Gaps<R: Key + Copy + Owned> { answer: R, plan: Plan }

// The node that has the answers of both, with a gap only where both have one. Returns none if they
// give different answers somewhere.
pub fn Remainders.merged(edit self, one: Size, other: Size) -> Size? {
  if one == other { return one }
  gaps = @gaps else return none
  if @builder.nodes[one] is :answer(answer) and answer == gaps.answer { return other }
  if @builder.nodes[other] is :answer(answer) and answer == gaps.answer { return one }
  if @builder.nodes[one] is :answer(_) and @builder.nodes[other] is :answer(_) { return none }
  if @merges.get((one, other)) is some(known) { return known }

  (level, count) = first_question(@builder.nodes[one], @builder.nodes[other], gaps.plan)
  var next = List<Size>()
  for option in 0..count {
    // allow(may-not-terminate): each call is at least one level further down.
    below = @merged(
      follow(@builder.nodes, one, level, option),
      follow(@builder.nodes, other, level, option),
    ) else {
      @merges[(one, other)] = none
      return none
    }

    next.push(below)
  }

  both = @builder.add_question(level, next)
  @merges[(one, other)] = some(both)
  both
}

// The node that has the answers of all of these, if they agree.
pub fn Remainders.all_merged(edit self, ids: [Size]) -> Size? {
  var all = ids[0]
  for id in ids { all = try @merged(all, id) }
  all
}

// A node that gives the same answers outside the gaps without asking about some levels, if the
// others are enough to tell the answers apart.
pub fn Remainders.without(edit self, id: Size, levels: Set<Size>) -> Size? {
  var done = Map<Size, Size>()
  @skipping(id, levels, edit done)
}

fn Remainders.skipping(
  edit self,
  id: Size,
  levels: Set<Size>,
  edit done: Map<Size, Size>,
) -> Size? {
  if done.get(id) is some(rest) { return rest }
  :ask(level, next) = copy @builder.nodes[id] else return id

  var rests = List<Size>()

  // allow(may-not-terminate): each call gets an earlier node.
  for target in next { rests.push(try @skipping(target, levels, edit done)) }

  rest = if levels.has(level) {
    try @all_merged(rests)
  } else {
    @builder.add_question(level, rests)
  }

  done[id] = rest
  rest
}

// The levels whose option alone can change a node's answer, and not just lead to a gap.
pub fn Remainders.deciding_levels(edit self, id: Size) -> Set<Size> {
  if @gaps is none { return @levels(id) }

  var levels = Set<Size>()
  for question in @questions(id) {
    if copy @builder.nodes[question] is :ask(level, next)
        and not levels.has(level)
        and @all_merged(next) is none {
      levels.add(level)
    }
  }

  levels
}

// Like `without`, for as many levels as it can find. Which ones doesn't depend on the plan.
pub fn Remainders.without_spare_levels(edit self, id: Size) -> Size {
  spare = @levels(id).difference(@deciding_levels(id))
  if @without(id, spare) is some(rest) { return rest }

  // Some of them can stand in for each other. One may stand in for many, before or after it.
  levels = spare.keys().sorted()
  early = @without_each(id, levels.reversed())
  late = @without_each(id, levels)
  if @levels(late).size < @levels(early).size { late } else { early }
}

fn Remainders.without_each(edit self, id: Size, levels: [Size]) -> Size {
  var rest = id
  for level in levels { rest = @without(rest, Set.of([level])) else rest }
  rest
}
