// Chooses the dimensions that a group names, where rules let some stand in for others, as a pack
// does for its extras. Any choice gives a right list, but one may be far longer than another.
//
// A level is spare if the others can stand in for it. A candidate leaves out spare levels one by
// one for as long as it can, so it keeps those that it tries last. These are all the candidates:
//
// | It keeps                 | It's tried if                       | It wins if            |
// |--------------------------|-------------------------------------|-----------------------|
// | 1. the first as declared | always                              | no other does         |
// | 2. the last as declared  | 1 names a spare level               | it names fewer levels |
// | 3. the packs             | the better of those names several   | it `is_shorter`       |
// | 4. packs beside extras   | the best of those leaves out a pack | it `is_shorter`       |
// |                          | that can settle the answer alone    |                       |
//
// The fourth is the best of the first three, for a diagram in which such packs aren't spare.
import ./condition { Condition, are_gaps_of, as_constant }
import ./diagram { Diagram, Gaps, Point, Remainders, combine, packs_of }
import ./order { Order }
import ./space { Space }
import ./splitting { count_selections }

// Counting a selection can take a pass over a condition's diagram. With more nodes than this, that
// would keep a caller waiting who only wants the first few.
const countable_size = 4096

// What all the groups of one fold are named by. Their diagrams ask in `order`.
pub type Naming { pub readonly space: read Space, order: read Order, packs: Set<Size> }

pub fn Naming.new(space: read Space, order: read Order) -> Naming {
  claim identical(result.space, space)

  Naming { space, order, packs: packs_of(space.allowed, space.order, space.dimensions.size) }
}

// A diagram's condition, without the dimensions that only tell its gaps from the editions.
pub fn Naming.short_condition(self, diagram: Diagram<Bool?>) -> Condition {
  claim stands_for(result, diagram, @space)

  best = @best_of_three(diagram)
  settled = @settled_by_packs(diagram, best) else return best
  beside_extras = @best_of_three(settled)
  if @is_shorter(beside_extras, best) { beside_extras } else { best }
}

fn Naming.best_of_three(self, diagram: Diagram<Bool?>) -> Condition {
  claim stands_for(result, diagram, @space)

  var remainders = diagram.remainders(gaps: @gaps())
  spare = remainders.spare_levels(diagram.root)
  declared = spare.keys().sorted()

  var best = @leaving_out(declared.reversed(), edit remainders, diagram.root)
  if spare.has_any(best.levels()) {
    keeping_last = @leaving_out(declared, edit remainders, diagram.root)
    if keeping_last.levels().size < best.levels().size { best = keeping_last }
  }

  if @replaced_by_packs(diagram, spare, best) is some(levels) {
    keeping_packs = @leaving_out(levels, edit remainders, diagram.root, best.tangled())
    if @is_shorter(keeping_packs, best) { best = keeping_packs }
  }

  best
}

// The candidate that tries to leave these levels out of a node, in turn. Some may be known to be
// `tangled` already.
fn Naming.leaving_out(
  self,
  take levels: List<Size>,
  edit remainders: Remainders<Bool?>,
  id: Size,
  tangled: Set<Size> = Set(),
) -> Condition {
  (rest, stuck) = remainders.without_each(id, levels)
  Condition { diagram: remainders.diagram(rest), gaps: @gaps(tangled.union(stuck)) }
}

fn Naming.gaps(self, take tangled: Set<Size> = Set()) -> Gaps<Bool?> {
  Gaps { answer: none, order: @order, counts: @space.counts(), tangled }
}

// The levels that the third candidate leaves out, or none if it's not worth trying against `best`.
// The packs are the last to go, and then any level that can stand in for several is taken back.
fn Naming.replaced_by_packs(
  self,
  diagram: Diagram<Bool?>,
  spare: Set<Size>,
  best: Condition,
) -> List<Size>? {
  named = best.levels()
  if named.intersection(spare).difference(best.tangled()).size < 2 { return none }

  var remainders = diagram.remainders(gaps: @gaps())
  levels = spare.keys().sorted_by(level => (@packs.has(level), -level))
  (packed, _) = remainders.without_each(diagram.root, levels.filter(level => not @packs.has(level)))
  (rest, _) = remainders.without_each(packed, levels.filter(level => @packs.has(level)))
  var left_out = spare.difference(remainders.levels(rest))

  // allow(may-not-terminate): each pass leaves out more levels.
  while exchanged(edit remainders, diagram.root, left_out, left_out.keys().sorted()) is some(more) {
    left_out = more
  }

  if left_out == spare.difference(named) { return none }
  levels.filter(level => left_out.has(level))
}

// Finds more levels to leave out, by taking back the first of the candidates that frees several.
fn exchanged(
  edit remainders: Remainders<Bool?>,
  id: Size,
  left_out: Set<Size>,
  candidates: [Size],
) -> Set<Size>? {
  others = left_out.difference(Set.of(candidates))
  wider = try remainders.without(id, others)
  freed = remainders.spare_levels(wider).difference(left_out)

  // If they can't do it together, then none can alone.
  if freed.size < 2 { return none }
  if candidates.size > 1 {
    half = candidates.size / 2

    // allow(may-not-terminate): each call has fewer candidates.
    return exchanged(edit remainders, id, left_out, candidates[..half])
      else exchanged(edit remainders, id, left_out, candidates[half..])
  }

  (rest, _) = remainders.without_each(wider, freed.keys().sorted().reversed())
  more = others.union(freed.difference(remainders.levels(rest)))
  if more.size > left_out.size { more } else { none }
}

// The diagram for the fourth candidate, or none if it's not worth trying against `best`. Where all
// the editions with an option of a pack have one answer, it gives that answer to the gaps with that
// option too. The extras then can't stand in for the pack, even if other editions need them named.
fn Naming.settled_by_packs(self, diagram: Diagram<Bool?>, best: Condition) -> Diagram<Bool?>? {
  claim if result is some(found) { has_answers_of(found, diagram, @space) }

  if @packs.is_empty() or not is_countable(best) or @length(best, 2) < 2 { return none }

  var settled = copy diagram, remainders = diagram.remainders(gaps: @gaps())
  for pack in @packs.difference(best.levels()).keys().sorted() {
    outcomes = remainders.outcomes(diagram.root, pack, @space.dimensions[pack].options.size)
    answers = outcomes.map(outcome => {
      constant = try as_constant(edit remainders, outcome)
      some(remainders.nodes()[constant] is :answer(some(true)))
    })

    if answers.all(answer => answer is none) { continue }
    by_pack = Diagram.by_option(pack, answers)
    settled = combine(settled, by_pack, @order, (own, sole) => if own is none { sole } else { own })
  }

  if settled == diagram { none } else { settled }
}

// Whether one condition takes fewer selections than another, or as many and fewer levels.
fn Naming.is_shorter(self, one: Condition, other: Condition) -> Bool {
  (own_levels, other_levels) = (one.levels().size, other.levels().size)
  if not is_countable(one) { return own_levels < other_levels }

  // Both may be far too long to count. This is enough for a selection or two for each level.
  most: Size = 16 + 2 * max(own_levels, other_levels)
  own = @length(one, most)
  if own == most and own_levels >= other_levels { return false }
  (own, own_levels) < (@length(other, min(own + 1, most)), other_levels)
}

// How many selections a condition takes in the declared order, or `most` if it's more.
fn Naming.length(self, condition: Condition, most: Size) -> Size {
  count_selections(condition, @space, Order.declared(), most)
}

fn is_countable(condition: Condition) -> Bool { condition.diagram.nodes.size <= countable_size }

// The claims are written in these terms.

pub spec fn stands_for(condition: Condition, diagram: Diagram<Bool?>, space: Space) -> Bool {
  are_gaps_of(condition.gaps, space) and has_answers_of(condition.diagram, diagram, space)
}

// One diagram gives each answer of the other, apart from its gaps.
pub spec fn has_answers_of(one: Diagram<Bool?>, other: Diagram<Bool?>, space: Space) -> Bool {
  every point: Point {
    if point.is_below(space.counts()) and other.at(point) is some(some(is_met)) {
      one.at(point) == some(some(is_met))
    }
  }
}
