// Chooses the dimensions that a group names, where rules let some stand in for others, as a pack
// does for its extras. Any choice gives a right list, but one may be far longer than another.
import ./condition { Condition, are_gaps_of }
import ./diagram { Diagram, Gaps, Point, Remainders, combine }
import ./order { Order }
import ./space { Space }
import ./splitting { count_selections }

// Counting a selection can take a pass over a condition's diagram. With more nodes than this, that
// would keep a caller waiting who only wants the first few.
const countable_size = 4096

// The condition of a diagram that asks in `order`, without the dimensions that only
// tell its gaps from the editions. `packs` has the `locked_levels` of the rules.
pub fn short_condition(
  diagram: Diagram<Bool?>,
  order: Order,
  space: Space,
  packs: Set<Size>,
) -> Condition {
  claim stands_for(result, diagram, space)

  usual = with_few_levels(diagram, order, space, packs)
  if packs.is_empty() or usual.diagram.nodes.size > countable_size { return usual }
  if count_selections(usual, space, Order.declared(), 2) < 2 { return usual }

  // Even if some editions need a pack's extras named, the pack may settle the others at once.
  settled = settled_by(packs.difference(usual.levels()), diagram, order, space)
  if settled == diagram { return usual }
  other = with_few_levels(settled, order, space, packs)
  if is_shorter(other, usual, space) { other } else { usual }
}

fn with_few_levels(
  diagram: Diagram<Bool?>,
  order: Order,
  space: Space,
  packs: Set<Size>,
) -> Condition {
  claim stands_for(result, diagram, space)

  gaps = gaps_of(order, space)
  var remainders = diagram.remainders(gaps: gaps)
  spare = remainders.spare_levels(diagram.root)
  (root, tangled) = remainders.without_spare_levels(diagram.root, spare)
  usual = Condition { diagram: remainders.diagram(root), gaps: Gaps { ..gaps, tangled } }
  if usual.levels().intersection(spare).difference(tangled).size < 2 { return usual }

  unneeded = levels_to_leave_out(diagram, gaps, spare, packs)
  if Set.of(unneeded) == spare.difference(usual.levels()) { return usual }
  (rest, stuck) = remainders.without_each(diagram.root, unneeded)
  other = Condition {
    diagram: remainders.diagram(rest),
    gaps: Gaps { ..gaps, tangled: tangled.union(stuck) },
  }

  if is_shorter(other, usual, space) { other } else { usual }
}

fn gaps_of(order: Order, space: Space) -> Gaps<Bool?> {
  Gaps { answer: none, order, counts: space.counts() }
}

// Proposes which spare levels to do without. The packs are the last to go, and then any level that
// can stand in for several others is taken back.
fn levels_to_leave_out(
  diagram: Diagram<Bool?>,
  gaps: Gaps<Bool?>,
  spare: Set<Size>,
  packs: Set<Size>,
) -> List<Size> {
  var remainders = diagram.remainders(gaps: gaps)
  order = spare.keys().sorted_by(level => (packs.has(level), -level))
  (packed, _) = remainders.without_each(diagram.root, order.filter(level => not packs.has(level)))
  (rest, _) = remainders.without_each(packed, order.filter(level => packs.has(level)))
  var left_out = spare.difference(remainders.levels(rest))

  // allow(may-not-terminate): each pass leaves out more levels.
  while exchanged(edit remainders, diagram.root, left_out, left_out.keys().sorted()) is some(more) {
    left_out = more
  }

  order.filter(level => left_out.has(level))
}

// Finds more levels to leave out, by taking back the first of the candidates that frees several.
fn exchanged(
  edit remainders: Remainders<Bool?>,
  id: Size,
  left_out: Set<Size>,
  candidates: [Size],
) -> Set<Size>? {
  others = left_out.difference(Set.of(candidates))
  wider = try remainders.without(id, others)
  freed = remainders.spare_levels(wider).difference(left_out)

  // If they can't do it together, then none can alone.
  if freed.size < 2 { return none }
  if candidates.size > 1 {
    half = candidates.size / 2

    // allow(may-not-terminate): each call has fewer candidates.
    return exchanged(edit remainders, id, left_out, candidates[..half])
      else exchanged(edit remainders, id, left_out, candidates[half..])
  }

  (rest, _) = remainders.without_each(wider, freed.keys().sorted().reversed())
  more = others.union(freed.difference(remainders.levels(rest)))
  if more.size > left_out.size { more } else { none }
}

// Where all the editions with an option of these levels have one answer, this gives that answer to
// the gaps with that option too. The other levels then can't stand in for it.
fn settled_by(
  levels: Set<Size>,
  diagram: Diagram<Bool?>,
  order: Order,
  space: Space,
) -> Diagram<Bool?> {
  claim has_answers_of(result, diagram, space)

  var settled = copy diagram, remainders = diagram.remainders(gaps: gaps_of(order, space))
  for level in levels.keys().sorted() {
    outcomes = remainders.outcomes(diagram.root, level, space.dimensions[level].options.size)
    answers = outcomes.map(outcome => sole_answer(edit remainders, outcome))
    if answers.all(answer => answer is none) { continue }
    settled = combine(
      settled,
      Diagram.by_option(level, answers),
      order,
      (own, sole) => if own is none { sole } else { own },
    )
  }

  settled
}

fn sole_answer(edit remainders: Remainders<Bool?>, id: Size) -> Bool? {
  for is_met in [false, true] {
    if remainders.merged([remainders.constant(is_met), id]) is not none { return is_met }
  }

  none
}

// Whether one condition takes fewer selections than another, or as many and fewer levels.
fn is_shorter(one: Condition, other: Condition, space: Space) -> Bool {
  (own_levels, other_levels) = (one.levels().size, other.levels().size)
  if one.diagram.nodes.size > countable_size { return own_levels < other_levels }

  // Both may be far too long to count. This is enough for a selection or two for each level.
  most: Size = 16 + 2 * max(own_levels, other_levels)
  own = count_selections(one, space, Order.declared(), most)
  if own == most and own_levels >= other_levels { return false }
  (own, own_levels)
    < (count_selections(other, space, Order.declared(), min(own + 1, most)), other_levels)
}

// The claims are written in these terms.

pub spec fn stands_for(condition: Condition, diagram: Diagram<Bool?>, space: Space) -> Bool {
  are_gaps_of(condition.gaps, space) and has_answers_of(condition.diagram, diagram, space)
}

// One diagram gives each answer of the other, apart from its gaps.
pub spec fn has_answers_of(one: Diagram<Bool?>, other: Diagram<Bool?>, space: Space) -> Bool {
  every point: Point {
    if point.is_below(space.counts()) and other.at(point) is some(some(is_met)) {
      one.at(point) == some(some(is_met))
    }
  }
}
