// Whether an edition has some answer. A forbidden combination is a gap, which a selection may allow
// or not, whichever is shorter.
import ./diagram { Diagram, Gaps, Point, Remainders }
import ./order { Order }
import ./space { Space }

// `gaps` is none if there are no rules.
pub data Condition { diagram: Diagram<Bool?>, gaps: Gaps<Bool?>? }

// The levels that it asks about.
pub fn Condition.levels(self) -> Set<Size> {
  Set.of(@diagram.nodes.filter_map(node => if node is :ask(level, _) { some(level) } else { none }))
}

// The levels that it only asks about because there was no room to leave them out.
pub fn Condition.tangled(self) -> Set<Size> {
  if @gaps is some(gaps) { gaps.tangled } else { Set() }
}

// Reads the condition in an order, except that tangled levels come last, where the answer is seldom
// still open.
pub fn Condition.remainders(
  self,
  space: Space,
  take order: Order = Order.declared(),
) -> Remainders<Bool?> {
  claim if are_gaps_of(@gaps, space) { is_readable(result, space) }
  claim every point: Point { result.at(@diagram.root, point) == @diagram.at(point) }

  if @gaps is some(gaps) and not gaps.tangled.is_empty() {
    order = order.ending_with(gaps.tangled, space.dimensions.size)
  }

  @diagram.remainders(order, @gaps)
}

// What's left of a node for each option of a level. Options whose editions never disagree get the
// same node, and those that have no edition with the answer get false.
pub fn branches(
  edit remainders: Remainders<Bool?>,
  id: Size,
  level: Size,
  space: Space,
) -> List<Size> {
  claim remainders.extends(old remainders)
  claim if is_readable(old remainders, space) { is_readable(remainders, space) }
  claim level < space.dimensions.size and result.size == space.dimensions[level].options.size
  claim every point: Point {
    if is_readable(old remainders, space)
        and (old remainders).at(id, point) is some(some(is_met))
        and point.is_below(space.counts()) {
      remainders.at(result[point.positions[level]], point) == some(some(is_met))
    }
  }

  outcomes = remainders.outcomes(id, level, space.dimensions[level].options.size)
  if remainders.gaps is none { return outcomes }

  spec split = remainders

  // False comes first, so that it takes in every outcome that it can.
  var families: List<Size> = [remainders.constant(false)], family_of = Map<Size, Size>()
  for outcome in outcomes {
    invariant remainders.extends(split)
    invariant if is_readable(split, space) {
      is_readable(remainders, space) and every each, at in family_of {
        at < families.size and remainders.keeps(split, each, families[at])
      }
    }

    if not family_of.has(outcome) {
      family_of[outcome] = join(edit remainders, edit families, outcome)
    }
  }

  var simple = List<Size>()
  spec joined = remainders
  for at, family in families {
    invariant simple.size == at and remainders.extends(joined)
    invariant if is_readable(joined, space) { is_readable(remainders, space) }
    invariant every i, each in simple {
      every point: Point {
        if is_readable(joined, space)
            and point.is_below(space.counts())
            and joined.at(families[i], point) is some(some(is_met)) {
          remainders.at(each, point) == some(some(is_met))
        }
      }
    }

    simple.push(simplified(edit remainders, family, space))
  }

  outcomes.map(outcome => simple[family_of[outcome]])
}

// Merges a node into the first family that it agrees with, or a new one, and returns its position.
fn join(edit remainders: Remainders<Bool?>, edit families: List<Size>, id: Size) -> Size {
  claim remainders.extends(old remainders)
  claim if (old remainders).is_sound() { remainders.is_sound() }
  claim result < families.size and (old families).size <= families.size
  claim if (old remainders).is_sound() {
    remainders.keeps(old remainders, id, families[result]) and every at, family in old families {
      remainders.keeps(old remainders, family, families[at])
    }
  }

  for at in 0..families.size {
    invariant families == old families and remainders.extends(old remainders)
    invariant if (old remainders).is_sound() { remainders.is_sound() }

    if remainders.merged([families[at], id]) is some(both) {
      families[at] = both
      return at
    }
  }

  families.push(id)
  families.size - 1
}

// Passes over the first questions in the order of reading, as long as they only tell editions from
// gaps. What's left is true, false, or a question whose branches differ.
pub fn simplified(edit remainders: Remainders<Bool?>, id: Size, space: Space) -> Size {
  claim remainders.extends(old remainders)
  claim if is_readable(old remainders, space) { is_readable(remainders, space) }
  claim every point: Point {
    if is_readable(old remainders, space)
        and point.is_below(space.counts())
        and (old remainders).at(id, point) is some(some(is_met)) {
      remainders.at(result, point) == some(some(is_met))
    }
  }

  if remainders.gaps is none { return id }
  if as_constant(edit remainders, id) is some(constant) { return constant }

  var rest = id

  // allow(may-not-terminate): each pass settles one more level.
  while remainders.first_level(rest) is some(level) {
    invariant remainders.extends(old remainders)
    invariant if is_readable(old remainders, space) { is_readable(remainders, space) }
    invariant every point: Point {
      if is_readable(old remainders, space)
          and point.is_below(space.counts())
          and (old remainders).at(id, point) is some(some(is_met)) {
        remainders.at(rest, point) == some(some(is_met))
      }
    }

    outcomes = remainders.outcomes(rest, level, space.dimensions[level].options.size)
    rest = remainders.merged(outcomes) else break
  }

  rest
}

// The node for true or for false, if this one gives only that answer outside its gaps.
pub fn as_constant(edit remainders: Remainders<Bool?>, id: Size) -> Size? {
  for is_met in [false, true] {
    if remainders.merged([remainders.constant(is_met), id]) is some(constant) { return constant }
  }

  none
}

// The claims are written in these terms.

pub spec fn is_readable(remainders: Remainders<Bool?>, space: Space) -> Bool {
  remainders.is_sound() and are_gaps_of(remainders.gaps, space)
}

// Neither true nor false is taken for a gap, and the levels are this space's.
pub spec fn are_gaps_of(gaps: Gaps<Bool?>?, space: Space) -> Bool {
  gaps is not some(own) or (own.answer is none and own.counts == space.counts())
}
