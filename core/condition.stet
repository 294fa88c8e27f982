// Whether an edition has some answer. A forbidden combination is a gap, which a selection may allow
// or not, whichever is shorter.
import ./diagram { Diagram, Gaps, Remainders, rank_of }
import ./plan { Plan }
import ./space { Space }

// `gaps` is none if there are no rules.
pub data Condition { diagram: Diagram<Bool?>, gaps: Gaps<Bool?>? }

// The condition of a diagram that asks in the order of a plan, without the dimensions that only
// tell its gaps from the editions.
pub fn Condition.with_gaps(diagram: Diagram<Bool?>, plan: Plan) -> Condition {
  var remainders = diagram.remainders(gaps: Gaps { answer: none, plan })
  (root, tangled) = remainders.without_spare_levels(diagram.root)
  Condition { diagram: remainders.diagram(root), gaps: Gaps { answer: none, plan, tangled } }
}

// Reads the condition in the order of some ranks, or the declared one. Tangled levels come last,
// where the answer is seldom still open.
pub fn Condition.remainders(self, space: Space, take ranks: List<Size> = []) -> Remainders<Bool?> {
  if @gaps is some(gaps) and not gaps.tangled.is_empty() {
    count = space.dimensions.size
    ranks = List.filled_by(
      count,
      level => rank_of(level, ranks) + if gaps.tangled.has(level) { count } else { 0 },
    )
  }

  @diagram.remainders(ranks, @gaps)
}

// What's left of a node for each option of a level. Options whose editions never disagree get the
// same node, and those that have no edition with the answer get false.
pub fn branches(
  edit remainders: Remainders<Bool?>,
  id: Size,
  level: Size,
  space: Space,
) -> List<Size> {
  outcomes = remainders.outcomes(id, level, space.dimensions[level].options.size)
  if remainders.gaps is none { return outcomes }

  // False comes first, so that it takes in every outcome that it can.
  var families: List<Size> = [remainders.constant(false)], family_of = Map<Size, Size>()
  for outcome in outcomes {
    if not family_of.has(outcome) {
      family_of[outcome] = join(edit remainders, edit families, outcome)
    }
  }

  var simple = List<Size>()
  for family in families { simple.push(simplified(edit remainders, family, space)) }
  outcomes.map(outcome => simple[family_of[outcome]])
}

// Merges a node into the first family that it agrees with, or a new one, and returns its position.
fn join(edit remainders: Remainders<Bool?>, edit families: List<Size>, id: Size) -> Size {
  for at, edit family in families {
    if remainders.merged([family, id]) is some(both) {
      family = both
      return at
    }
  }

  families.push(id)
  families.size - 1
}

// Passes over the first questions in the order of reading, as long as they only tell editions from
// gaps. What's left is true, false, or a question whose branches differ.
pub fn simplified(edit remainders: Remainders<Bool?>, id: Size, space: Space) -> Size {
  if remainders.gaps is none { return id }
  for is_met in [false, true] {
    if remainders.merged([remainders.constant(is_met), id]) is some(constant) { return constant }
  }

  var rest = id

  // allow(may-not-terminate): each pass settles one more level.
  while remainders.first_level(rest) is some(level) {
    outcomes = remainders.outcomes(rest, level, space.dimensions[level].options.size)
    rest = remainders.merged(outcomes) else break
  }

  rest
}
