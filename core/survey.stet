// Proposes orders for a diagram to ask about dimensions in. It can double in size for each
// dimension that it has asked about but has to remember, so these keep related ones together.
import ./order { Order }
import ./part { Part }
import ./rule { Rule }
import ./space { Dimension, Space, levels_by_name }
import ./ties { Tie, tied_sequences, ties_of }

// For each level that the tree or a tie uses, those that it's related to, all in the order of
// their use.
type Links = Map<Size, Set<Size>>

// Each kind of link includes the kinds above it.
type Survey {
  levels: Map<Text, Size>,
  nested: Links = Map(),    // from a choice to the one that it's directly inside
  siblings: Links = Map(),  // to the one before it in the same list of parts
  nearby: Links = Map(),    // to the one that's written just before it, wherever that is
  previous: Size? = none,
  choice_counts: Map<Size, Int> = Map(),
}

// The orders that are worth trying for a fold, starting with the rules' own and the declared one.
// Only nesting matters to a step such as a sum, but others also relate a node to its neighbors.
pub fn fold_orders<T: Key + Copy + Owned>(root: Part<T>, space: Space) -> List<Order> {
  count = space.dimensions.size
  var survey = Survey { levels: levels_by_name(space.dimensions) }
  _ = survey.visit(root, none, none)

  // An order has to suit the rules as well.
  var sequences = List<List<Size>>()
  if not space.rules.is_empty() {
    ties = ties_of(space.rules, survey.levels)
    sequences = tied_sequences(Set.of(ties + as_ties(survey.nested)).keys(), count)
    for tie in ties { survey.visit_tie(tie) }
  }

  sequences.append([
    following(survey.nested),
    following(survey.siblings),
    following(survey.nearby),
    most_used_first(survey.choice_counts),
  ])
  without_repeats(
    [copy space.order, Order.declared()] + sequences.map(levels => Order.keeping(levels, count))
  )
}

// The orders that are worth trying for the rules alone.
pub fn rule_orders(rules: [Rule], dimensions: [Dimension]) -> List<Order> {
  count = dimensions.size
  sequences = tied_sequences(ties_of(rules, levels_by_name(dimensions)), count)
  without_repeats(sequences.map(levels => Order.starting_with(levels, count)) + [Order.declared()])
}

fn without_repeats(take orders: List<Order>) -> List<Order> {
  var found = List<Order>()
  for order in take orders { found.push_unique(order) }
  found
}

fn as_ties(links: Links) -> List<Tie> {
  var ties = List<Tie>()
  for level, others in links {
    for other in others {
      if level < other { ties.push([level, other]) }
    }
  }

  ties
}

// A tie links its levels as nesting does. One that has many costs little in any order, so each is
// only linked to a few, or it would drown out the other links.
fn Survey.visit_tie(edit self, levels: Tie) {
  for at, level in levels {
    partners = levels[..at].last_items(3).map(other => some(other))
    link(edit @nested, level, partners)
    link(edit @siblings, level, partners)
    link(edit @nearby, level, partners)
    @choice_counts.increment(level)
  }
}

fn Survey.visit_all<T: Key + Copy + Owned>(edit self, parts: [Part<T>], outer: Size?) {
  var sibling: Size? = none
  for part in parts { sibling = @visit(part, outer, sibling) else sibling }
}

// Returns the part's level, if it's a choice.
fn Survey.visit<T: Key + Copy + Owned>(
  edit self,
  part: Part<T>,
  outer: Size?,
  sibling: Size?,
) -> Size? {
  match part {
    :node(_, children) => {
      @visit_all(children, outer)
      none
    }
    :choice(dimension, alternatives) => {
      level = @levels[dimension]
      link(edit @nested, level, [outer])
      link(edit @siblings, level, [outer, sibling])
      link(edit @nearby, level, [outer, sibling, @previous])
      @previous = level
      @choice_counts.increment(level)
      for alternative in alternatives { @visit_all(alternative.parts, level) }
      level
    }
  }
}

fn link(edit links: Links, level: Size, partners: [Size?]) {
  if not links.has(level) { links[level] = Set() }
  for partner in partners {
    if partner is some(other) and other != level {
      links[level].add(other)
      links[other].add(level)
    }
  }
}

// A few dimensions that are used everywhere, such as a region and a model, may be all that ties the
// others together. Once they're settled, little has to be remembered.
fn most_used_first(choice_counts: Map<Size, Int>) -> List<Size> {
  choice_counts.keys().sorted_by(level => -choice_counts[level])
}

// Lists the levels so that few at a time are waiting for one that they're linked to. The next is
// always a link of the level that's nearest to having all of its own, or the latest of those.
fn following(links: Links) -> List<Size> {
  var placed = Set<Size>(), waiting = List<Size>(), missing = Map<Size, Int>()
  for level, others in links { missing[level] = others.size }
  for start, _ in links {
    var level = start
    while not placed.has(level) {
      placed.add(level)
      for other in links[level] { missing[other] -= 1 }
      waiting.insert(0, level)
      waiting.retain(each => missing[each] > 0)

      nearest = waiting.min_by(each => missing[each]) else break
      for other in links[nearest] {
        if not placed.has(other) {
          level = other
          break
        }
      }
    }
  }

  placed.keys()
}
