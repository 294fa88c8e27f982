// Finds the packs. A pack is a dimension that the rules only let change along with others, such as
// one that's on just when all of its extras are.
part of diagram

// The levels that have an option which no edition with the first option can switch to alone.
// `allowed` tells the editions, and asks about `count` levels in `order`.
pub fn packs_of(allowed: Diagram<Bool>, order: Order, count: Size) -> Set<Size> {
  // For each level, the options that no edition has been found to switch to yet.
  var barred = Map<Size, List<Size>>(), known = Map<(Size, Size), Bool>()
  is_skipped = skipped_ranks(allowed, order, count)
  for node in allowed.nodes {
    :ask(level, next) = node else continue
    if is_skipped[order.rank(level)] { continue }
    barred.get_or_insert(level, List.filled_by(next.size, at => Size(at)))
      .retain(option => not overlap(allowed.nodes, (next[0], next[option]), order, edit known))
  }

  Set.of(barred.keys().filter(level => not barred[level].is_empty()))
}

// For each rank, whether some path to true passes it without a question.
fn skipped_ranks(allowed: Diagram<Bool>, order: Order, count: Size) -> List<Bool> {
  // True comes after every rank, and a path to false doesn't count.
  ranks: List<Size> = allowed.nodes.map(node => match node {
    :ask(level, _) => order.rank(level)
    :answer(is_edition) => if is_edition { count } else { 0 }
  })

  var furthest = List.filled(count, Size(0))
  for id, node in allowed.nodes {
    :ask(_, next) = node else continue
    for target in next {
      furthest[ranks[id]] = max(furthest[ranks[id]], ranks[target])
    }
  }

  var reached = ranks[allowed.root], is_skipped = List<Bool>()
  for rank, end in furthest {
    is_skipped.push(reached > rank)
    reached = max(reached, end)
  }

  is_skipped
}

// Whether some options lead both nodes to true.
fn overlap(
  nodes: [Node<Bool>],
  pair: (Size, Size),
  order: Order,
  edit known: Map<(Size, Size), Bool>,
) -> Bool {
  (one, other) = pair
  if nodes[one] is :answer(false) or nodes[other] is :answer(false) { return false }
  if one == other { return true }
  if known.get(pair) is some(does) { return does }

  (level, count) = first_question(nodes[one], nodes[other], order)
  var does = false
  for option in 0..count {
    below = (follow(nodes, one, level, option), follow(nodes, other, level, option))

    // allow(may-not-terminate): each call is at least one level further down.
    does = does or overlap(nodes, below, order, edit known)
  }

  known[pair] = does
  does
}
