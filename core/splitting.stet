// Proposes the order of dimensions in which a long group's selections split the editions. Any order
// gives a right list, but one may need a selection for every combination where another needs few.
import ./condition { Condition, branches, simplified }
import ./diagram { Remainders }
import ./order { Order }
import ./space { Space }

// The declared order, unless asking about the deciding dimensions first takes fewer selections,
// and also fewer than `limit`.
pub fn shorter_order(condition: Condition, space: Space, limit: Size?) -> Order {
  (declared, deciding) = (Order.declared(), deciding_first(condition, space))
  if deciding == declared { return declared }

  // One order may take far too long to count, so both are counted a little further in each round.
  var most: Size = 256
  loop {
    most = min(most * 4, limit else (most * 4))
    usual = count_selections(condition, space, declared, most)
    if count_selections(condition, space, deciding, usual) < usual { return deciding }
    if usual < most or most == limit { return declared }
  }
}

// Ranks the levels by how many others they can make irrelevant, as a model does to the extras of
// the other models.
fn deciding_first(condition: Condition, space: Space) -> Order {
  levels = condition.remainders(space).levels(condition.diagram.root)
  reach = Map.of(levels.keys(), level => (level, count_settled(condition, levels, level, space)))
  Order.keeping(levels.keys().sorted_by(level => (-reach[level], level)), space.dimensions.size)
}

// How many of a condition's levels stop mattering for at least one option of this level.
fn count_settled(condition: Condition, levels: Set<Size>, level: Size, space: Space) -> Size {
  var remainders = condition.remainders(space), settled = Set<Size>()
  count = space.dimensions[level].options.size
  for rest in Set.of(remainders.outcomes(condition.diagram.root, level, count)) {
    settled.add_all(levels.difference(remainders.deciding_levels(rest)))
  }

  settled.size
}

// How many selections an order takes, or `most` if it's more.
pub fn count_selections(condition: Condition, space: Space, order: Order, most: Size) -> Size {
  var remainders = condition.remainders(space, order), counts = Map<Size, Size>()
  root = simplified(edit remainders, condition.diagram.root, space)
  count_paths(edit remainders, root, space, most, edit counts)
}

fn count_paths(
  edit remainders: Remainders<Bool?>,
  id: Size,
  space: Space,
  most: Size,
  edit counts: Map<Size, Size>,
) -> Size {
  if remainders.nodes()[id] is :answer(is_met) {
    return if is_met == true { 1 } else { 0 }
  }

  if counts.get(id) is some(count) { return count }

  level = remainders.first_level(id) else panic("a question has a level")
  var count: Size = 0
  for rest in Set.of(branches(edit remainders, id, level, space)) {
    // allow(may-not-terminate): each call has settled one more level.
    count = min(count + count_paths(edit remainders, rest, space, most, edit counts), most)
    if count == most { break }
  }

  counts[id] = count
  count
}
