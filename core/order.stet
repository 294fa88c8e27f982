// An order of the dimensions, in which a diagram asks about them or is read. A dimension's level is
// its position as declared, and its rank is its position in an order.

// `ranks` has each level's rank. It's empty just for the declared order, so that equal orders
// compare equal.
pub type Order { ranks: List<Size> }

pub Order is Equal

pub fn Order.declared() -> Order { Order { ranks: [] } }

// These levels come first, and the rest of the `count` follow as they were declared.
pub fn Order.starting_with(levels: [Size], count: Size) -> Order {
  var given = List<Size?>.filled(count, none), next: Size = levels.size
  for rank, level in levels { given[level] = rank }
  ranks = given.map(rank => rank else replace(edit next, next + 1))
  if ranks.is_sorted() { Order.declared() } else { Order { ranks } }
}

// An order that has these levels in this sequence. That's the declared one if it will do.
pub fn Order.keeping(levels: [Size], count: Size) -> Order {
  if levels.is_sorted() { Order.declared() } else { Order.starting_with(levels, count) }
}

// Moves some of the `count` levels to the end.
pub fn Order.ending_with(self, last: Set<Size>, count: Size) -> Order {
  var levels = List.filled(count, Size(0))
  for level in 0..count { levels[@rank(level)] = level }
  end = last.keys().sorted_by(level => @rank(level))
  Order.starting_with(levels.filter(level => not last.has(level)) + end, count)
}

pub fn Order.rank(self, level: Size) -> Size {
  if @ranks.is_empty() { level } else { @ranks[level] }
}

pub fn Order.is_before(self, level: Size, other: Size) -> Bool { @rank(level) < @rank(other) }

// The claims are written in these terms.

// The level is one of the first `count` in this order.
pub spec fn Order.has_among_first(self, level: Int, count: Int) -> Bool {
  (@ranks.get(level) else level) < count
}
