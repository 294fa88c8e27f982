// How a fold builds its decision diagrams. No answer depends on this, but their size does.

// `ranks` has each level's place in the order of questions. Without it, they're in declared order.
pub data Plan { ranks: List<Size>? = none }

pub fn Plan.asks_first(self, level: Size, other: Size) -> Bool {
  if @ranks is some(ranks) { ranks[level] < ranks[other] } else { level < other }
}
