// How a fold builds its decision diagrams. No answer depends on this, but their size does.

// `ranks` has each level's place in the order of questions. Without it, they're in declared order.
// `breadth` is how many nodes a diagram may take for each answer, if there's a limit.
pub data Plan { ranks: List<Size>? = none, breadth: Size? = none }

// A diagram grew far larger than its answers account for, so another order may suit it better.
pub data TooBroad {}

pub fn Plan.rank(self, level: Size) -> Size {
  if @ranks is some(ranks) { ranks[level] } else { level }
}

pub fn Plan.asks_first(self, level: Size, other: Size) -> Bool {
  if @ranks is some(ranks) { ranks[level] < ranks[other] } else { level < other }
}

// Gives up if the nodes so far are too many for the answers so far.
pub fn Plan.check_size(self, nodes: Size, answers: Size) fails TooBroad {
  if @breadth is some(breadth) and nodes / breadth > answers { fail TooBroad {} }
}
