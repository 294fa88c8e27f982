// The parts that a tree with choices is made of.

// A node stands for itself, and a choice for the parts of one of its alternatives.
pub type Part<T: Key + Copy + Owned> =
  | node(label: T, children: List<Part<T>>)
  | choice(dimension: Text, alternatives: List<Alternative<T>>)

// The parts that some options lead to. If `is_otherwise` is set, so do all the options that the
// choice doesn't list.
pub data Alternative<T: Key + Copy + Owned> {
  options: List<Text>,
  parts: List<Part<T>>,
  is_otherwise: Bool = false,
}

// How many nodes this stores, in all of its alternatives.
pub fn Part.node_count(self) -> Int {
  match self {
    :node(_, children) => 1 + children.sum(child => child.node_count())
    :choice(_, alternatives) => alternatives.sum(each => each.parts.sum(part => part.node_count()))
  }
}
