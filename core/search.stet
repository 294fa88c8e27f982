// Looks for options that lead a diagram to true, without building another.
part of diagram

// `box` has the positions of the options that each level may take. Returns one for each level, such
// that together they lead to true, or none if there are no such options.
pub fn find_true(diagram: Diagram<Bool>, box: [List<Size>]) -> List<Size>? {
  if box.any(options => options.is_empty()) { return none }

  var positions = box.map(options => options[0]), dead_ends = Set<Size>()
  if not descend(diagram.nodes, diagram.root, box, edit positions, edit dead_ends) { return none }
  positions
}

// Whether the box has a path from a node to true. If so, this puts its options in `positions`.
fn descend(
  nodes: [Node<Bool>],
  id: Size,
  box: [List<Size>],
  edit positions: List<Size>,
  edit dead_ends: Set<Size>,
) -> Bool {
  :ask(level, next) = nodes[id] else return nodes[id] == :answer(true)
  if dead_ends.has(id) { return false }

  for option in box[level] {
    // allow(may-not-terminate): each call gets an earlier node.
    if descend(nodes, next[option], box, edit positions, edit dead_ends) {
      positions[level] = option
      return true
    }
  }

  dead_ends.add(id)
  false
}
