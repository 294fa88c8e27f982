// Looks for options that lead a diagram to true, without building another.
part of diagram

// `box` has the positions of the options that each level may take. Returns one for each level, such
// that together they lead to true, or none if there are no such options.
pub fn find_true(diagram: Diagram<Bool>, box: [List<Size>]) -> List<Size>? {
  claim every point: Point {
    if result is none and point.is_in(box) { diagram.at(point) != some(true) }
  }

  claim if result is some(found) {
    Point { positions: found }.is_in(box) and diagram.at(Point { positions: found }) != some(false)
  }

  if box.any(options => options.is_empty()) { return none }

  var positions = box.map(options => options[0]), dead_ends = Set<Size>()
  if not descend(diagram.nodes, diagram.root, box, edit positions, edit dead_ends) { return none }
  if not diagram.answer(positions) { panic("no path asks about a level twice") }
  positions
}

// Whether the box has a path from a node to true. If so, this puts its options in `positions`.
fn descend(
  nodes: [Node<Bool>],
  id: Size,
  box: [List<Size>],
  edit positions: List<Size>,
  edit dead_ends: Set<Size>,
) -> Bool {
  spec was_right = every end in old dead_ends { is_dead_end(nodes, end, box) }

  claim if was_right {
    every end in dead_ends { is_dead_end(nodes, end, box) }
  }

  claim if was_right and not result { is_dead_end(nodes, id, box) }
  claim if Point { positions: old positions }.is_in(box) { Point { positions }.is_in(box) }

  :ask(level, next) = nodes[id] else return nodes[id] == :answer(true)
  if dead_ends.has(id) { return false }

  for at, option in box[level] {
    invariant if was_right {
      (every end in dead_ends { is_dead_end(nodes, end, box) })
        and every tried in box[level][..at] {
          tried < next.size and is_dead_end(nodes, next[tried], box)
        }
    }

    // allow(may-not-terminate): each call gets an earlier node.
    if descend(nodes, next[option], box, edit positions, edit dead_ends) {
      positions[level] = option
      return true
    }
  }

  dead_ends.add(id)
  false
}

// The claims are written in these terms.

pub spec fn Point.is_in(self, box: [List<Size>]) -> Bool {
  @positions.size == box.size and every level, at in @positions {
    any each in box[level] { each == at }
  }
}

spec fn is_dead_end(nodes: [Node<Bool>], id: Size, box: [List<Size>]) -> Bool {
  every point: Point {
    if point.is_in(box) { value(nodes, id, point) != some(true) }
  }
}
