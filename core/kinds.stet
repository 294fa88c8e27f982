// Sorts the parts of a choice's bodies into kinds, so that they can be compared as numbers.
import ./part { Alternative, Part }

// How alike parts have to be to line up, from the strictest. `opening` compares a label and a first
// child, which tells sections apart by their headings when they're all labeled "section".
pub type Likeness = whole | opening | label

// The kind of each part of each body, which is the same for parts that are alike.
pub type Kinds = List<List<Size>>

// What's known of the bodies once their parts have been compared in every way.
pub data Comparison {
  by_likeness: List<Kinds>,  // In the order of `Likeness.all`.
  // The whole kinds that some body has twice. They may only stand between sections, as a page break
  // does.
  repeated: Set<Size>,
  // Those of them that have the fewest nodes, since a section can be repeated too.
  smallest_repeated: Set<Size>,
}

pub fn Comparison.of<T: Key + Copy + Owned>(bodies: [List<Part<T>>]) -> Comparison {
  by_likeness = Likeness.all.map(likeness => kinds_of(bodies, likeness))
  sizes = repeated_sizes(bodies, by_likeness[Int(Likeness.whole)])
  least = sizes.values().min()
  Comparison {
    by_likeness,
    repeated: Set.of(sizes.keys()),
    smallest_repeated: Set.of(sizes.keys().filter(kind => sizes[kind] == least)),
  }
}

pub fn Comparison.kinds(self, likeness: Likeness) -> read Kinds { @by_likeness[Int(likeness)] }

// How many nodes a part has, for each whole kind that some body has twice.
fn repeated_sizes<T: Key + Copy + Owned>(bodies: [List<Part<T>>], whole: Kinds) -> Map<Size, Int> {
  var sizes = Map<Size, Int>()
  for at, body in bodies {
    var counts = Map<Size, Int>()
    for position, kind in whole[at] {
      counts.increment(kind)
      if counts[kind] == 2 { sizes[kind] = body[position].node_count() }
    }
  }

  sizes
}

pub fn kinds_of<T: Key + Copy + Owned>(bodies: [List<Part<T>>], likeness: Likeness) -> Kinds {
  var numbers = Map<Part<T>, Size>()
  bodies.map(body => body.map(part => numbers.get_or_insert(sketch(part, likeness), numbers.size)))
}

// The piece of a part that has to be equal.
pub fn sketch<T: Key + Copy + Owned>(part: Part<T>, likeness: Likeness) -> Part<T> {
  match (likeness, part) {
    (:whole, _) => part
    (:opening, :node(label, children)) => :node(label, children.first_items(1))
    (:label, :node(label, _)) => :node(label, [])
    (_, :choice(dimension, alternatives)) =>
      :choice(dimension, alternatives.map(each => Alternative { options: each.options, parts: [] }))
  }
}

// The positions of the bodies that have each kind.
pub fn owners_of(kinds: Kinds) -> Map<Size, List<Size>> {
  var owners = Map<Size, List<Size>>()
  for at, body in kinds {
    for kind in body {
      edit found = owners.get_or_insert(kind, [])
      if found.last() != at { found.push(at) }
    }
  }

  owners
}

// Where one body has the kinds that are wanted.
pub fn positions(body: [Size], is_wanted: fn(Size) -> Bool) -> List<Size> {
  var found = List<Size>()
  for at, kind in body {
    if is_wanted(kind) { found.push(at) }
  }

  found
}
