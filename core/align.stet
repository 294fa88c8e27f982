// Finds what the alternatives of a choice have in common. This only proposes how to split them:
// push_down.stet keeps every edition whatever is proposed here.
import diff
import ./part { Alternative, Part }

// How alike parts have to be to line up, from the strictest. `opening` compares a label and a first
// child, which tells sections apart by their headings when they're all labeled "section".
type Likeness = whole | opening | label

// Returns cuts, in order, that put each set of parts that line up in a piece of its own. A cut has
// a position in each body. There are none if the bodies have nothing in common.
pub fn cuts<T: Key + Copy + Owned>(bodies: [List<Part<T>>]) -> List<List<Size>> {
  if bodies.all(body => body.size <= 1) { return [] }

  for likeness in Likeness.all {
    rows = line_up(sketches(bodies, likeness))
    if not rows.is_empty() {
      var found = List<List<Size>>()
      for row in rows { found.append([row, row.map(at => Size(at + 1))]) }
      found.dedup()
      return found
    }
  }

  []
}

// Sorts bodies into families whose members have a part that could line up, and returns each body's
// family. They're numbered from 0, without gaps. Returns none if no two bodies belong together.
pub fn families<T: Key + Copy + Owned>(bodies: [List<Part<T>>]) -> List<Size>? {
  var weights = Map<Part<T>, Int>()
  for body in bodies {
    for part in body {
      weights.get_or_insert(sketch(part, :label), 0) += part.node_count()
    }
  }

  // A body can only be in one family, so the parts with the most nodes go first. Choices come after
  // nodes, since two that list the same options may still have nothing in common.
  var owners = owners_of(sketches(bodies, :label)).into_list()
  owners.sort_by(((part, _)) => (part is :choice(_, _), -weights[part]))

  var family_of = Map<Size, Size>(), count: Size = 0
  for (_, candidates) in owners {
    members = candidates.filter(at => not family_of.has(at))
    if not 2 <= members.size < bodies.size { continue }
    for at in members { family_of[at] = count }
    count += 1
  }

  if count == 0 { return none }
  List.filled_by(bodies.size, at => family_of.get(at) else replace(edit count, count + 1))
}

fn sketches<T: Key + Copy + Owned>(
  bodies: [List<Part<T>>],
  likeness: Likeness,
) -> List<List<Part<T>>> {
  bodies.map(body => body.map(part => sketch(part, likeness)))
}

// The piece of a part that has to be equal.
fn sketch<T: Key + Copy + Owned>(part: Part<T>, likeness: Likeness) -> Part<T> {
  match (likeness, part) {
    (:whole, _) => part
    (:opening, :node(label, children)) => :node(label, children.first_items(1))
    (:label, :node(label, _)) => :node(label, [])
    (_, :choice(dimension, alternatives)) =>
      :choice(dimension, alternatives.map(each => Alternative { options: each.options, parts: [] }))
  }
}

// Finds a sequence of items that all the lists have. Each row has one item's position in each list.
fn line_up<Item: Key + Copy + Owned>(lists: [List<Item>]) -> List<List<Size>> {
  // An item that some list lacks is left out first, or it could crowd out one that they all have.
  owners = owners_of(lists)
  common = lists.map(list => positions(list, item => owners[item].size == lists.size))

  var rows: List<List<Size>> = common[0].map(at => [at])
  for next in 1..lists.size {
    changes = diff.items(rows.map(row => lists[0][row[0]]), common[next].map(at => lists[next][at]))
    rows = changes.filter_map(change => {
      :same(before, after) = change else return none
      rows[before] + [common[next][after]]
    })
  }

  rows
}

// The positions of the lists that have each item.
fn owners_of<Item: Key + Copy + Owned>(lists: [List<Item>]) -> Map<Item, List<Size>> {
  var owners = Map<Item, List<Size>>()
  for at, list in lists {
    for item in list {
      edit found = owners.get_or_insert(item, [])
      if found.last() != at { found.push(at) }
    }
  }

  owners
}

fn positions<Item>(items: [Item], is_wanted: fn(Item) -> Bool) -> List<Size> {
  var found = List<Size>()
  for at, item in items {
    if is_wanted(item) { found.push(at) }
  }

  found
}
