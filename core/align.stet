// Finds what the alternatives of a choice have in common. This only proposes how to split them:
// push_down.stet keeps every edition whatever is proposed here.
import diff
import ./part { Alternative, Part }
import ./sharing { paths_of }

// How alike parts have to be to line up, from the strictest. `opening` compares a label and a first
// child, which tells sections apart by their headings when they're all labeled "section".
pub type Likeness = whole | opening | label

// A position in each body.
type Row = List<Size>

// A number for each part of each body, which is the same for parts that are alike.
type Kinds = List<List<Size>>

// The `cuts`, in order, put each set of parts that line up in a piece of its own. There are none if
// the bodies have nothing in common. If `suits_families`, it's better to try `families` first.
pub data Split { cuts: List<List<Size>>, suits_families: Bool }

pub fn split<T: Key + Copy + Owned>(bodies: [List<Part<T>>]) -> Split {
  uncut = Split { cuts: [], suits_families: true }
  if bodies.all(body => body.size <= 1) { return uncut }

  kinds = Likeness.all.map(likeness => kinds_of(bodies, likeness))
  var rows = List<Row>()
  for alike in kinds {
    if rows.is_empty() { rows = line_up(alike) }
  }

  if rows.is_empty() { return uncut }
  separators = separator_sets(bodies, kinds[0])
  if separators.is_empty() { return Split { cuts: around(rows), suits_families: false } }

  // A page break lines up with any other, so it can put the copies of a section in different
  // pieces. It may be better to line up the other parts first.
  others = separators.map(ignored => filled([], kinds, ignored))

  // A proposal is judged by its cuts once all the rest is lined up too. Of those that come to the
  // same, the one that ignores the most is kept, which leaves its pieces the most to decide.
  var outcomes = Map<List<Row>, List<Row>>()
  for proposal in Set.of([rows] + others.filter(each => not each.is_empty()).reversed()) {
    outcomes[around(filled(proposal, kinds, Set()))] = around(proposal)
  }

  // No cuts keep a section together if some bodies have only separators in common with the rest.
  related = if others[0].is_empty() { families(bodies) } else { none }
  if outcomes.size == 1 and related is none {
    return Split { cuts: outcomes.values()[0], suits_families: false }
  }

  paths = paths_of(bodies)
  (saved, cuts) = outcomes
      .map((outcome, first) => (paths.saved_by_cuts(outcome), copy first))
      .min_by(each => -each.0)
    else panic("the first proposal has a row")
  Split { cuts, suits_families: related is some(found) and paths.saved_by_families(found) > saved }
}

// The kinds of whole parts that may only stand between others: all those that some body repeats,
// or just the smallest of them, since a section can be repeated too.
fn separator_sets<T: Key + Copy + Owned>(bodies: [List<Part<T>>], whole: Kinds) -> List<Set<Size>> {
  var sizes = Map<Size, Int>()
  for at, body in bodies {
    var counts = Map<Size, Int>()
    for position, kind in whole[at] {
      counts.increment(kind)
      if counts[kind] == 2 { sizes[kind] = body[position].node_count() }
    }
  }

  least = sizes.values().min() else return []
  smallest = sizes.keys().filter(kind => sizes[kind] == least)
  Set.of([sizes.keys(), smallest]).map(each => Set.of(each))
}

// Lines up more parts between these rows, by each likeness in turn, but no `ignored` whole kind.
fn filled(take rows: List<Row>, kinds: [Kinds], ignored: Set<Size>) -> List<Row> {
  whole = kinds[0]
  ends = whole.map(body => Size(body.size))
  for alike in kinds {
    var found = List<Row>(), from = List.filled(ends.size, Size(0))
    for to in rows + [copy ends] {
      places = List.filled_by(ends.size, body => {
        positions(whole[body][from[body]..to[body]], kind => not ignored.has(kind))
          .map(at => Size(from[body] + at))
      })

      if places.all(own => not own.is_empty()) {
        for row in line_up(
          List.filled_by(ends.size, body => places[body].map(at => alike[body][at]))
        ) {
          found.push(List.filled_by(ends.size, body => places[body][row[body]]))
        }
      }

      from = to.map(at => Size(at + 1))
      if to != ends { found.push(to) }
    }

    rows = found
  }

  rows
}

// The cuts before and after each row.
fn around(rows: [Row]) -> List<Row> {
  var cuts = List<Row>()
  for row in rows { cuts.append([row, row.map(at => Size(at + 1))]) }
  cuts.dedup()
  cuts
}

// Sorts bodies into families whose members have a part that could line up, and returns each body's
// family. They're numbered from 0, without gaps. Returns none if no two bodies belong together.
pub fn families<T: Key + Copy + Owned>(bodies: [List<Part<T>>]) -> List<Size>? {
  usual = try weighed_families(bodies)

  // Many page breaks can outweigh each section, and yet not all of them.
  whole = kinds_of(bodies, :whole)
  separators = separator_sets(bodies, whole).last() else return usual
  sections = List.filled_by(bodies.size, body => {
    positions(whole[body], kind => not separators.has(kind)).map(at => copy bodies[body][at])
  })

  other = weighed_families(sections) else return usual
  if other == usual { return usual }
  paths = paths_of(bodies)
  if paths.saved_by_families(other) > paths.saved_by_families(usual) { other } else { usual }
}

fn weighed_families<T: Key + Copy + Owned>(bodies: [List<Part<T>>]) -> List<Size>? {
  var weights = Map<Part<T>, Int>()
  for body in bodies {
    for part in body {
      weights.get_or_insert(sketch(part, :label), 0) += part.node_count()
    }
  }

  // A body can only be in one family, so the parts with the most nodes go first. Choices come after
  // nodes, since two that list the same options may still have nothing in common.
  var owners = owners_of(sketches(bodies, :label)).into_list()
  owners.sort_by(((part, _)) => (part is :choice(_, _), -weights[part]))

  var family_of = Map<Size, Size>(), count: Size = 0
  for (_, candidates) in owners {
    members = candidates.filter(at => not family_of.has(at))
    if not 2 <= members.size < bodies.size { continue }
    for at in members { family_of[at] = count }
    count += 1
  }

  if count == 0 { return none }
  List.filled_by(bodies.size, at => family_of.get(at) else replace(edit count, count + 1))
}

fn sketches<T: Key + Copy + Owned>(
  bodies: [List<Part<T>>],
  likeness: Likeness,
) -> List<List<Part<T>>> {
  bodies.map(body => body.map(part => sketch(part, likeness)))
}

fn kinds_of<T: Key + Copy + Owned>(bodies: [List<Part<T>>], likeness: Likeness) -> Kinds {
  var numbers = Map<Part<T>, Size>()
  bodies.map(body => body.map(part => numbers.get_or_insert(sketch(part, likeness), numbers.size)))
}

// The piece of a part that has to be equal.
pub fn sketch<T: Key + Copy + Owned>(part: Part<T>, likeness: Likeness) -> Part<T> {
  match (likeness, part) {
    (:whole, _) => part
    (:opening, :node(label, children)) => :node(label, children.first_items(1))
    (:label, :node(label, _)) => :node(label, [])
    (_, :choice(dimension, alternatives)) =>
      :choice(dimension, alternatives.map(each => Alternative { options: each.options, parts: [] }))
  }
}

// Finds a sequence of items that all the lists have. Each row has one item's position in each list.
fn line_up<Item: Key + Copy + Owned>(lists: [List<Item>]) -> List<List<Size>> {
  // An item that some list lacks is left out first, or it could crowd out one that they all have.
  owners = owners_of(lists)
  common = lists.map(list => positions(list, item => owners[item].size == lists.size))

  var rows: List<List<Size>> = common[0].map(at => [at])
  for next in 1..lists.size {
    changes = diff.items(rows.map(row => lists[0][row[0]]), common[next].map(at => lists[next][at]))
    rows = changes.filter_map(change => {
      :same(before, after) = change else return none
      rows[before] + [common[next][after]]
    })
  }

  rows
}

// The positions of the lists that have each item.
fn owners_of<Item: Key + Copy + Owned>(lists: [List<Item>]) -> Map<Item, List<Size>> {
  var owners = Map<Item, List<Size>>()
  for at, list in lists {
    for item in list {
      edit found = owners.get_or_insert(item, [])
      if found.last() != at { found.push(at) }
    }
  }

  owners
}

fn positions<Item>(items: [Item], is_wanted: fn(Item) -> Bool) -> List<Size> {
  var found = List<Size>()
  for at, item in items {
    if is_wanted(item) { found.push(at) }
  }

  found
}
