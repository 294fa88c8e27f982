// Estimates how many nodes a way of splitting a choice would save. Two nodes may be shared if they
// and the parts around them have the same labels, which is called having the same path.
import ./align { Cut }
import ./families { Families }
import ./kinds { sketch }
import ./part { Part }

// For each part of each body, a number for the path of each of its nodes.
pub type Paths { bodies: List<List<List<Size>>> }

pub fn paths_of<T: Key + Copy + Owned>(bodies: [List<Part<T>>]) -> Paths {
  var numbers = Map<(Size?, Part<T>), Size>()
  Paths {
    bodies: bodies.map(body => body.map(part => {
      var found = List<Size>()
      add_paths(part, none, edit numbers, edit found)
      found
    })),
  }
}

fn add_paths<T: Key + Copy + Owned>(
  part: Part<T>,
  outer: Size?,
  edit numbers: Map<(Size?, Part<T>), Size>,
  edit found: List<Size>,
) {
  own = copy numbers.get_or_insert((outer, sketch(part, :label)), numbers.size)
  match part {
    :node(_, children) => {
      found.push(own)
      for child in children { add_paths(child, own, edit numbers, edit found) }
    }
    :choice(_, alternatives) => for alternative in alternatives {
      for inner in alternative.parts { add_paths(inner, own, edit numbers, edit found) }
    }
  }
}

// The most that the bodies could save within the pieces between these cuts.
pub fn Paths.saved_by_cuts(self, cuts: [Cut]) -> Int {
  var saved = 0, from = List.filled(@bodies.size, Size(0))
  for to in cuts + [@bodies.map(body => Size(body.size))] {
    var stored = Map<Size, Int>()
    for at, body in @bodies {
      for path, count in tally(body[from[at]..to[at]]) {
        edit most = stored.get_or_insert(path, 0)
        saved += min(count, most)
        most = max(count, most)
      }
    }

    from = to
  }

  saved
}

// What's saved if each family shares what all its members have, and the families then share what
// all the bodies have.
pub fn Paths.saved_by_families(self, families: Families) -> Int {
  var members = Map<Size, List<Map<Size, Int>>>()
  for at, body in @bodies { members.get_or_insert(families[at], []).push(tally(body)) }
  tallies = members.values()
  tallies.sum(own => (own.size - 1) * common(own)) + (tallies.size - 1) * common(tallies.join([]))
}

// How many nodes of these parts have each path.
fn tally(parts: [List<Size>]) -> Map<Size, Int> {
  var counts = Map<Size, Int>()
  for path in parts.join([]) { counts.increment(path) }
  counts
}

fn common(tallies: [Map<Size, Int>]) -> Int {
  tallies[0].keys().sum(path => tallies.map(counts => counts.get(path) else 0).min() else 0)
}
