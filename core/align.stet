// Finds what the alternatives of a choice have in common. This only proposes how to split them:
// push_down.stet keeps every edition whatever is proposed here.
import ./families { Families, best_families, families_by_label }
import ./kinds { Comparison, kinds_of }
import ./part { Part }
import ./rows { Row, filled, strictest_rows }
import ./sharing { paths_of }

// How many parts of each body come before a place where they're all cut.
pub type Cut = List<Size>

// The `families`, if there are any, should be tried first. The `cuts`, in order, put each row in a
// piece of its own. There are none if the bodies have nothing in common.
pub data Split { families: Families? = none, cuts: List<Cut> = [] }

pub fn split<T: Key + Copy + Owned>(bodies: [List<Part<T>>]) -> Split {
  // A single part can't be cut or repeated, so it isn't worth comparing whole.
  if bodies.all(body => body.size <= 1) {
    return Split { families: families_by_label(bodies, kinds_of(bodies, :label)) }
  }

  comparison = Comparison.of(bodies)
  Proposals { lineups, has_section } = propose(comparison)

  // No cuts keep a section together if some bodies share only repeated parts with the rest.
  families = if has_section { none } else { best_families(bodies, comparison) }
  match lineups {
    [] => Split { families }
    [rows] if families is none => Split { cuts: around(rows) }
    else => best_split(bodies, cuttings_of(lineups, comparison), families)
  }
}

data Proposals {
  lineups: List<List<Row>>,  // They all differ and have a row. Later ones ignore more parts.
  has_section: Bool,         // Whether a part lines up that no body repeats.
}

// A page break lines up with any other, so it can put the copies of a section in different pieces.
// So besides lining up any parts, this proposes to ignore the smallest repeated ones, or them all.
fn propose(comparison: Comparison) -> Proposals {
  rows = strictest_rows(comparison)
  if rows.is_empty() { return Proposals { lineups: [], has_section: false } }
  if comparison.repeated.is_empty() { return Proposals { lineups: [rows], has_section: true } }

  var lineups = Set.of([rows])
  if comparison.smallest_repeated != comparison.repeated {
    lineups.add(filled([], comparison, comparison.smallest_repeated))
  }

  sections = filled([], comparison, comparison.repeated)
  lineups.add(sections)
  lineups.retain(each => not each.is_empty())
  Proposals { lineups: lineups.keys(), has_section: not sections.is_empty() }
}

// The cuts to make `now`, and those that they lead to `in_the_end`, once each piece is cut too.
data Cutting { now: List<Cut>, in_the_end: List<Cut> }

// Of lineups that come to the same in the end, this keeps the last. That one ignores the most,
// which leaves its pieces the most to decide.
fn cuttings_of(lineups: [List<Row>], comparison: Comparison) -> List<Cutting> {
  var cuttings = List<Cutting>()
  for rows in lineups {
    cutting = Cutting { now: around(rows), in_the_end: around(filled(rows, comparison, Set())) }
    match cuttings.find_where(each => each.in_the_end == cutting.in_the_end) {
      some(at) => cuttings[at] = cutting
      none => cuttings.push(cutting)
    }
  }

  cuttings
}

// Takes the first cutting that should save the most, and the families only if they beat it.
fn best_split<T: Key + Copy + Owned>(
  bodies: [List<Part<T>>],
  cuttings: [Cutting],
  take families: Families?,
) -> Split {
  if cuttings is [sole] and families is none { return Split { cuts: sole.now } }

  paths = paths_of(bodies)
  savings = cuttings.map(each => paths.saved_by_cuts(each.in_the_end))
  best = savings.find_min_by(saved => -saved) else panic("each lineup has a cutting")
  do_families_win = families is some(found) and paths.saved_by_families(found) > savings[best]
  Split { families: if do_families_win { families } else { none }, cuts: cuttings[best].now }
}

// The cuts before and after each row.
fn around(rows: [Row]) -> List<Cut> {
  var cuts = List<Cut>()
  for row in rows { cuts.append([row, row.map(at => Size(at + 1))]) }
  cuts.dedup()
  cuts
}
