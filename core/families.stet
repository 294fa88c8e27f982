// Sorts the bodies of a choice into families, whose members have a part that the others lack.
import ./kinds { Comparison, Kinds, owners_of, positions }
import ./part { Part }
import ./sharing { paths_of }

// Each body's family. They're numbered from 0, without gaps.
pub type Families = List<Size>

// Goes by all the parts, or by those that aren't among the smallest repeated ones if that should
// save more. Returns none if no two bodies belong together.
pub fn best_families<T: Key + Copy + Owned>(
  bodies: [List<Part<T>>],
  comparison: Comparison,
) -> Families? {
  labels = comparison.kinds(:label)
  by_all = try families_by_label(bodies, labels)
  if comparison.smallest_repeated.is_empty() { return by_all }

  // Many page breaks can outweigh each section, and yet not all of them.
  sections = comparison.kinds(:whole)
    .map(body => positions(body, kind => not comparison.smallest_repeated.has(kind)))
  by_sections = families_among(sections, bodies, labels) else return by_all
  if by_sections == by_all { return by_all }

  paths = paths_of(bodies)
  if paths.saved_by_families(by_sections) > paths.saved_by_families(by_all) {
    by_sections
  } else {
    by_all
  }
}

// Goes by all the parts. Returns none if no two bodies belong together.
pub fn families_by_label<T: Key + Copy + Owned>(
  bodies: [List<Part<T>>],
  labels: Kinds,
) -> Families? {
  families_among(labels.map(body => positions(body, _ => true)), bodies, labels)
}

// Goes by the parts at just these places in each body.
fn families_among<T: Key + Copy + Owned>(
  places: [List<Size>],
  bodies: [List<Part<T>>],
  labels: Kinds,
) -> Families? {
  var weights = Map<Size, Int>(), choices = Set<Size>()
  for body, own in places {
    for at in own {
      weights.get_or_insert(labels[body][at], 0) += bodies[body][at].node_count()
      if bodies[body][at] is :choice(_, _) { choices.add(labels[body][at]) }
    }
  }

  // A body can only be in one family, so the parts with the most nodes go first. Choices come after
  // nodes, since two that list the same options may still have nothing in common.
  counted = List.filled_by(bodies.size, body => places[body].map(at => labels[body][at]))
  var owners = owners_of(counted).into_list()
  owners.sort_by(((kind, _)) => (choices.has(kind), -weights[kind]))

  var family_of = Map<Size, Size>(), count: Size = 0
  for (_, candidates) in owners {
    members = candidates.filter(at => not family_of.has(at))
    if not 2 <= members.size < bodies.size { continue }
    for at in members { family_of[at] = count }
    count += 1
  }

  if count == 0 { return none }
  List.filled_by(bodies.size, at => family_of.get(at) else replace(edit count, count + 1))
}
