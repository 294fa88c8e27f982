// Which dimensions the rules tie together.
import ./rule { Rule }

// Two or more levels whose options limit each other.
pub type Tie = List<Size>

// A tie of more levels than this costs about the same in any order, since a diagram only has to
// remember whether it still applies.
const narrow_tie = 3

// "A requires B and C" ties A to B and to C, but not B to C, just as two rules would.
pub fn ties_of(rules: [Rule], levels: Map<Text, Size>) -> List<Tie> {
  var required_by = Map<List<Size>, List<Size>>()
  for rule in rules {
    given = distinct(rule.selection.map(pick => levels[pick.0]))
    required_by.get_or_insert(given, []).extend((rule.required else []).map(pick => levels[pick.0]))
  }

  var ties = Set<Tie>()
  for given, required in required_by {
    if required.is_empty() or given.size > narrow_tie {
      ties.add(distinct((copy given) + required))
    } else {
      ties.extend(required.map(level => distinct((copy given) + [level])))
    }
  }

  ties.keys().filter(tie => tie.size > 1)
}

fn distinct(levels: [Size]) -> List<Size> { Set.of(levels).keys() }
