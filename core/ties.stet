// Which dimensions the rules tie together, and sequences that keep tied ones near each other.
import ./rule { Rule }

// Two or more levels whose options limit each other, in rising order.
pub type Tie = List<Size>

// A tie of more levels than this costs about the same in any order, since a diagram only has to
// remember whether it still applies.
const narrow_tie = 3

// "A requires B and C" ties A to B and to C, but not B to C, just as two rules would. So the ties
// are the same however the rules are listed, and however their requirements are shared out.
pub fn ties_of(rules: [Rule], levels: Map<Text, Size>) -> List<Tie> {
  var required_by = Map<List<Size>, List<Size>>()
  for rule in rules {
    given = rising(rule.selection.map(pick => levels[pick.0]))
    required_by.get_or_insert(given, []).extend((rule.required else []).map(pick => levels[pick.0]))
  }

  var ties = Set<Tie>()
  for given, required in required_by {
    if required.is_empty() or given.size > narrow_tie {
      ties.add(rising((copy given) + required))
    } else {
      ties.extend(required.map(level => rising((copy given) + [level])))
    }
  }

  ties.keys().filter(tie => tie.size > 1).sorted()
}

fn rising(levels: [Size]) -> List<Size> { Set.of(levels).keys().sorted() }

// Returns a few sequences of the tied levels, of which there are at most `count`. Some leave out
// the wide ties, which can hide that the others fall into branches.
pub fn tied_sequences(ties: [Tie], count: Size) -> List<List<Size>> {
  kinds = Set.of([copy ties, ties.filter(tie => tie.size <= narrow_tie)]).keys()
  kinds.flat_map(kept => Preference.all.map(preference => Walk(kept, count).sequence(preference)))
}

// Which level of a branch comes first. The nearest to those before it suits a chain or a grid, and
// the one with the most ties suits a trim that includes many parts.
type Preference = nearest | busiest

type Walk {
  ties: List<Tie>,
  ties_at: List<List<Size>>,  // The positions of each level's ties.
  is_placed: List<Bool>,      // Whether each level is in the sequence yet.
}

fn Walk.new(take ties: List<Tie>, count: Size) -> Walk {
  var ties_at = List.filled(count, List<Size>())
  for at, tie in ties {
    for level in tie { ties_at[level].push(at) }
  }

  Walk { ties, ties_at, is_placed: List.filled(count, false) }
}

// Once a level is placed, the rest may fall into branches that no tie joins. Each is finished
// before the next begins, so that a diagram can forget it. The largest comes last, when the other
// branches no longer need the levels above it remembered.
fn Walk.sequence(take self, preference: Preference) -> List<Size> {
  var levels = List<Size>(), waiting = @branches(rising(@ties.join([]))).reversed()

  // allow(may-not-terminate): each pass places one more level.
  while waiting.pop() is some(branch) {
    level = @first_of(branch, preference)
    levels.push(level)
    @is_placed[level] = true
    waiting.append(@branches(branch).sorted_by(each => each.size).reversed())
  }

  levels
}

// Groups those of these levels that aren't placed, by whether a path of ties joins them.
fn Walk.branches(self, levels: [Size]) -> List<List<Size>> {
  var is_seen = copy @is_placed, is_followed = List.filled(@ties.size, false)
  var found = List<List<Size>>()
  for start in levels {
    if is_seen[start] { continue }
    var branch = List<Size>(), waiting: List<Size> = [start]

    // allow(may-not-terminate): each tie is only followed once.
    while waiting.pop() is some(level) {
      if replace(edit is_seen[level], true) { continue }
      branch.push(level)
      for at in @ties_at[level] {
        if not replace(edit is_followed[at], true) { waiting.extend(@ties[at]) }
      }
    }

    found.push(branch.sorted())
  }

  found
}

fn Walk.first_of(self, branch: [Size], preference: Preference) -> Size {
  unplaced = @ties.map(tie => tie.count(level => not @is_placed[level]))

  // A placed level pulls on its ties, and the harder, the fewer levels it's still waiting for.
  var pulls = List.filled(@ties.size, 0.0)
  for level, own in @ties_at {
    awaited = own.sum(at => unplaced[at])
    if not @is_placed[level] or awaited == 0 { continue }
    for at in own { pulls[at] = max(pulls[at], 1.0 / F64(awaited)) }
  }

  first = branch.min_by(level => {
    pull = @ties_at[level].sum(at => pulls[at])
    open_ties = F64(@ties_at[level].count(at => unplaced[at] > 1))
    match preference {
      :nearest if pull == 0.0 => (0.0, open_ties)  // This starts a chain at one of its ends.
      :nearest => (-pull, -open_ties)
      :busiest => (-open_ties, -pull)
    }
  })

  first else panic("a branch has a level")
}
