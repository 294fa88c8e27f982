// What a fold returns. An answer's group is worked out in these steps:
// 1. Its condition says whether each edition has that answer (condition.stet).
// 2. Under rules, some dimensions can stand in for others, and naming.stet chooses which to keep.
// 3. listing.stet makes a selection of each path to true. If there are many, splitting.stet looks
//    for an order of the dimensions that makes fewer.
// 4. Under rules, each selection is trimmed of the options that none of its editions has.
import ./condition { is_readable }
import ./diagram { Diagram, Point, combine }
import ./listing { are_open, has_listed, listed, matches }
import ./meaning { are_distinct }
import ./naming { Naming }
import ./order { Order }
import ./problem { Problem }
import ./space { Configuration, Pick, Selection, Space, editions_are_below_counts, positions_in }

// An answer for each edition of a tree, stored without listing the editions. The diagram has none
// for a combination that a rule forbids, and asks in `order`.
pub type Answers<R: Key + Copy + Owned> { space: Space, diagram: Diagram<R?>, order: Order }

pub Answers<R> is Equal {
  fn equals(self, other: Self) -> Bool {
    @space.is_open_as(other.space) and @diagram.agrees_with(other.diagram)
  }
}

// An answer, and the selections that lead to it. No edition is allowed by two of them, and they
// leave out any dimension that has no bearing on whether an edition has this answer. They're read
// under the tree's rules, so they may span forbidden combinations.
pub data Group<R: Key + Copy + Owned> { answer: R, selections: List<Selection> }

pub fn answers_of<R: Key + Copy + Owned>(
  take space: Space,
  take diagram: Diagram<R?>,
  take order: Order,
) -> Answers<R> {
  Answers { space, diagram, order }
}

// The answer for a full selection.
pub fn Answers.at(self, selection: [Pick]) -> R fails Problem {
  claim succeeds == @space.is_full(selection)
  claim if succeeds and answer_for(self, @space.decide(selection)) is some(answer) {
    result == answer
  }

  @diagram.answer(@space.positions(@space.decide(selection)))
    else panic("every edition has an answer")
}

// The answers of just those editions that a selection allows.
pub fn Answers.select(self, selection: [Pick]) -> Answers<R> fails Problem {
  claim succeeds == @space.accepts(selection)
  claim if succeeds { result.space == @space.narrowed(selection) }
  claim every config: Configuration {
    if succeeds and result.space.has(config) and answer_for(self, config) is some(answer) {
      answer_for(result, config) == some(answer)
    }
  }

  space = @space.narrowed(selection)
  diagram = @diagram.narrowed(positions_in(space.dimensions, @space.dimensions))
  Answers { space, diagram, order: @order }
}

// Each answer that some edition has, once, in the order of their groups.
pub fn Answers.distinct(self) -> List<R> {
  claim are_distinct(result)
  claim every config: Configuration {
    if answer_for(self, config) is some(answer) { result.has(answer) }
  }

  @diagram.answers().filter_map(answer => answer)
}

// Each distinct answer, with all the selections that lead to it. Every edition is allowed by
// exactly one of those selections. If many dimensions all affect the answer, that can be too many
// to list, so use `distinct` and `selections` then.
pub fn Answers.groups(self) -> List<Group<R>> {
  claim result.map(group => group.answer) == @distinct()
  claim are_distinct(result.map(group => group.answer))
  claim every config: Configuration {
    if answer_for(self, config) is some(answer) {
      any group in result { group.answer == answer }
    }
  }

  claim every group in result { is_group(self, group.answer, group.selections, true) }

  var conditions = @diagram.conditions(), groups = List<Group<R>>()
  spec first = conditions
  (answers, naming) = (@distinct(), Naming(@space, @order))
  editions = if @space.rules.is_empty() {
    none
  } else {
    some(@diagram.map(each => each is not none))
  }

  for at, answer in answers {
    invariant is_readable(conditions.remainders, @space)
      and conditions.remainders.extends(first.remainders)
    invariant groups.map(group => group.answer) == answers[..at]
    invariant every group in groups { is_group(self, group.answer, group.selections, true) }

    root = conditions.roots[some(answer)]
    selections = if editions is some(is_edition) {
      listed_under_rules(
        editions_only(conditions.remainders.diagram(root), is_edition, @order),
        naming,
        none,
      )
    } else {
      listed(edit conditions.remainders, root, @space, none)
    }

    groups.push(Group { answer, selections })
  }

  groups
}

// An answer's group if it has fewer than `limit` selections. Otherwise this returns that many
// selections that lead to the answer and don't overlap, and the rest aren't worked out.
pub fn Answers.selections(self, answer: R, limit: Size) -> List<Selection> {
  claim result.size <= limit and is_group(self, answer, result, result.size < limit)

  condition = @diagram.map(each => if each is some(own) { some(own == answer) } else { none })
  if not @space.rules.is_empty() {
    return listed_under_rules(condition, Naming(@space, @order), limit)
  }

  var remainders = condition.remainders()
  listed(edit remainders, condition.root, @space, limit)
}

fn editions_only(
  condition: Diagram<Bool?>,
  is_edition: Diagram<Bool>,
  order: Order,
) -> Diagram<Bool?> {
  claim every point: Point {
    if condition.at(point) is some(is_met) and is_edition.at(point) == some(true) {
      result.at(point) == some(is_met)
    }
  }

  combine(condition, is_edition, order, (is_met, is_kept) => if is_kept { is_met } else { none })
}

// The selections that lead to true in a diagram that has gaps.
fn listed_under_rules(diagram: Diagram<Bool?>, naming: Naming, limit: Size?) -> List<Selection> {
  claim are_open(result, naming.space)
  claim if limit is some(most) { result.size <= most }
  claim every config: Configuration {
    if naming.space.has(config) and diagram.at(naming.space.point(config)) is some(some(is_met)) {
      has_listed(result, config, Int(is_met), limit)
    }
  }

  space = naming.space
  condition = naming.short_condition(diagram)
  var remainders = condition.remainders(space)

  proof editions_are_below_counts(space)

  // This step keeps the proof quick.
  prove every config: Configuration {
    if space.has(config) and diagram.at(space.point(config)) is some(some(is_met)) {
      remainders.at(condition.diagram.root, space.point(config)) == some(some(is_met))
    }
  }

  trimmed(listed(edit remainders, condition.diagram.root, space, limit), space)
}

fn trimmed(selections: [Selection], space: Space) -> List<Selection> {
  claim result.size == selections.size
  claim if are_open(selections, space) { are_open(result, space) }
  claim every config: Configuration {
    if space.has(config) { matches(result, config) == matches(selections, config) }
  }

  selections.map(selection => space.trimmed(selection))
}

// The claims are written in these terms.

// No edition with another answer is allowed by any of these selections, and one with this answer
// is allowed by just one of them, or by at most one if they aren't the whole group.
pub spec fn is_group<R: Key + Copy + Owned>(
  answers: Answers<R>,
  answer: R,
  selections: [Selection],
  is_whole: Bool,
) -> Bool {
  are_open(selections, answers.space) and every config: Configuration {
    if answers.space.has(config) and answer_for(answers, config) is some(own) {
      due = Int(own == answer)
      if is_whole { matches(selections, config) == due } else { matches(selections, config) <= due }
    }
  }
}

pub spec fn space_of<R: Key + Copy + Owned>(answers: Answers<R>) -> Space { answers.space }

pub spec fn answer_for<R: Key + Copy + Owned>(answers: Answers<R>, config: Configuration) -> R? {
  try answers.diagram.at(answers.space.point(config))
}
