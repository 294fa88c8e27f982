// What a fold returns.
import ./diagram { Diagram, Remainders }
import ./problem { Problem }
import ./space { Configuration, Dimension, Pick, Selection, Space }

// An answer for each edition of a tree, stored without listing the editions.
pub type Answers<R: Key + Copy + Owned> { space: Space, diagram: Diagram<R> }

pub Answers<R> is Equal {
  fn equals(self, other: Self) -> Bool {
    @space == other.space and @diagram.agrees_with(other.diagram)
  }
}

// An answer, and the selections that lead to it. They don't overlap, and they leave out any
// dimension that has no bearing on whether an edition has this answer.
pub data Group<R: Key + Copy + Owned> { answer: R, selections: List<Selection> }

pub fn answers_of<R: Key + Copy + Owned>(
  take space: Space,
  take diagram: Diagram<R>,
) -> Answers<R> {
  Answers { space, diagram }
}

// The answer for a full selection.
pub fn Answers.at(self, selection: [Pick]) -> R fails Problem {
  claim succeeds == (@space.decide(selection) succeeds)
  claim if succeeds and answer_for(self, @space.decide(selection)) is some(answer) {
    result == answer
  }

  @diagram.answer(@space.positions(@space.decide(selection)))
}

// The answers of just those editions that a selection allows.
pub fn Answers.select(self, selection: [Pick]) -> Answers<R> fails Problem {
  claim succeeds == @space.accepts(selection)
  claim if succeeds { result.space == @space.narrowed(selection) }
  claim every config: Configuration {
    if succeeds and result.space.has(config) and answer_for(self, config) is some(answer) {
      answer_for(result, config) == some(answer)
    }
  }

  space = @space.narrowed(selection)
  diagram = @diagram.narrowed(space.positions_in(@space))
  Answers { space, diagram }
}

// Each answer that some edition has, once, in the order of their groups.
pub fn Answers.distinct(self) -> List<R> { @diagram.answers() }

// Each distinct answer, with all the selections that lead to it. Every edition is allowed by
// exactly one of those selections. If many dimensions all affect the answer, that can be too many
// to list, so use `distinct` and `selections` then.
pub fn Answers.groups(self) -> List<Group<R>> {
  var conditions = @diagram.conditions(), groups = List<Group<R>>()
  for answer in take @distinct() {
    var path = List<Pick>(), selections = List<Selection>()
    root = conditions.roots[answer]
    list_paths(edit conditions.remainders, root, @space, none, edit path, edit selections)
    groups.push(Group { answer, selections })
  }

  groups
}

// The first `limit` selections in an answer's group, or all of them if there are fewer. The rest
// aren't worked out.
pub fn Answers.selections(self, answer: R, limit: Size) -> List<Selection> {
  condition = @diagram.map(each => each == answer)
  var remainders = condition.remainders(), path = List<Pick>(), found = List<Selection>()
  list_paths(edit remainders, condition.root, @space, limit, edit path, edit found)
  found
}

// Adds a selection for each path from a node to true, asking about dimensions in their declared
// order. Every question in a reduced diagram has such a path, so little time goes to dead ends.
fn list_paths(
  edit remainders: Remainders<Bool>,
  id: Size,
  space: Space,
  limit: Size?,
  edit path: List<Pick>,
  edit found: List<Selection>,
) {
  if limit == found.size { return }
  if remainders.nodes()[id] is :answer(is_met) {
    if is_met { found.push(path) }
    return
  }

  level = remainders.lowest_level(id) else panic("a question has a level")
  Dimension { name, options } = space.dimensions[level]
  var picks_for = Map<Size, List<Pick>>()
  for at, option in options {
    target = remainders.given(id, level, at)
    if remainders.nodes()[target] is not :answer(false) {
      picks_for.get_or_insert(target, []).push((name, option))
    }
  }

  size = path.size
  for target, picks in picks_for {
    path.extend(picks)

    // allow(may-not-terminate): each call is at least one level further down.
    list_paths(edit remainders, target, space, limit, edit path, edit found)
    path.truncate(size)
  }
}

pub spec fn space_of<R: Key + Copy + Owned>(answers: Answers<R>) -> Space { answers.space }

pub spec fn answer_for<R: Key + Copy + Owned>(answers: Answers<R>, config: Configuration) -> R? {
  answers.diagram.at(answers.space.point(config))
}
