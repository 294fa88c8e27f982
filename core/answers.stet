// What a fold returns.
import ./diagram { Diagram }
import ./problem { Problem }
import ./space { Configuration, Pick, Space }

// An answer for each edition of a tree, stored without listing the editions.
pub type Answers<R: Key + Copy + Owned> { space: Space, diagram: Diagram<R> }

pub Answers is Equal

pub fn answers_of<R: Key + Copy + Owned>(
  take space: Space,
  take diagram: Diagram<R>,
) -> Answers<R> {
  Answers { space, diagram }
}

// The answer for a full selection.
pub fn Answers.at(self, selection: [Pick]) -> R fails Problem {
  claim succeeds == (@space.decide(selection) succeeds)
  claim if succeeds and answer_for(self, @space.decide(selection)) is some(answer) {
    result == answer
  }

  @diagram.answer(@space.positions(@space.decide(selection)))
}

// The answers of just those editions that a selection allows.
pub fn Answers.select(self, selection: [Pick]) -> Answers<R> fails Problem {
  claim succeeds == @space.accepts(selection)
  claim if succeeds { result.space == @space.narrowed(selection) }
  claim every config: Configuration {
    if succeeds and result.space.has(config) and answer_for(self, config) is some(answer) {
      answer_for(result, config) == some(answer)
    }
  }

  space = @space.narrowed(selection)
  diagram = @diagram.narrowed(space.positions_in(@space))
  Answers { space, diagram }
}

pub spec fn space_of<R: Key + Copy + Owned>(answers: Answers<R>) -> Space { answers.space }

pub spec fn answer_for<R: Key + Copy + Owned>(answers: Answers<R>, config: Configuration) -> R? {
  answers.diagram.at(answers.space.point(config))
}
