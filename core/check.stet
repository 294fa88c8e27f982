// Refuses a tree that has a mistake in it, even in an alternative that nothing reaches.
import ./edition { position_for }
import ./part { Alternative, Part }
import ./problem { Problem }
import ./scope { Scope }
import ./space { Space, first_repeat }

pub fn check_tree<T: Key + Copy + Owned>(root: Part<T>, space: Space) fails Problem {
  check_part(root, Scope(space))
  check_single(root)
}

fn check_part<T: Key + Copy + Owned>(part: Part<T>, scope: Scope) fails Problem {
  match part {
    :node(_, children) => for child in children { check_part(child, scope) }
    :choice(dimension, alternatives) => {
      check_choice(dimension, alternatives, scope)
      if alternatives.is_empty() { return }
      reaching = scope.options(dimension).group_by(option => position_for(alternatives, option))
      for at, alternative in alternatives {
        inside = scope.within(dimension, reaching.get(at) else [])
        for inner in alternative.parts { check_part(inner, inside) }
      }
    }
  }
}

// Each option that can reach a choice has to lead to exactly one of its alternatives.
fn check_choice<T: Key + Copy + Owned>(dimension: Str, alternatives: [Alternative<T>], scope: Scope)
    fails Problem {
  if scope.space.position(dimension) is none { fail :unknown_dimension(dimension) }

  listed = alternatives.flat_map(alternative => alternative.options)
  for option in listed { scope.space.check(dimension, option) }
  if first_repeat(listed) is some(option) { fail :repeated_option(dimension, option) }

  if alternatives.find_where(alternative => alternative.is_otherwise) is some(at) {
    if at < alternatives.size - 1 { fail :otherwise_not_last(dimension) }
  } else if not scope.is_empty()
      and scope.options(dimension).first_where(each => not listed.has(each)) is some(option) {
    fail :missing_alternative(dimension, option)
  }
}

fn check_single<T: Key + Copy + Owned>(root: Part<T>) fails Problem {
  :choice(dimension, alternatives) = root else return
  for alternative in alternatives {
    [part] = alternative.parts else fail :not_one_root(dimension)
    check_single(part)
  }
}
