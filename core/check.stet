// Refuses a tree that has a mistake in it, even in an alternative that nothing reaches.
import ./meaning { chosen }
import ./part { Alternative, Part }
import ./problem { Problem }
import ./routes { Routes }
import ./scope { Scope }
import ./space { Configuration, Space, first_repeat }
import ./validity {
  covers_all, is_covered, is_exhaustive, is_one_root, is_spelled_right, is_well_written,
  is_written_for,
}

pub fn check_tree<T: Key + Copy + Owned>(root: Part<T>, space: Space) fails Problem {
  claim if succeeds { is_well_written(root, space) and is_one_root(root) }
  claim every config: Configuration {
    if succeeds and space.has(config) { is_covered(root, config) }
  }

  claim if is_well_written(root, space) and is_one_root(root) and is_exhaustive(root, space) {
    succeeds
  }

  check_part(root, Scope(space))
  check_single(root)
}

fn check_part<T: Key + Copy + Owned>(part: Part<T>, scope: Scope) fails Problem {
  claim if succeeds { is_well_written(part, scope.space) }
  claim every config: Configuration {
    if succeeds and scope.has(config) { is_covered(part, config) }
  }

  claim if scope.is_inside_space()
      and is_well_written(part, scope.space)
      and is_exhaustive(part, scope.space) {
    succeeds
  }

  match part {
    :node(_, children) => for child in children { check_part(child, scope) }
    :choice(dimension, alternatives) => {
      check_choice(dimension, alternatives, scope)
      if alternatives.is_empty() { return }
      routes = Routes.of(alternatives)
      reaching = scope.options(dimension).group_by(option => routes.position(option))
      for at, alternative in alternatives {
        invariant every config: Configuration {
          if scope.has(config)
              and config.options.get(dimension) is some(option)
              and chosen(alternatives, option) < at {
            every inner in alternatives[chosen(alternatives, option)].parts {
              is_covered(inner, config)
            }
          }
        }

        inside = scope.within(dimension, reaching.get(at) else [])
        prove every config: Configuration {
          if scope.has(config)
              and config.options.get(dimension) is some(option)
              and chosen(alternatives, option) == at {
            inside.has(config)
          }
        }

        // This step keeps the proof quick.
        prove if scope.is_inside_space() { inside.is_inside_space() }

        for i, inner in alternative.parts {
          invariant every config: Configuration {
            if inside.has(config) {
              every done in alternative.parts[..i] { is_covered(done, config) }
            }
          }

          check_part(inner, inside)
        }
      }
    }
  }
}

// Each option that can reach a choice has to lead to exactly one of its alternatives.
fn check_choice<T: Key + Copy + Owned>(dimension: Str, alternatives: [Alternative<T>], scope: Scope)
    fails Problem {
  claim if succeeds { is_spelled_right(dimension, alternatives, scope.space) }
  claim every config: Configuration {
    if succeeds and scope.has(config) {
      config.options.get(dimension) is some(option)
        and is_written_for(alternatives, chosen(alternatives, option), option)
    }
  }

  claim if scope.is_inside_space()
      and is_spelled_right(dimension, alternatives, scope.space)
      and covers_all(dimension, alternatives, scope.space) {
    succeeds
  }

  if scope.space.position(dimension) is none { fail :unknown_dimension(dimension) }

  listed = alternatives.flat_map(alternative => alternative.options)
  scope.space.check_all(dimension, listed)
  if first_repeat(listed) is some(option) { fail :repeated_option(dimension, option) }

  if alternatives.find_where(alternative => alternative.is_otherwise) is some(at) {
    if at < alternatives.size - 1 { fail :otherwise_not_last(dimension) }
  } else if not scope.is_empty() {
    covered = Set.of(listed)
    if scope.options(dimension).first_where(each => not covered.has(each)) is some(option) {
      fail :missing_alternative(dimension, option)
    }
  }
}

fn check_single<T: Key + Copy + Owned>(root: Part<T>) fails Problem {
  claim succeeds == is_one_root(root)

  :choice(dimension, alternatives) = root else return
  for alternative in alternatives {
    [part] = alternative.parts else fail :not_one_root(dimension)
    check_single(part)
  }
}
