// What it means for a tree to have no mistake in it.
import ./meaning { are_distinct, chosen }
import ./part { Alternative, Part }
import ./space { Configuration, Space }

// At any depth, each name is declared, no choice lists an option twice, and an `otherwise` is last.
pub spec fn is_well_written<T: Key + Copy + Owned>(part: Part<T>, space: Space) -> Bool {
  match part {
    :node(_, children) => every child in children { is_well_written(child, space) }
    :choice(name, alternatives) => is_spelled_right(name, alternatives, space)
      and every each in alternatives {
        every inner in each.parts { is_well_written(inner, space) }
      }
  }
}

pub spec fn is_spelled_right<T: Key + Copy + Owned>(
  name: Text,
  alternatives: [Alternative<T>],
  space: Space,
) -> Bool {
  listed = alternatives.flat_map(each => each.options)
  (any dimension in space.dimensions { dimension.name == name })
    and (every option in listed { space.declares((name, option)) })
    and are_distinct(listed)
    and every at, each in alternatives { not each.is_otherwise or at == alternatives.size - 1 }
}

// At each choice that a configuration reaches, the alternative that it takes was written for it.
pub spec fn is_covered<T: Key + Copy + Owned>(part: Part<T>, config: Configuration) -> Bool {
  match part {
    :node(_, children) => every child in children { is_covered(child, config) }
    :choice(name, alternatives) => config.options.get(name) is some(option)
      and alternatives.size > 0
      and is_written_for(alternatives, chosen(alternatives, option), option)
      and every inner in alternatives[chosen(alternatives, option)].parts {
        is_covered(inner, config)
      }
  }
}

pub spec fn are_covered<T: Key + Copy + Owned>(parts: [Part<T>], config: Configuration) -> Bool {
  every part in parts { is_covered(part, config) }
}

// The alternative lists the option, or it's an `otherwise` and no alternative does.
pub spec fn is_written_for<T: Key + Copy + Owned>(
  alternatives: [Alternative<T>],
  at: Int,
  option: Text,
) -> Bool {
  0 <= at < alternatives.size
    and (alternatives[at].options.has(option)
      or (alternatives[at].is_otherwise
        and every each in alternatives { not each.options.has(option) }))
}

// Each choice has an `otherwise`, or lists all of its dimension's options. That's more than a
// nested choice has to do.
pub spec fn is_exhaustive<T: Key + Copy + Owned>(part: Part<T>, space: Space) -> Bool {
  match part {
    :node(_, children) => every child in children { is_exhaustive(child, space) }
    :choice(name, alternatives) => covers_all(name, alternatives, space)
      and every each in alternatives {
        every inner in each.parts { is_exhaustive(inner, space) }
      }
  }
}

pub spec fn covers_all<T: Key + Copy + Owned>(
  name: Text,
  alternatives: [Alternative<T>],
  space: Space,
) -> Bool {
  every option: Text {
    if space.is_open(name, option) {
      any each in alternatives { each.is_otherwise or each.options.has(option) }
    }
  }
}

pub spec fn is_one_root<T: Key + Copy + Owned>(part: Part<T>) -> Bool {
  :choice(_, alternatives) = part else return true
  every each in alternatives { each.parts.size == 1 and is_one_root(each.parts[0]) }
}

// Closing some options puts no mistake in a tree.
pub proof fn closing_adds_no_mistake<T: Key + Copy + Owned>(
  part: Part<T>,
  wider: Space,
  space: Space,
) {
  require space.declares_as(wider)
  require every name: Text {
    every option: Text {
      if space.is_open(name, option) { wider.is_open(name, option) }
    }
  }

  claim is_no_worse(part, wider, space)

  match part {
    :node(_, children) => prove every child in children { is_no_worse(child, wider, space) } by {
      closing_adds_no_mistake(child, wider, space)
    }
    :choice(name, alternatives) => {
      prove every each in alternatives {
        every inner in each.parts { is_no_worse(inner, wider, space) }
      } by {
        closing_adds_no_mistake(inner, wider, space)
      }
    }
  }
}

spec fn is_no_worse<T: Key + Copy + Owned>(part: Part<T>, wider: Space, space: Space) -> Bool {
  (not is_well_written(part, wider) or is_well_written(part, space))
    and (not is_exhaustive(part, wider) or is_exhaustive(part, space))
}
