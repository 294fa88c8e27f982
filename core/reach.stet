// What it means for a tree to have no alternative that's out of reach.
import ./meaning { chosen }
import ./part { Alternative, Part }
import ./space { Dimension, Space }

// Each alternative, at any depth, has an option, and all of its options are open and allowed by
// the alternatives that it's inside. So the innermost option of each dimension selects it. `path`
// has the options of the alternatives that these parts are inside.
pub spec fn is_reachable<T: Key + Copy + Owned>(
  parts: [Part<T>],
  space: Space,
  path: [Dimension],
) -> Bool {
  every part in parts {
    match part {
      :node(_, children) => is_reachable(children, space, path)
      :choice(name, alternatives) => every at, each in alternatives {
        each.options.size > 0
          and is_led_to(alternatives, at)
          and (every option in each.options { allows(space, path, name, option) })
          and is_reachable(each.parts, space, path + [Dimension { name, options: each.options }])
      }
    }
  }
}

// The options that an alternative lists do lead to it, and it's no `otherwise`.
pub spec fn is_led_to<T: Key + Copy + Owned>(alternatives: [Alternative<T>], at: Int) -> Bool {
  0 <= at < alternatives.size
    and not alternatives[at].is_otherwise
    and every option in alternatives[at].options { chosen(alternatives, option) == at }
}

pub spec fn allows(space: Space, path: [Dimension], name: Text, option: Text) -> Bool {
  space.is_open(name, option)
    and every each in path { each.name != name or each.options.has(option) }
}

// Refactoring is proved in the two terms below, which don't depend on where the parts are.

// Some choice of this dimension, at any depth, lists this option.
pub spec fn lists<T: Key + Copy + Owned>(parts: [Part<T>], name: Text, option: Text) -> Bool {
  any part in parts {
    match part {
      :node(_, children) => lists(children, name, option)
      :choice(dimension, alternatives) => any each in alternatives {
        (dimension == name and each.options.has(option)) or lists(each.parts, name, option)
      }
    }
  }
}

// Each alternative has an option, and the choices inside it list none that it rules out.
pub spec fn is_consistent<T: Key + Copy + Owned>(parts: [Part<T>]) -> Bool {
  every part in parts {
    match part {
      :node(_, children) => is_consistent(children)
      :choice(name, alternatives) => every at, each in alternatives {
        each.options.size > 0
          and is_led_to(alternatives, at)
          and is_consistent(each.parts)
          and every option: Text {
            if lists(each.parts, name, option) { each.options.has(option) }
          }
      }
    }
  }
}

pub proof fn consistent_is_reachable<T: Key + Copy + Owned>(
  parts: [Part<T>],
  space: Space,
  path: [Dimension],
) {
  require is_consistent(parts)
  require every name: Text {
    every option: Text {
      if lists(parts, name, option) { allows(space, path, name, option) }
    }
  }

  claim is_reachable(parts, space, path)

  prove every part in parts { is_reachable([part], space, path) } by {
    match part {
      :node(_, children) => consistent_is_reachable(children, space, path)
      :choice(name, alternatives) => {
        prove every each in alternatives {
          is_reachable(each.parts, space, path + [Dimension { name, options: each.options }])
        } by {
          consistent_is_reachable(
            each.parts,
            space,
            path + [Dimension { name, options: each.options }],
          )
        }
      }
    }
  }
}
