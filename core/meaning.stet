// What a tree with choices means. Every claim about editions rests on these definitions, which are
// never compiled.
import ./part { Alternative, Part }
import ./space { Configuration }

// A tree without choices. It's an Edition, but with no limit on the size of its lists.
pub spec data Shape<T: Key + Copy + Owned> { label: T, children: List<Shape<T>> }

// The trees that some parts stand for in one configuration.
pub spec fn meaning<T: Key + Copy + Owned>(
  parts: [Part<T>],
  config: Configuration,
) -> List<Shape<T>> {
  parts.flat_map(part => part_meaning(part, config))
}

pub spec fn part_meaning<T: Key + Copy + Owned>(
  part: Part<T>,
  config: Configuration,
) -> List<Shape<T>> {
  match part {
    :node(label, children) => [Shape { label, children: meaning(children, config) }]
    :choice(dimension, alternatives) => if config.options.get(dimension) is some(option)
        and alternatives.size > 0 {
      meaning(alternatives[chosen(alternatives, option)].parts, config)
    } else {
      []
    }
  }
}

// An option leads to the alternative that lists it, or else to the last one. A tree is only
// accepted if that one is then an `otherwise`.
pub spec fn chosen<T: Key + Copy + Owned>(alternatives: [Alternative<T>], option: Str) -> Int {
  alternatives.find_where(each => each.options.has(option)) else (alternatives.size - 1)
}

// Each choice, at any depth, has two alternatives that differ.
pub spec fn is_lean<T: Key + Copy + Owned>(parts: [Part<T>]) -> Bool {
  every part in parts {
    match part {
      :node(_, children) => is_lean(children)
      :choice(_, alternatives) => alternatives.size >= 2
        and alternatives[0].parts != alternatives[1].parts
        and every each in alternatives { is_lean(each.parts) }
    }
  }
}
