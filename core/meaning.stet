// What a tree with choices means. Every claim about editions rests on these definitions, which are
// never compiled.
import ./part { Alternative, Part }
import ./space { Configuration }

// A tree without choices. It's an Edition, but with no limit on the size of its lists.
pub spec data Shape<T: Key + Copy + Owned> { label: T, children: List<Shape<T>> }

// The trees that some parts stand for in one configuration.
pub spec fn meaning<T: Key + Copy + Owned>(
  parts: [Part<T>],
  config: Configuration,
) -> List<Shape<T>> {
  parts.flat_map(part => part_meaning(part, config))
}

pub spec fn part_meaning<T: Key + Copy + Owned>(
  part: Part<T>,
  config: Configuration,
) -> List<Shape<T>> {
  match part {
    :node(label, children) => [Shape { label, children: meaning(children, config) }]
    :choice(dimension, alternatives) => if config.options.get(dimension) is some(option)
        and alternatives.size > 0 {
      meaning(alternatives[chosen(alternatives, option)].parts, config)
    } else {
      []
    }
  }
}

// An option leads to the alternative that lists it, or else to the last one. A tree is only
// accepted if that one is then an `otherwise`.
pub spec fn chosen<T: Key + Copy + Owned>(alternatives: [Alternative<T>], option: Str) -> Int {
  alternatives.find_where(each => each.options.has(option)) else (alternatives.size - 1)
}

// Each choice, at any depth, has two or more alternatives, and no two of them have the same parts.
pub spec fn is_lean<T: Key + Copy + Owned>(parts: [Part<T>]) -> Bool {
  every part in parts {
    match part {
      :node(_, children) => is_lean(children)
      :choice(_, alternatives) => alternatives.size >= 2
        and are_distinct(alternatives.map(each => each.parts))
        and every each in alternatives { is_lean(each.parts) }
    }
  }
}

pub spec fn are_distinct<Item: Exact + Equal>(items: [Item]) -> Bool {
  every j in 0..items.size {
    every i in 0..j { items[i] != items[j] }
  }
}

// The answer after some siblings, if it was `start` before them. A node's children start at
// `empty`.
pub spec fn folded<T: Key + Copy + Owned, R: Key + Copy + Owned>(
  trees: [Shape<T>],
  start: R,
  empty: R,
  step: pure fn(R, T, R) -> R,
) -> R {
  if trees.size == 0 { return start }
  last = trees[trees.size - 1]
  step(
    folded(trees[..trees.size - 1], start, empty, step),
    last.label,
    folded(last.children, empty, empty, step),
  )
}

pub proof fn folded_in_two<T: Key + Copy + Owned, R: Key + Copy + Owned>(
  first: [Shape<T>],
  second: [Shape<T>],
  start: R,
  empty: R,
  step: pure fn(R, T, R) -> R,
) {
  claim folded(first + second, start, empty, step)
    == folded(second, folded(first, start, empty, step), empty, step)
}
