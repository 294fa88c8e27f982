// Random trees, and a slow model that goes through every combination. The model calls none of the
// package's logic.
import editions {
  Alternative, Dimension, Edition, Part, Pick, Problem, Rule, Selection, Tree, choice, forbid, node,
  otherwise, requires, when,
}
import random { Rng }

// Few labels are used, so that alternatives often have something in common.
pub fn random_tree(seed: u64) -> Tree<Text> {
  var rng = random.new(seed)
  dimensions = random_dimensions(edit rng)
  depth = 2 + rng.below(4)
  Tree(dimensions, random_part(edit rng, dimensions, depth, true))
}

// A tree of 60 dimensions, which has too many editions for the model to go through.
pub fn random_wide_tree(seed: u64) -> Tree<Text> {
  var rng = random.new(seed)
  dimensions =
    List.filled_by(60, at => Dimension { name: "d{at}", options: random_names(edit rng) })
  Tree(
    dimensions,
    node("root", List.filled_by(8, _ => random_part(edit rng, dimensions, 3, false))),
  )
}

// Up to six dimensions of up to six options, in any order. They all draw on the same names, so an
// option of one is often an option of another, in a different position.
fn random_dimensions(edit rng: Rng) -> List<Dimension> {
  max_editions = 100  // The model goes through them all.
  var dimensions = List<Dimension>(), editions = 1
  for name in random_names(edit rng) {
    options = random_names(edit rng)
    if editions * options.size > max_editions { continue }
    editions *= options.size
    dimensions.push(Dimension { name, options })
  }

  dimensions
}

fn random_names(edit rng: Rng) -> List<Text> {
  var names: List<Text> = ["p", "q", "r", "s", "t", "u"]
  rng.shuffle(edit names)
  names.truncate([1, 2, 2, 2, 3, 3, 4, 5, 6][rng.below(9)])
  names
}

fn random_part(edit rng: Rng, dimensions: [Dimension], depth: Int, is_root: Bool) -> Part<Text> {
  label: Text = ["a", "b", "c"][rng.below(3)]
  if depth == 0 { return node(label) }
  if rng.below(2) == 0 {
    return node(label, random_parts(edit rng, dimensions, depth - 1, false))
  }

  dimension = dimensions[rng.below(dimensions.size)]
  count = 1 + rng.below(5)
  var options = copy dimension.options
  rng.shuffle(edit options)
  listed = options.group_by(_ => rng.below(count))
  var alternatives = List<Alternative<Text>>()
  for at in 0..count {
    parts = if at > 0 and rng.below(4) == 0 {
      alternatives[rng.below(at)].parts
    } else {
      random_parts(edit rng, dimensions, depth - 1, is_root)
    }

    is_otherwise = at == count - 1 and rng.below(2) == 0
    alternatives.push(
      if is_otherwise { otherwise(parts) } else { when(listed.get(at) else [], parts) }
    )
  }

  choice(dimension.name, alternatives)
}

fn random_parts(
  edit rng: Rng,
  dimensions: [Dimension],
  depth: Int,
  is_root: Bool,
) -> List<Part<Text>> {
  count = if is_root { 1 } else { rng.below(4) }
  List.filled_by(count, _ => random_part(edit rng, dimensions, depth, is_root))
}

pub fn full_selections(dimensions: [Dimension]) -> List<Selection> {
  [first, ..] = dimensions else return [[]]
  rests = full_selections(dimensions[1..])
  first.options.flat_map(option => rests.map(rest => [(first.name, option)] + rest))
}

pub fn model_edition(tree: Tree<Text>, full: [Pick]) -> Edition<Text> {
  expand([tree.root], full)[0]
}

fn expand(parts: [Part<Text>], full: [Pick]) -> List<Edition<Text>> {
  var editions = List<Edition<Text>>()
  for part in parts {
    match part {
      :node(label, children) => editions.push(Edition { label, children: expand(children, full) })
      :choice(dimension, alternatives) => for at, alternative in alternatives {
        if is_taken(dimension, alternatives, at, full) {
          editions.append(expand(alternative.parts, full))
        }
      }
    }
  }

  editions
}

fn is_taken(dimension: Str, alternatives: [Alternative<Text>], at: Int, full: [Pick]) -> Bool {
  (_, option) = full.first_where(pick => pick.0 == dimension) else panic("not a full selection")
  is_listed = alternatives.any(each => each.options.has(option))
  alternatives[at].options.has(option) or (alternatives[at].is_otherwise and not is_listed)
}

// Some selection reaches each alternative with each option that it lists, and each choice has
// several alternatives, which all differ.
fn is_tidy(parts: [Part<Text>], reaching: [Selection]) -> Bool {
  for part in parts {
    match part {
      :node(_, children) => if not is_tidy(children, reaching) { return false }
      :choice(dimension, alternatives) => {
        bodies = Set.of(alternatives.map(each => each.parts))
        if alternatives.size < 2 or bodies.size < alternatives.size { return false }
        for at, alternative in alternatives {
          inside = reaching.filter(full => is_taken(dimension, alternatives, at, full))
          for option in alternative.options {
            if not inside.any(full => full.has((dimension, option))) { return false }
          }

          if inside.is_empty() or not is_tidy(alternative.parts, inside) { return false }
        }
      }
    }
  }

  true
}

// What has to hold of any tree that was made from another.
pub fn expect_tidy_version(made: Tree<Text>, original: Tree<Text>) {
  selections = model_editions(made.dimensions(), made.rules())
  for full in selections {
    expect model_edition(made, full) == model_edition(original, full)
  }

  expect is_tidy([made.root], selections)
  expect made.prune() == made
  if made.rules().is_empty() { expect Tree(made.dimensions(), made.root).root == made.root }
}

// Leaves some dimensions open, and picks one or more options of the others.
pub fn random_selection(dimensions: [Dimension], seed: u64) -> Selection {
  var rng = random.new(seed), picks = List<Pick>()
  for dimension in dimensions {
    for option in dimension.options {
      if rng.below(3) == 0 { picks.push((dimension.name, option)) }
    }
  }

  rng.shuffle(edit picks)
  picks
}

pub fn allows(selection: [Pick], full: [Pick]) -> Bool {
  full.all(pick => selection.has(pick) or not selection.any(each => each.0 == pick.0))
}

// Up to six rules. Most name one or two dimensions on each side, and a few name none or three.
pub fn random_rules(dimensions: [Dimension], edit rng: Rng) -> List<Rule> {
  List.filled_by(1 + rng.below(6), at => {
    (first, second) = (random_side(dimensions, edit rng), random_side(dimensions, edit rng))
    if rng.below(2) == 0 {
      forbid("r{at}", first + second)
    } else {
      requires("r{at}", first, second)
    }
  })
}

fn random_side(dimensions: [Dimension], edit rng: Rng) -> Selection {
  var picks = List<Pick>()
  for _ in 0..[0, 1, 1, 1, 1, 1, 1, 1, 2, 2, 2, 3][rng.below(12)] {
    Dimension { name, options } = dimensions[rng.below(dimensions.size)]
    for _ in 0..1 + rng.below(options.size.ceil_div(2)) {
      picks.push((name, options[rng.below(options.size)]))
    }
  }

  picks
}

pub fn breaks(full: [Pick], rule: Rule) -> Bool {
  match rule.required {
    none => allows(rule.selection, full)
    some(required) => allows(rule.selection, full) and not allows(required, full)
  }
}

// The combinations that no rule forbids, in their declared order.
pub fn model_editions(dimensions: [Dimension], rules: [Rule]) -> List<Selection> {
  full_selections(dimensions).filter(full => not rules.any(rule => breaks(full, rule)))
}

// The dimensions, each with the options that one of these editions has.
pub fn model_open(dimensions: [Dimension], editions: [Selection]) -> List<Dimension> {
  dimensions.map(each => Dimension {
    name: each.name,
    options: each.options.filter(option => editions.any(full => full.has((each.name, option)))),
  })
}

// A random tree as it is without rules, and the same tree under some that leave it an edition.
pub data Ruled { plain: Tree<Text>, tree: Tree<Text>, editions: List<Selection> }

pub fn random_ruled(seed: u64) -> Ruled {
  var rng = random.new(seed), dimensions = List<Dimension>()
  while dimensions.count(each => each.options.size > 1) < 2 {
    dimensions = random_dimensions(edit rng)
  }

  plain = Tree(dimensions, random_part(edit rng, dimensions, 2 + rng.below(4), true))

  var rules = List<Rule>()
  for rule in random_rules(dimensions, edit rng) {
    if not model_editions(dimensions, rules + [rule]).is_empty() { rules.push(rule) }
  }

  Ruled {
    plain,
    tree: Tree(dimensions, plain.root, rules),
    editions: model_editions(dimensions, rules),
  }
}

// Nested choices among 11 switches, which make for long groups.
pub fn random_switching(depth: Int, edit rng: Rng) -> Part<Text> {
  if depth == 0 { return node(["a", "b", "c"][rng.below(3)]) }
  (off, on) = (random_switching(depth - 1, edit rng), random_switching(depth - 1, edit rng))
  choice("s{rng.below(11)}", [when(["n"], [off]), when(["y"], [on])])
}

// Every name is declared and listed once, an `otherwise` comes last, and each full selection that
// reaches a choice takes exactly one alternative.
pub fn is_correct(part: Part<Text>, dimensions: [Dimension], reaching: [Selection]) -> Bool {
  match part {
    :node(_, children) => children.all(child => is_correct(child, dimensions, reaching))
    :choice(name, alternatives) => {
      dimension = dimensions.first_where(each => each.name == name) else return false
      listed = alternatives.flat_map(each => each.options)
      if not listed.all(option => dimension.options.has(option)) { return false }
      if Set.of(listed).size < listed.size { return false }

      var taken = List<Selection>()
      for at, alternative in alternatives {
        if alternative.is_otherwise and at != alternatives.size - 1 { return false }
        inside = reaching.filter(full => is_taken(name, alternatives, at, full))
        if not alternative.parts.all(inner => is_correct(inner, dimensions, inside)) {
          return false
        }

        taken.extend(inside)
      }

      taken.sorted() == reaching.sorted()
    }
  }
}

pub fn is_one_root(part: Part<Text>) -> Bool {
  :choice(_, alternatives) = part else return true
  alternatives.all(each => each.parts is [inner] and is_one_root(inner))
}

pub fn leaves_an_edition(dimensions: [Dimension], rules: [Rule], selections: [Selection]) -> Bool {
  model_editions(dimensions, rules)
    .any(full => selections.all(selection => allows(selection, full)))
}

// A refusal names no rule if the picks contradict each other, or else enough and none to spare.
pub fn expect_explained(
  problem: Problem,
  dimensions: [Dimension],
  rules: [Rule],
  selections: [Selection],
) {
  expect (problem is :ruled_out(_)) == not leaves_an_edition(dimensions, [], selections)
  if problem is :ruled_out(_) { return }

  :forbidden(names) = problem else panic("nothing was misspelled")
  blamed = rules.filter(rule => names.has(rule.name))
  expect blamed.map(rule => rule.name) == names
  expect not leaves_an_edition(dimensions, blamed, selections)
  for spared in blamed {
    expect leaves_an_edition(dimensions, blamed.filter(rule => rule != spared), selections)
  }
}
