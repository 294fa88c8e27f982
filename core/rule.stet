// Rules between dimensions, which say that some combinations of options aren't editions.
import ./diagram { Diagram, Point, combine }
import ./order { Order }
import ./plan { Plan, TooBroad }
import ./space { Configuration, Dimension, Pick, Selection, levels_by_name }

// Forbids each combination that `selection` allows, unless there's a `required` that allows it too.
pub data Rule { name: Text, selection: Selection, required: Selection? = none }

// Every pick that the rule names.
internal fn Rule.picks(self) -> Selection { @selection + (@required else []) }

// Whether each combination of these dimensions' options breaks none of the rules.
pub fn allowed_by(rules: [Rule], dimensions: [Dimension], plan: Plan) -> Diagram<Bool>
    fails TooBroad {
  claim if succeeds { tells_editions(result, dimensions, rules) }

  sorted = in_order(rules, dimensions, plan)
  var allowed = Diagram.constant(true)
  for at, rule in sorted {
    invariant every config: Configuration {
      if config.is_within(dimensions) {
        allowed.at(config.point_in(dimensions)) == some(obeys(config, sorted[..at]))
      }
    }

    allowed = both(allowed, rule.diagram(dimensions, plan), plan)
  }

  allowed
}

// What `allowed_by` returns in the order that makes it smallest, and that order as a plan with no
// limit. Like a fold, this allows the orders more room in each round.
pub fn smallest_allowed_by(
  rules: [Rule],
  dimensions: [Dimension],
  orders: [Order],
) -> (Diagram<Bool>, Plan) {
  claim tells_editions(result.0, dimensions, rules)

  var breadth: Size = 256 + 8 * dimensions.size
  loop {
    var best: (Diagram<Bool>, Plan)? = none
    for order in orders {
      allowed = allowed_by(rules, dimensions, Plan { order, breadth }) catch TooBroad(_) {
        continue
      }

      size = allowed.nodes.size
      if best is not some(found) or size < found.0.nodes.size { best = (allowed, Plan { order }) }

      // Another order could save too little to be worth trying.
      if size <= 3 * dimensions.size { break }
    }

    if best is some(found) { return found }
    breadth *= 8
  }
}

// The names of some rules that together forbid every combination, with none to spare, in the order
// that they were written. All the rules together have to forbid every one.
pub fn to_blame(rules: [Rule], dimensions: [Dimension], plan: Plan) -> List<Text> fails TooBroad {
  nothing = Diagram.constant(false)

  // Each rule that's taken in is kept with what the ones before it allow.
  var suspects = List<(Rule, Diagram<Bool>)>(), allowed = Diagram.constant(true)
  for rule in in_order(rules, dimensions, plan) {
    if allowed == nothing { break }
    next = both(allowed, rule.diagram(dimensions, plan), plan)
    suspects.push((rule, replace(edit allowed, next)))
  }

  // A rule is needed if the ones before it, and the needed ones after it, leave something.
  var needed = Set<Text>(), after = Diagram.constant(true)
  for (rule, before) in reverse suspects {
    if both(before, after, plan) != nothing {
      needed.add(rule.name)
      after = both(after, rule.diagram(dimensions, plan), plan)
    }
  }

  rules.map(rule => rule.name).filter(name => needed.has(name))
}

// Sorts the rules by the last of their dimensions that a plan asks about. Some rules can take a far
// larger diagram than all of them do, but seldom those about its first dimensions.
fn in_order(rules: [Rule], dimensions: [Dimension], plan: Plan) -> List<Rule> {
  claim every rule: Rule { result.has(rule) == rules.has(rule) }

  levels = levels_by_name(dimensions)
  rules.sorted_by(rule => rule.picks().map(pick => plan.order.rank(levels[pick.0])).max() else 0)
}

// Whether each combination keeps this rule.
fn Rule.diagram(self, dimensions: [Dimension], plan: Plan) -> Diagram<Bool> fails TooBroad {
  claim every config: Configuration {
    if succeeds and config.is_within(dimensions) {
      result.at(config.point_in(dimensions)) == some(not @forbids(config))
    }
  }

  applies = fitting(@selection, dimensions, plan)
  required = @required else return applies.map(does_apply => not does_apply)
  combine(applies, fitting(required, dimensions, plan), plan, (a, b) => not a or b)
}

// Whether a selection allows each combination.
fn fitting(selection: [Pick], dimensions: [Dimension], plan: Plan) -> Diagram<Bool> fails TooBroad {
  claim every config: Configuration {
    if succeeds and config.is_within(dimensions) {
      result.at(config.point_in(dimensions)) == some(config.fits(selection))
    }
  }

  var fits = Diagram.constant(true)
  for at, (name, _) in selection {
    invariant every config: Configuration {
      if config.is_within(dimensions) {
        fits.at(config.point_in(dimensions))
          == some(every pick in selection[..at] { config.fits_on(pick.0, selection) })
      }
    }

    if selection[..at].any(pick => pick.0 == name) { continue }
    fits = both(fits, fitting_on(name, selection, dimensions), plan)
  }

  fits
}

// Whether a selection picks each option of one dimension.
fn fitting_on(name: Text, selection: [Pick], dimensions: [Dimension]) -> Diagram<Bool> {
  claim every config: Configuration {
    if config.is_within(dimensions) {
      result.at(config.point_in(dimensions)) == some(config.fits_on(name, selection))
    }
  }

  level = dimensions.find_where(each => each.name == name)
    else panic("Tree.new checks that a rule's dimensions are declared")
  Diagram.by_option(level, dimensions[level].options.map(option => selection.has((name, option))))
}

fn both(left: Diagram<Bool>, right: Diagram<Bool>, plan: Plan) -> Diagram<Bool> fails TooBroad {
  claim every point: Point {
    if succeeds and left.at(point) is some(a) and right.at(point) is some(b) {
      result.at(point) == some(a and b)
    }
  }

  combine(left, right, plan, (a, b) => a and b)
}

// The claims are written in these terms.

internal spec fn Rule.forbids(self, config: Configuration) -> Bool {
  config.fits(@selection) and not (@required is some(required) and config.fits(required))
}

pub spec fn obeys(config: Configuration, rules: [Rule]) -> Bool {
  every rule in rules { not rule.forbids(config) }
}

pub spec fn obeys_all_but(config: Configuration, rules: [Rule], name: Str) -> Bool {
  every rule in rules { rule.name == name or not rule.forbids(config) }
}

// The diagram says whether each combination of these dimensions' options obeys the rules.
pub spec fn tells_editions(diagram: Diagram<Bool>, dimensions: [Dimension], rules: [Rule]) -> Bool {
  opaque
  every config: Configuration {
    if config.is_within(dimensions) {
      diagram.at(config.point_in(dimensions)) == some(obeys(config, rules))
    }
  }
}
