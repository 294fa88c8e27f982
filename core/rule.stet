// Rules between dimensions, which say that some combinations of options aren't editions.
import ./diagram { Diagram, combine }
import ./plan { Plan, TooBroad }
import ./space { Configuration, Dimension, Pick, Selection }

// Forbids each combination that `selection` allows, unless there's a `required` that allows it too.
pub data Rule { name: Text, selection: Selection, required: Selection? = none }

// Every pick that the rule names.
internal fn Rule.picks(self) -> Selection { @selection + (@required else []) }

// Whether each combination of these dimensions' options breaks none of the rules.
pub fn allowed_by(rules: [Rule], dimensions: [Dimension], plan: Plan) -> Diagram<Bool>
    fails TooBroad {
  var allowed = Diagram.constant(true)
  for rule in in_order(rules, dimensions, plan) {
    allowed = both(allowed, rule.diagram(dimensions, plan), plan)
  }

  allowed
}

// The names of some rules that together forbid every combination, with none to spare, in the order
// that they were written. All the rules together have to forbid every one.
pub fn to_blame(rules: [Rule], dimensions: [Dimension], plan: Plan) -> List<Text> fails TooBroad {
  nothing = Diagram.constant(false)

  // Each rule that's taken in is kept with what the ones before it allow.
  var suspects = List<(Rule, Diagram<Bool>)>(), allowed = Diagram.constant(true)
  for rule in in_order(rules, dimensions, plan) {
    if allowed == nothing { break }
    next = both(allowed, rule.diagram(dimensions, plan), plan)
    suspects.push((rule, replace(edit allowed, next)))
  }

  // A rule is needed if the ones before it, and the needed ones after it, leave something.
  var needed = Set<Text>(), after = Diagram.constant(true)
  for (rule, before) in reverse suspects {
    if both(before, after, plan) != nothing {
      needed.add(rule.name)
      after = both(after, rule.diagram(dimensions, plan), plan)
    }
  }

  rules.map(rule => rule.name).filter(name => needed.has(name))
}

// Sorts the rules by the last of their dimensions that a plan asks about. Some rules can take a far
// larger diagram than all of them do, but seldom those about its first dimensions.
fn in_order(rules: [Rule], dimensions: [Dimension], plan: Plan) -> List<Rule> {
  var ranks = Map<Text, Size>()
  for level, dimension in dimensions { ranks[dimension.name] = plan.rank(level) }
  rules.sorted_by(rule => rule.picks().map(pick => ranks[pick.0]).max() else 0)
}

// Whether each combination keeps this rule.
fn Rule.diagram(self, dimensions: [Dimension], plan: Plan) -> Diagram<Bool> fails TooBroad {
  applies = fitting(@selection, dimensions, plan)
  required = @required else return applies.map(does_apply => not does_apply)
  combine(applies, fitting(required, dimensions, plan), plan, (a, b) => not a or b)
}

// Whether a selection allows each combination.
fn fitting(selection: [Pick], dimensions: [Dimension], plan: Plan) -> Diagram<Bool> fails TooBroad {
  var fits = Diagram.constant(true)
  for level, dimension in dimensions {
    if selection.any(pick => pick.0 == dimension.name) {
      picked = dimension.options.map(option => selection.has((dimension.name, option)))
      fits = both(fits, Diagram.by_option(level, picked), plan)
    }
  }

  fits
}

fn both(left: Diagram<Bool>, right: Diagram<Bool>, plan: Plan) -> Diagram<Bool> fails TooBroad {
  combine(left, right, plan, (a, b) => a and b)
}

// The claims are written in these terms.

internal spec fn Rule.forbids(self, config: Configuration) -> Bool {
  config.fits(@selection) and not (@required is some(required) and config.fits(required))
}

pub spec fn obeys(config: Configuration, rules: [Rule]) -> Bool {
  every rule in rules { not rule.forbids(config) }
}
