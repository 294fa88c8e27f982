// Rules between dimensions, which say that some combinations of options aren't editions.
import ./diagram { Diagram, combine }
import ./plan { Plan, TooBroad }
import ./space { Configuration, Dimension, Pick, Selection }

// Forbids each combination that `selection` allows, unless there's a `required` that allows it too.
pub data Rule { name: Text, selection: Selection, required: Selection? = none }

// Every pick that the rule names.
internal fn Rule.picks(self) -> Selection { @selection + (@required else []) }

// Whether each combination of these dimensions' options breaks none of the rules.
pub fn allowed_by(rules: [Rule], dimensions: [Dimension], plan: Plan) -> Diagram<Bool>
    fails TooBroad {
  var allowed = Diagram.constant(true)
  for rule in rules {
    allowed = both(allowed, rule.diagram(dimensions, plan), plan)
  }

  allowed
}

// Whether each combination keeps this rule.
fn Rule.diagram(self, dimensions: [Dimension], plan: Plan) -> Diagram<Bool> fails TooBroad {
  applies = fitting(@selection, dimensions, plan)
  required = @required else return applies.map(does_apply => not does_apply)
  combine(applies, fitting(required, dimensions, plan), plan, (a, b) => not a or b)
}

// Whether a selection allows each combination.
fn fitting(selection: [Pick], dimensions: [Dimension], plan: Plan) -> Diagram<Bool> fails TooBroad {
  var fits = Diagram.constant(true)
  for level, dimension in dimensions {
    if selection.any(pick => pick.0 == dimension.name) {
      picked = dimension.options.map(option => selection.has((dimension.name, option)))
      fits = both(fits, Diagram.by_option(level, picked), plan)
    }
  }

  fits
}

fn both(left: Diagram<Bool>, right: Diagram<Bool>, plan: Plan) -> Diagram<Bool> fails TooBroad {
  combine(left, right, plan, (a, b) => a and b)
}

// The claims are written in these terms.

internal spec fn Rule.forbids(self, config: Configuration) -> Bool {
  config.fits(@selection) and not (@required is some(required) and config.fits(required))
}

pub spec fn obeys(config: Configuration, rules: [Rule]) -> Bool {
  every rule in rules { not rule.forbids(config) }
}
