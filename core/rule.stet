// Rules between dimensions, which say that some combinations of options aren't editions.
import ./attempt { Attempt, Room, TooBroad }
import ./diagram { Diagram, Point, combine, combine_within }
import ./order { Order }
import ./space { Configuration, Dimension, Pick, Selection, levels_by_name }

// With only this many nodes for each dimension, another order could save too little to be worth
// trying.
const few_nodes = 3

// Forbids each combination that `selection` allows, unless there's a `required` that allows it too.
pub data Rule { name: Text, selection: Selection, required: Selection? = none }

// Every pick that the rule names.
internal fn Rule.picks(self) -> Selection { @selection + (@required else []) }

// Whether each combination of these dimensions' options breaks none of the rules.
pub fn allowed_by(rules: [Rule], dimensions: [Dimension], attempt: Attempt) -> Diagram<Bool>
    fails TooBroad {
  claim if succeeds { tells_editions(result, dimensions, rules) }

  sorted = in_order(rules, dimensions, attempt.order)
  var allowed = Diagram.constant(true)
  for at, rule in sorted {
    invariant every config: Configuration {
      if config.is_within(dimensions) {
        allowed.at(config.point_in(dimensions)) == some(obeys(config, sorted[..at]))
      }
    }

    is_kept = rule.diagram(dimensions, attempt.order)
    allowed = combine_within(allowed, is_kept, attempt, (a, b) => a and b)
  }

  allowed
}

// What `allowed_by` returns in the order that makes it smallest, and that order.
pub fn smallest_allowed_by(
  rules: [Rule],
  dimensions: [Dimension],
  orders: [Order],
) -> (Diagram<Bool>, Order) {
  claim tells_editions(result.0, dimensions, rules)

  var room = Room.expecting(dimensions.size)
  loop {
    var best: (Diagram<Bool>, Order)? = none
    for order in orders {
      allowed = allowed_by(rules, dimensions, Attempt { order, room }) catch TooBroad(_) {
        continue
      }

      size = allowed.nodes.size
      if best is not some(found) or size < found.0.nodes.size { best = (allowed, order) }
      if size <= few_nodes * dimensions.size { break }
    }

    if best is some(found) { return found }
    room.grow()
  }
}

// The names of some rules that together forbid every combination, with none to spare, in the order
// that they were written. All the rules together have to forbid every one.
pub fn to_blame(rules: [Rule], dimensions: [Dimension], order: Order) -> List<Text> {
  nothing = Diagram.constant(false)

  // Each rule that's taken in is kept with what the ones before it allow.
  var suspects = List<(Rule, Diagram<Bool>)>(), allowed = Diagram.constant(true)
  for rule in in_order(rules, dimensions, order) {
    if allowed == nothing { break }
    next = both(allowed, rule.diagram(dimensions, order), order)
    suspects.push((rule, replace(edit allowed, next)))
  }

  // A rule is needed if the ones before it, and the needed ones after it, leave something.
  var needed = Set<Text>(), after = Diagram.constant(true)
  for (rule, before) in reverse suspects {
    if both(before, after, order) != nothing {
      needed.add(rule.name)
      after = both(after, rule.diagram(dimensions, order), order)
    }
  }

  rules.map(rule => rule.name).filter(name => needed.has(name))
}

// Sorts the rules by the last of their dimensions that a order asks about. Some rules can take a
// far larger diagram than all of them do, but seldom those about its first dimensions.
fn in_order(rules: [Rule], dimensions: [Dimension], order: Order) -> List<Rule> {
  claim every rule: Rule { result.has(rule) == rules.has(rule) }

  levels = levels_by_name(dimensions)
  rules.sorted_by(rule => rule.picks().map(pick => order.rank(levels[pick.0])).max() else 0)
}

// Whether each combination keeps this rule. That takes few nodes in any order.
fn Rule.diagram(self, dimensions: [Dimension], order: Order) -> Diagram<Bool> {
  claim every config: Configuration {
    if succeeds and config.is_within(dimensions) {
      result.at(config.point_in(dimensions)) == some(not @forbids(config))
    }
  }

  applies = fitting(@selection, dimensions, order)
  required = @required else return applies.map(does_apply => not does_apply)
  combine(applies, fitting(required, dimensions, order), order, (a, b) => not a or b)
}

// Whether a selection allows each combination.
fn fitting(selection: [Pick], dimensions: [Dimension], order: Order) -> Diagram<Bool> {
  claim every config: Configuration {
    if succeeds and config.is_within(dimensions) {
      result.at(config.point_in(dimensions)) == some(config.fits(selection))
    }
  }

  var fits = Diagram.constant(true)
  for at, (name, _) in selection {
    invariant every config: Configuration {
      if config.is_within(dimensions) {
        fits.at(config.point_in(dimensions))
          == some(every pick in selection[..at] { config.fits_on(pick.0, selection) })
      }
    }

    if selection[..at].any(pick => pick.0 == name) { continue }
    fits = both(fits, fitting_on(name, selection, dimensions), order)
  }

  fits
}

// Whether a selection picks each option of one dimension.
fn fitting_on(name: Text, selection: [Pick], dimensions: [Dimension]) -> Diagram<Bool> {
  claim every config: Configuration {
    if config.is_within(dimensions) {
      result.at(config.point_in(dimensions)) == some(config.fits_on(name, selection))
    }
  }

  level = dimensions.find_where(each => each.name == name)
    else panic("Tree.new checks that a rule's dimensions are declared")
  Diagram.by_option(level, dimensions[level].options.map(option => selection.has((name, option))))
}

fn both(left: Diagram<Bool>, right: Diagram<Bool>, order: Order) -> Diagram<Bool> {
  claim every point: Point {
    if succeeds and left.at(point) is some(a) and right.at(point) is some(b) {
      result.at(point) == some(a and b)
    }
  }

  combine(left, right, order, (a, b) => a and b)
}

// The claims are written in these terms.

internal spec fn Rule.forbids(self, config: Configuration) -> Bool {
  config.fits(@selection) and not (@required is some(required) and config.fits(required))
}

pub spec fn obeys(config: Configuration, rules: [Rule]) -> Bool {
  every rule in rules { not rule.forbids(config) }
}

pub spec fn obeys_all_but(config: Configuration, rules: [Rule], name: Str) -> Bool {
  every rule in rules { rule.name == name or not rule.forbids(config) }
}

// The diagram says whether each combination of these dimensions' options obeys the rules.
pub spec fn tells_editions(diagram: Diagram<Bool>, dimensions: [Dimension], rules: [Rule]) -> Bool {
  opaque
  every config: Configuration {
    if config.is_within(dimensions) {
      diagram.at(config.point_in(dimensions)) == some(obeys(config, rules))
    }
  }
}
