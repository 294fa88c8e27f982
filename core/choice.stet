// A choice that has been taken apart for refactoring.
import ./fork { Fork }
import ./meaning { Shape, are_distinct, is_lean, meaning, part_meaning }
import ./part { Alternative, Part }
import ./reach { is_consistent, is_led_to, lists }
import ./scope { Scope }
import ./space { Configuration }
import ./validity { are_covered }

// `bodies` has the parts for each of the fork's branches.
pub type Choice<T: Key + Copy + Owned> {
  pub readonly fork: Fork,
  pub readonly bodies: List<List<Part<T>>>,
}
  claim @fork.is_below(@bodies.size)

pub fn Choice.of(dimension: Str, alternatives: [Alternative<T>], scope: Scope) -> Choice<T> {
  claim every option, _ in result.fork.routes { scope.is_open(result.fork.dimension, option) }
  claim every config: Configuration {
    if scope.has(config) {
      result.meaning(config) == some(part_meaning(:choice(dimension, alternatives), config))
    }
  }

  Choice {
    fork: Fork.of(dimension, alternatives, scope),
    bodies: alternatives.map(alternative => alternative.parts),
  }
}

pub fn Choice.new(take fork: Fork, take bodies: List<List<Part<T>>>) -> Choice<T> {
  require every _, branch in fork.routes { branch < bodies.size }

  Choice { fork, bodies }
}

// Drops the bodies that no option leads to, and joins those that are equal. The rest come in the
// order of their first options, so choices that were only written differently come out equal.
pub fn Choice.distinct(self) -> Choice<T> {
  claim every config: Configuration { result.meaning(config) == @meaning(config) }
  claim every body in result.bodies { @bodies.has(body) }
  claim are_distinct(result.bodies) and result.uses_every_body()
  claim result.fork.dimension == @fork.dimension
  claim every option: Text { result.fork.routes.has(option) == @fork.routes.has(option) }
  claim if @is_consistent() { result.is_consistent() }
  claim every config: Configuration {
    if @is_covered(config) { result.is_covered(config) }
  }

  var routes = Map<Text, Size>(), bodies = List<List<Part<T>>>(), moved = Map<Size, Size>()
  for option, branch in @fork.routes {
    invariant every from, to in moved {
      from < @bodies.size and to < bodies.size and bodies[to] == @bodies[from]
    }

    invariant every each, to in routes {
      @fork.routes.get(each) is some(from) and moved.get(from) == to
    }

    invariant every each, _ in @fork.routes { _rest.has(each) or routes.has(each) }
    invariant every body in bodies { @bodies.has(body) }
    invariant are_distinct(bodies)
    invariant every each, _ in routes { not _rest.has(each) }
    invariant every at in 0..bodies.size {
      any _, to in routes { to == at }
    }

    if not moved.has(branch) {
      found = bodies.find(@bodies[branch])
      moved[branch] = found else bodies.size
      if found is none { bodies.push(@bodies[branch]) }
    }

    routes[option] = moved[branch]
  }

  Choice { fork: Fork { dimension: @fork.dimension, routes }, bodies }
}

// Puts a distinct choice back together. If it has only one body, the choice is gone.
pub fn Choice.parts(self) -> List<Part<T>> {
  claim @is_met_by(result)
  claim if @has_lean_bodies() and are_distinct(@bodies) { is_lean(result) }
  claim if @uses_every_body() { @is_tidily_met_by(result) }
  claim @is_fully_met_by(result)

  if @bodies.size < 2 { return @bodies[0] }
  alternatives = List.filled_by(@bodies.size, at => Alternative {
    options: @fork.options(at),
    parts: @bodies[at],
  })

  [:choice(@fork.dimension, alternatives)]
}

// What the choice stands for in a configuration, or none if that can't reach it.
pub spec fn Choice.meaning(self, config: Configuration) -> List<Shape<T>>? {
  meaning(try @bodies.get(try @fork.branch(config)), config)
}

// These parts stand for the same as the choice, in every configuration that can reach it.
pub spec fn Choice.is_met_by(self, parts: [Part<T>]) -> Bool {
  every config: Configuration {
    if @meaning(config) is some(trees) { meaning(parts, config) == trees }
  }
}

pub spec fn Choice.has_lean_bodies(self) -> Bool {
  every body in @bodies { is_lean(body) }
}

pub spec fn Choice.uses_every_body(self) -> Bool {
  every at in 0..@bodies.size {
    any _, branch in @fork.routes { branch == at }
  }
}

// These say of a Choice what reach.stet says of parts.

pub spec fn Choice.lists(self, name: Text, option: Text) -> Bool {
  (name == @fork.dimension and @fork.routes.has(option))
    or any body in @bodies { lists(body, name, option) }
}

pub spec fn Choice.is_consistent(self) -> Bool {
  every at, body in @bodies {
    is_consistent(body) and every option: Text {
      if lists(body, @fork.dimension, option) { @fork.routes.get(option) is some(to) and to == at }
    }
  }
}

// If the choice is consistent, so are these parts, and they list no option that it doesn't.
pub spec fn Choice.is_tidily_met_by(self, parts: [Part<T>]) -> Bool {
  if @is_consistent() {
    is_consistent(parts) and every name: Text {
      every option: Text {
        if lists(parts, name, option) { @lists(name, option) }
      }
    }
  }
}

pub spec fn Choice.is_covered(self, config: Configuration) -> Bool {
  @fork.branch(config) is some(at) and at < @bodies.size and are_covered(@bodies[at], config)
}

// If the choice is consistent, these parts forget no option that it covers.
pub spec fn Choice.is_fully_met_by(self, parts: [Part<T>]) -> Bool {
  every config: Configuration {
    if @is_consistent() and @is_covered(config) { are_covered(parts, config) }
  }
}
