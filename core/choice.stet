// A choice that has been taken apart for refactoring.
import ./fork { Fork }
import ./meaning { Shape, are_distinct, is_lean, meaning, part_meaning }
import ./part { Alternative, Part }
import ./scope { Scope }
import ./space { Configuration }

// `bodies` has the parts for each of the fork's branches.
pub type Choice<T: Key + Copy + Owned> {
  pub readonly fork: Fork,
  pub readonly bodies: List<List<Part<T>>>,
}
  claim @fork.is_below(@bodies.size)

pub fn Choice.of(dimension: Str, alternatives: [Alternative<T>], scope: Scope) -> Choice<T> {
  claim every config: Configuration {
    if scope.has(config) {
      result.meaning(config) == some(part_meaning(:choice(dimension, alternatives), config))
    }
  }

  Choice {
    fork: Fork.of(dimension, alternatives, scope),
    bodies: alternatives.map(alternative => alternative.parts),
  }
}

pub fn Choice.new(take fork: Fork, take bodies: List<List<Part<T>>>) -> Choice<T> {
  require every _, branch in fork.routes { branch < bodies.size }

  Choice { fork, bodies }
}

// Drops the bodies that no option leads to, and joins those that are equal. The rest come in the
// order of their first options, so choices that were only written differently come out equal.
pub fn Choice.distinct(self) -> Choice<T> {
  claim every config: Configuration { result.meaning(config) == @meaning(config) }
  claim every body in result.bodies { @bodies.has(body) }
  claim are_distinct(result.bodies)

  var routes = Map<Text, Size>(), bodies = List<List<Part<T>>>(), moved = Map<Size, Size>()
  for option, branch in @fork.routes {
    invariant every from, to in moved {
      from < @bodies.size and to < bodies.size and bodies[to] == @bodies[from]
    }

    invariant every each, to in routes {
      @fork.routes.get(each) is some(from) and moved.get(from) == to
    }

    invariant every each, _ in @fork.routes { _rest.has(each) or routes.has(each) }
    invariant every body in bodies { @bodies.has(body) }
    invariant are_distinct(bodies)

    if not moved.has(branch) {
      found = bodies.find(@bodies[branch])
      moved[branch] = found else bodies.size
      if found is none { bodies.push(@bodies[branch]) }
    }

    routes[option] = moved[branch]
  }

  Choice { fork: Fork { dimension: @fork.dimension, routes }, bodies }
}

// Puts a distinct choice back together. If it has only one body, the choice is gone.
pub fn Choice.parts(self) -> List<Part<T>> {
  claim @is_met_by(result)
  claim if @has_lean_bodies() and are_distinct(@bodies) { is_lean(result) }

  if @bodies.size < 2 { return @bodies[0] }
  alternatives = List.filled_by(@bodies.size, at => Alternative {
    options: @fork.options(at),
    parts: @bodies[at],
  })

  [:choice(@fork.dimension, alternatives)]
}

// What the choice stands for in a configuration, or none if that can't reach it.
pub spec fn Choice.meaning(self, config: Configuration) -> List<Shape<T>>? {
  meaning(try @bodies.get(try @fork.branch(config)), config)
}

// These parts stand for the same as the choice, in every configuration that can reach it.
pub spec fn Choice.is_met_by(self, parts: [Part<T>]) -> Bool {
  every config: Configuration {
    if @meaning(config) is some(trees) { meaning(parts, config) == trees }
  }
}

pub spec fn Choice.has_lean_bodies(self) -> Bool {
  every body in @bodies { is_lean(body) }
}
