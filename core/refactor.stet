// Rewrites each choice of a tree, innermost first.
import ./choice { Choice }
import ./meaning { is_lean, meaning }
import ./part { Part }
import ./push_down { push_down }
import ./reach { is_consistent, lists }
import ./scope { Scope }
import ./space { Configuration }
import ./validity { are_covered }

// Pushing down prunes too.
pub type Goal = prune | push_down

pub fn refactor<T: Key + Copy + Owned>(
  parts: [Part<T>],
  scope: Scope,
  goal: Goal,
) -> List<Part<T>> {
  claim is_lean(result) and is_consistent(result) and lists_only_open(result, scope)
  claim every config: Configuration {
    if scope.has(config) {
      meaning(result, config) == meaning(parts, config) and are_covered(result, config)
    }
  }

  var done = List<Part<T>>()
  for at, part in parts {
    invariant is_lean(done) and is_consistent(done) and lists_only_open(done, scope)
    invariant every config: Configuration {
      if scope.has(config) {
        meaning(done, config) == meaning(parts[..at], config) and are_covered(done, config)
      }
    }

    match part {
      // allow(may-not-terminate): each call gets a node's children or an alternative's parts.
      :node(label, children) => done.push(:node(label, refactor(children, scope, goal)))
      :choice(dimension, alternatives) => {
        // Equal bodies are joined first, since pruning each for its own options could make them
        // differ. It can also make others equal, so they're joined again afterward.
        written = Choice.of(dimension, alternatives, scope).distinct()
        choice = refactor_bodies(written, scope, goal)
        done.append(match goal {
          :prune => choice.distinct().parts()
          :push_down => push_down(choice)
        })
      }
    }
  }

  done
}

fn refactor_bodies<T: Key + Copy + Owned>(
  choice: Choice<T>,
  scope: Scope,
  goal: Goal,
) -> Choice<T> {
  claim result.has_lean_bodies() and result.is_consistent() and identical(result.fork, choice.fork)
  claim if every option, _ in choice.fork.routes { scope.is_open(choice.fork.dimension, option) } {
    every body in result.bodies { lists_only_open(body, scope) }
  }

  claim every config: Configuration {
    if scope.has(config) { result.meaning(config) == choice.meaning(config) }
  }

  claim every config: Configuration {
    if scope.has(config) and choice.fork.branch(config) is not none { result.is_covered(config) }
  }

  fork = choice.fork
  var bodies = List<List<Part<T>>>()
  for at, body in choice.bodies {
    invariant bodies.size == at

    invariant every config: Configuration {
      if scope.has(config) and fork.branch(config) is some(taken) and taken < at {
        meaning(bodies[taken], config) == meaning(choice.bodies[taken], config)
          and are_covered(bodies[taken], config)
      }
    }

    bodies.push(refactor(body, scope.within(fork.dimension, fork.options(at)), goal))
  }

  Choice(fork, bodies)
}

pub spec fn lists_only_open<T: Key + Copy + Owned>(parts: [Part<T>], scope: Scope) -> Bool {
  every name: Text {
    every option: Text {
      if lists(parts, name, option) { scope.is_open(name, option) }
    }
  }
}
