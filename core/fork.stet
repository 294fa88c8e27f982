// A choice without its content: which numbered branch each option of a dimension leads to.
import ./meaning { chosen }
import ./part { Alternative }
import ./routes { Routes }
import ./scope { Scope }
import ./space { Configuration }

// `routes` has only the options that can reach the choice, in their declared order.
pub data Fork { dimension: Text, routes: Map<Text, Size> }

// The fork whose branches are the positions of these alternatives.
pub fn Fork.of<T: Key + Copy + Owned>(
  dimension: Str,
  alternatives: [Alternative<T>],
  scope: Scope,
) -> Fork {
  claim result.dimension == dimension and result.is_below(alternatives.size)
  claim every option, _ in result.routes { scope.is_open(dimension, option) }
  claim every config: Configuration {
    if scope.has(config) {
      config.options.get(dimension) is some(option)
        and result.branch(config) is some(at)
        and at == chosen(alternatives, option)
    }
  }

  var routes = Map<Text, Size>()
  written = Routes.of(alternatives)
  for option in scope.options(dimension) { routes[option] = written.position(option) }
  Fork { dimension, routes }
}

// The options that lead to a branch.
pub fn Fork.options(self, branch: Size) -> List<Text> {
  claim every option: Text { result.has(option) == (@routes.get(option) == branch) }

  var options = List<Text>()
  for option, target in @routes {
    if target == branch { options.push(option) }
  }

  options
}

// Sends the options of each branch to its target, or leaves them out if it has none.
pub fn Fork.rerouted(self, targets: [Size?]) -> Fork {
  claim result.dimension == @dimension
  claim every option: Text {
    result.routes.get(option)
      == if @routes.get(option) is some(at) and at < targets.size { targets[at] } else { none }
  }

  var routes = Map<Text, Size>()
  for option, branch in @routes {
    if targets[branch] is some(target) { routes[option] = target }
  }

  Fork { dimension: @dimension, routes }
}

pub spec fn Fork.branch(self, config: Configuration) -> Size? {
  @routes.get(try config.options.get(@dimension))
}

pub spec fn Fork.is_below(self, count: Int) -> Bool {
  every _, branch in @routes { branch < count }
}
