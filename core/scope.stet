// Which options can reach a place in a tree.
import ./space { Configuration, Dimension, Space }

// `enclosing` has the options of each alternative that the place is inside, outermost first.
pub type Scope { pub readonly space: read Space, enclosing: List<Dimension> }

pub fn Scope.new(space: read Space) -> Scope {
  claim every config: Configuration { result.has(config) == space.has(config) }

  Scope { space, enclosing: [] }
}

// The scope inside an alternative that these options lead to.
pub fn Scope.within(self, name: Str, options: [Text]) -> Scope {
  claim result.space == @space
  claim every config: Configuration {
    result.has(config)
      == (@has(config) and config.options.get(name) is some(option) and options.has(option))
  }

  Scope { space: @space, enclosing: @enclosing + [Dimension { name, options }] }
}

// Whether the enclosing alternatives contradict each other, so that nothing reaches this place.
pub fn Scope.is_empty(self) -> Bool { @enclosing.any(each => each.options.is_empty()) }

// The options of a dimension that can reach this place, in their declared order.
pub fn Scope.options(self, name: Str) -> [Text] {
  claim every config: Configuration {
    if @has(config) {
      config.options.get(name) is some(option) and result.has(option)
    }
  }

  if @enclosing.last_where(each => each.name == name) is some(nearest) { return nearest.options }
  at = @space.position(name) else panic("Tree.new checks that a choice's dimension is declared")
  @space.dimensions[at].options
}

pub spec fn Scope.has(self, config: Configuration) -> Bool {
  @space.has(config) and every dimension in @enclosing { config.is_in(dimension) }
}
