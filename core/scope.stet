// Which options can reach a place in a tree.
import ./space { Configuration, Dimension, Space }

// `enclosing` has the options of each alternative that the place is inside, outermost first.
pub type Scope { pub readonly space: read Space, enclosing: List<Dimension> }

pub fn Scope.new(space: read Space) -> Scope {
  claim every config: Configuration { result.has(config) == space.has(config) }
  claim every name: Text {
    every option: Text { result.is_open(name, option) == space.is_open(name, option) }
  }

  Scope { space, enclosing: [] }
}

// The scope inside an alternative that these options lead to.
pub fn Scope.within(self, name: Str, options: [Text]) -> Scope {
  claim result.space == @space
  claim every other: Text {
    every option: Text {
      result.is_open(other, option)
        == if other == name { options.has(option) } else { @is_open(other, option) }
    }
  }

  claim every config: Configuration {
    result.has(config)
      == (@has(config) and config.options.get(name) is some(option) and options.has(option))
  }

  Scope { space: @space, enclosing: @enclosing + [Dimension { name, options }] }
}

// Whether the enclosing alternatives contradict each other, so that nothing reaches this place.
pub fn Scope.is_empty(self) -> Bool { @enclosing.any(each => each.options.is_empty()) }

// The options of a dimension that some edition brings to this place, in their declared order.
pub fn Scope.options(self, name: Str) -> List<Text> {
  claim every option in result { @is_open(name, option) }
  claim every config: Configuration {
    if @has(config) {
      config.options.get(name) is some(option) and result.has(option)
    }
  }

  if not @space.rules.is_empty() { return @space.options_within(@enclosing, @level(name)) }
  if @enclosing.last_where(each => each.name == name) is some(nearest) { return nearest.options }
  @space.dimensions[@level(name)].options
}

fn Scope.level(self, name: Str) -> Size {
  @space.position(name) else panic("Tree.new checks that a choice's dimension is declared")
}

pub spec fn Scope.has(self, config: Configuration) -> Bool {
  @space.has(config) and every dimension in @enclosing { config.is_in(dimension) }
}

// The nearest enclosing alternative of this dimension has the option, or else the space does.
pub spec fn Scope.is_open(self, name: Text, option: Text) -> Bool {
  nearest =
    @enclosing.last_where(each => each.name == name) else return @space.is_open(name, option)
  nearest.options.has(option)
}

pub spec fn Scope.is_inside_space(self) -> Bool {
  every name: Text {
    every option: Text {
      if @is_open(name, option) { @space.is_open(name, option) }
    }
  }
}
