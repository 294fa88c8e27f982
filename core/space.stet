// The dimensions that a tree varies in, and how a selection narrows them.
import ./problem { Problem }

pub data Dimension { name: Text, options: List<Text> }

// A dimension's name and one of its options, such as ("region", "eu").
pub type Pick = (Text, Text)

// A selection leaves open the dimensions that it doesn't name. If it names one several times, it
// allows each of those options.
pub type Selection = List<Pick>

// A full selection that has been checked: one option for each dimension.
pub data Configuration { options: Map<Text, Text> }

// The options that are still open. A dimension that has been selected stays, with its one option,
// so that a later selection may repeat it but can't contradict it.
pub type Space { pub readonly dimensions: List<Dimension> }
  claim every j in 0..@dimensions.size {
    every i in 0..j { @dimensions[i].name != @dimensions[j].name }
  }

pub fn Space.new(take dimensions: List<Dimension>) -> Space fails Problem {
  claim if succeeds { result.dimensions == old dimensions }

  if first_repeat(dimensions.map(dimension => dimension.name)) is some(name) {
    fail :repeated_dimension(name)
  }

  for Dimension { name, options } in dimensions {
    if options.is_empty() { fail :no_options(name) }
    if first_repeat(options) is some(option) { fail :repeated_option(name, option) }
  }

  Space { dimensions }
}

pub fn first_repeat(names: [Text]) -> Text? {
  claim (result is none) == every j in 0..names.size {
    every i in 0..j { names[i] != names[j] }
  }

  var seen = Set<Text>()
  for at, name in names {
    invariant every other: Text { seen.has(other) == names[..at].has(other) }

    if seen.has(name) { return name }
    seen.add(name)
  }

  none
}

pub fn Space.position(self, name: Str) -> Size? {
  @dimensions.find_where(dimension => dimension.name == name)
}

// Refuses a name or an option that isn't in this space.
pub fn Space.check(self, name: Str, option: Str) fails Problem {
  at = @position(name) else fail :unknown_dimension(name)
  if not @dimensions[at].options.has(option) { fail :unknown_option(name, option) }
}

pub fn Space.narrowed(self, selection: [Pick]) -> Space fails Problem {
  claim succeeds == every pick in selection { @offers(pick) }
  claim if succeeds {
    every config: Configuration {
      result.has(config) == (@has(config) and config.fits(selection))
    }
  }

  for (name, option) in selection { @check(name, option) }
  Space { dimensions: @dimensions.map(dimension => dimension.narrowed(selection)) }
}

fn Dimension.narrowed(self, selection: [Pick]) -> Dimension {
  if not selection.any(pick => pick.0 == @name) { return self }
  Dimension {
    name: @name,
    options: @options.filter(option => selection.any(pick => pick.0 == @name and pick.1 == option)),
  }
}

// Checks that a selection leaves only one configuration, and returns that.
pub fn Space.decide(self, selection: [Pick]) -> Configuration fails Problem {
  claim if succeeds { @has(result) and result.fits(selection) }

  @narrowed(selection).only_configuration()
}

fn Space.only_configuration(self) -> Configuration fails Problem {
  claim succeeds == every dimension in @dimensions { dimension.options.size == 1 }
  claim if succeeds { @has(result) }

  var options = Map<Text, Text>()
  for dimension in @dimensions {
    [option] = dimension.options else fail :undecided(dimension.name)
    options[dimension.name] = option
  }

  Configuration { options }
}

// The claims are written in these terms.

pub spec fn Space.offers(self, pick: Pick) -> Bool {
  any dimension in @dimensions { dimension.name == pick.0 and dimension.options.has(pick.1) }
}

pub spec fn Space.has(self, config: Configuration) -> Bool {
  every dimension in @dimensions { config.is_in(dimension) }
}

pub spec fn Configuration.is_in(self, dimension: Dimension) -> Bool {
  @options.get(dimension.name) is some(option) and dimension.options.has(option)
}

// For each dimension that the selection names, this has one of the options that it names.
pub spec fn Configuration.fits(self, selection: [Pick]) -> Bool {
  every pick in selection {
    @options.get(pick.0) is some(option) and selection.has((pick.0, option))
  }
}
