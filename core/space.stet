// The dimensions that a tree varies in, and how a selection narrows them.

part open, space_proofs

import ./diagram { Diagram, Point, find_true }
import ./meaning { are_distinct }
import ./order { Order }
import ./problem { Problem }
import ./rule { Rule, obeys, obeys_all_but, smallest_allowed_by, tells_editions, to_blame }
import ./survey { rule_orders }

pub data Dimension { name: Text, options: List<Text> }

// A dimension's name and one of its options, such as ("region", "eu").
pub type Pick = (Text, Text)

// A selection leaves open the dimensions that it doesn't name. If it names one several times, it
// allows each of those options.
pub type Selection = List<Pick>

// A full selection that has been checked: one option for each dimension.
pub data Configuration { options: Map<Text, Text> }

// `dimensions` has the options that are still open. Spelling is checked against `declared`, so that
// whether a selection is accepted doesn't depend on the order in which selections are made.
pub type Space {
  declared: List<Dimension>,
  // What the picks so far would leave open without the rules, which is what a refusal explains,
  // and what lifting a rule starts from.
  picked: List<Dimension>,
  pub readonly dimensions: List<Dimension>,
  pub readonly rules: List<Rule> = [],
  // Whether each combination of the open options breaks no rule, and the order that it asks in.
  pub readonly allowed: Diagram<Bool> = Diagram.constant(true),
  pub readonly order: Order = Order.declared(),
}
  claim @declared.size == @dimensions.size
  claim every at, each in @declared { each.name == @dimensions[at].name }
  claim every j in 0..@dimensions.size {
    every i in 0..j { @dimensions[i].name != @dimensions[j].name }
  }
  claim every each in @dimensions { are_distinct(each.options) }
  claim tells_editions(@allowed, @dimensions, @rules)
  claim only_rules_close(@dimensions, @picked, @rules)
  claim @spells_rules(@rules)
  claim @dimensions.size < 1 << 32  // So a Configuration can hold them all.

pub Space is Equal

pub fn Space.new(take dimensions: List<Dimension>) -> Space fails Problem {
  claim succeeds
    == (are_distinct((old dimensions).map(each => each.name))
      and every each in old dimensions { each.options.size > 0 and are_distinct(each.options) })
  claim if succeeds {
    result.dimensions == old dimensions
      and result.declared == old dimensions
      and result.picked == old dimensions
      and result.rules.is_empty()
  }

  if first_repeat(dimensions.map(dimension => dimension.name)) is some(name) {
    fail :repeated_dimension(name)
  }

  for Dimension { name, options } in dimensions {
    if options.is_empty() { fail :no_options(name) }
    if first_repeat(options) is some(option) { fail :repeated_option(name, option) }
  }

  Space { declared: dimensions, picked: dimensions, dimensions }
}

// Leaves out the combinations that some rules forbid.
pub fn Space.with_rules(take self, take rules: List<Rule>) -> Space fails Problem {
  require @rules.is_empty()
  claim succeeds == ((old rules).is_empty() or (old self).accepts_rules(old rules))
  claim if (old rules).is_empty() { succeeds and result.dimensions == (old self).dimensions }
  claim if succeeds { result.rules == old rules and result.declares_as(old self) }
  claim if succeeds and not (old rules).is_empty() { result.is_tight() }
  claim every name: Text {
    every option: Text {
      if succeeds and result.is_open(name, option) { (old self).is_open(name, option) }
    }
  }

  claim every config: Configuration {
    if succeeds {
      result.has(config) == ((old self).has(config) and obeys(config, old rules))
        and result.is_picked(config) == (old self).is_picked(config)
    }
  }

  if rules.is_empty() { return self }
  @check_rules(rules)

  (allowed, order) = smallest_allowed_by(rules, @dimensions, rule_orders(rules, @dimensions))
  Space { ..self, rules, allowed, order }.narrowed([])
}

// Takes back the combinations that the picks so far allow, and only this rule forbids.
pub fn Space.without_rule(self, name: Str) -> Space fails Problem {
  claim if not @has_rule(name) { fails :unknown_rule(given) and given == name }
  claim every config: Configuration {
    if @has_rule(name) and @has(config) { succeeds and result.has(config) }
  }

  claim if succeeds {
    result.rules == @rules.filter(rule => rule.name != name) and result.declares_as(self)
  }

  claim every config: Configuration {
    if succeeds {
      result.has(config) == (@is_picked(config) and obeys_all_but(config, @rules, name))
        and result.is_picked(config) == @is_picked(config)
    }
  }

  claim if succeeds and not result.rules.is_empty() { result.is_tight() }

  if not @rules.any(rule => rule.name == name) { fail :unknown_rule(name) }
  unruled = Space { declared: @declared, picked: @picked, dimensions: @picked }
  unruled.with_rules(@rules.filter(rule => rule.name != name))
}

fn Space.check_rules(self, rules: [Rule]) fails Problem {
  claim succeeds == @spells_rules(rules)

  if first_repeat(rules.map(rule => rule.name)) is some(name) { fail :repeated_rule(name) }
  for rule in rules {
    for (name, option) in rule.selection { @check(name, option) }
    required = rule.required else continue
    for (name, option) in required { @check(name, option) }
  }
}

pub fn first_repeat(names: [Text]) -> Text? {
  claim (result is none) == are_distinct(names)
  claim result is not none or names.size < 1 << 32

  var seen = Set<Text>()
  for at, name in names {
    invariant every other: Text { seen.has(other) == names[..at].has(other) }
    invariant seen.size == at

    if seen.has(name) { return name }
    seen.add(name)
  }

  none
}

// Whether both have the same dimensions, as declared and as still open, whatever led to that.
pub fn Space.is_open_as(self, other: Space) -> Bool {
  @declared == other.declared and @dimensions == other.dimensions
}

// Whether both were given the same dimensions, rules and picks. Their orders may still differ,
// since lifting a rule chooses one for just the picked options.
pub fn Space.is_given_as(self, other: Space) -> Bool {
  @declared == other.declared and @picked == other.picked and @rules == other.rules
}

// How many options of each dimension are open.
pub fn Space.counts(self) -> List<Size> { @dimensions.map(each => Size(each.options.size)) }

pub fn Space.position(self, name: Str) -> Size? {
  @dimensions.find_where(dimension => dimension.name == name)
}

// Each dimension's position among these.
pub fn levels_by_name(dimensions: [Dimension]) -> Map<Text, Size> {
  var levels = Map<Text, Size>()
  for level, dimension in dimensions { levels[dimension.name] = level }
  levels
}

// Refuses a name or an option that was never declared.
fn Space.check(self, name: Str, option: Str) fails Problem {
  claim succeeds == @declares((name, option))

  if not @declared_options(name).has(option) { fail :unknown_option(name, option) }
}

// Does the same for a choice's options. Speed needs both: a choice may list thousands, so searching
// for each would cost their square, but for one pick a search is quicker than making these sets.
pub fn Space.check_all(self, name: Str, options: [Text]) fails Problem {
  claim succeeds == every option in options { @declares((name, option)) }

  if options.is_empty() { return }
  wanted = Set.of(options)
  found = Set.of(@declared_options(name).filter(option => wanted.has(option)))
  for option in options {
    if not found.has(option) { fail :unknown_option(name, option) }
  }
}

fn Space.declared_options(self, name: Str) -> [Text] fails Problem {
  dimension = @declared.first_where(each => each.name == name) else fail :unknown_dimension(name)
  dimension.options
}

pub fn Space.narrowed(self, selection: [Pick]) -> Space fails Problem {
  claim succeeds == @accepts(selection)
  claim if succeeds { result.is_narrowed(self, selection) and result.is_tight() }
  claim every config: Configuration {
    if succeeds {
      result.is_picked(config) == (@is_picked(config) and config.fits(selection))
    }
  }

  dimensions = @left_open(selection)
  allowed = @allowed_among(dimensions)
  picked = narrow(@picked, selection)
  proof narrowing_picks(self, selection, picked, dimensions)

  Space { declared: @declared, picked, dimensions, rules: @rules, allowed, order: @order }
}

// The rules' diagram, for dimensions that were narrowed from these.
fn Space.allowed_among(self, dimensions: [Dimension]) -> Diagram<Bool> {
  claim if are_named_alike(dimensions, @dimensions) { tells_editions(result, dimensions, @rules) }

  if @rules.is_empty() { return Diagram.constant(true) }
  @allowed.narrowed(positions_in(dimensions, @dimensions))
}

// The dimensions, each with the options of the editions that a selection allows.
fn Space.left_open(self, selection: [Pick]) -> List<Dimension> fails Problem {
  claim succeeds == @accepts(selection)
  claim if succeeds { @leaves_open(selection, result) }
  claim every config: Configuration {
    if succeeds {
      (config.is_within(result) and obeys(config, @rules))
        == (@has(config) and config.fits(selection))
    }
  }

  for (name, option) in selection { @check(name, option) }
  open = @open_under(selection) else fail @refusal(selection)
  proof open_options_keep_editions(self, selection, open)  // This keeps the proof quick.
  open
}

// Why a selection leaves no edition.
fn Space.refusal(self, selection: [Pick]) -> Problem {
  picked = narrow(@picked, selection)
  if picked.first_where(each => each.options.is_empty()) is some(each) {
    return :ruled_out(each.name)
  }

  :forbidden(to_blame(@rules, picked, @order))
}

fn narrow(dimensions: [Dimension], selection: [Pick]) -> List<Dimension> {
  claim is_kept(result, dimensions, selection)

  dimensions.map(dimension => dimension.narrowed(selection))
}

fn Dimension.narrowed(self, selection: [Pick]) -> Dimension {
  claim result.name == @name
  claim result.options == kept(@options, @name, selection)

  picks = selection.filter(pick => pick.0 == @name)
  if picks.is_empty() { return self }
  Dimension { name: @name, options: @options.filter(option => picks.any(pick => pick.1 == option)) }
}

// Checks that a selection leaves only one edition, and returns that.
pub fn Space.decide(self, selection: [Pick]) -> Configuration fails Problem {
  claim succeeds == @is_full(selection)
  claim if succeeds { @has(result) and result.fits(selection) }

  only_configuration(@left_open(selection))
}

fn only_configuration(dimensions: [Dimension]) -> Configuration fails Problem {
  claim succeeds == every dimension in dimensions { dimension.options.size == 1 }
  claim if succeeds and are_named_apart(dimensions) { result.is_within(dimensions) }

  var options = Map<Text, Text>()
  for dimension in dimensions {
    [option] = dimension.options else fail :undecided(dimension.name)
    options[dimension.name] = option
  }

  Configuration { options }
}

// Where each of a configuration's options is in its dimension.
pub fn Space.positions(self, config: Configuration) -> List<Size> {
  claim Point { positions: result } == @point(config)

  @dimensions.map(
    each => each.options.find(config.options[each.name])
      else panic("the configuration is from this space")
  )
}

// Where each of these dimensions' options is in those that they were narrowed from.
pub fn positions_in(dimensions: [Dimension], wider: [Dimension]) -> List<List<Size>> {
  claim every config: Configuration {
    if config.is_within(dimensions) and are_named_alike(dimensions, wider) {
      config.is_within(wider)
        and config.point_in(dimensions).stands_for(config.point_in(wider), result)
    }
  }

  List.filled_by(dimensions.size, level => dimensions[level].positions_in(wider[level]))
}

fn Dimension.positions_in(self, wider: Dimension) -> List<Size> {
  claim result.size == @options.size
  claim every at, option in @options { wider.options.find(option) == result[at] }

  var positions = Map<Text, Size>()
  for at, option in wider.options {
    invariant every each: Text { positions.get(each) == wider.options[..at].find(each) }

    _ = positions.get_or_insert(option, at)
  }

  @options.map(option => positions.get(option) else panic("narrowing adds no option"))
}

// The claims are written in these terms.

pub spec fn Space.declares_as(self, other: Space) -> Bool { @declared == other.declared }

spec fn are_named_apart(dimensions: [Dimension]) -> Bool {
  every j in 0..dimensions.size {
    every i in 0..j { dimensions[i].name != dimensions[j].name }
  }
}

pub spec fn are_named_alike(dimensions: [Dimension], others: [Dimension]) -> Bool {
  dimensions.size == others.size and every at, each in dimensions { each.name == others[at].name }
}

pub spec fn Space.point(self, config: Configuration) -> Point { config.point_in(@dimensions) }

pub spec fn Configuration.point_in(self, dimensions: [Dimension]) -> Point {
  Point { positions: dimensions.map(each => @position_in(each)) }
}

spec fn Configuration.position_in(self, dimension: Dimension) -> Int {
  option = @options.get(dimension.name) else return -1
  if dimension.options.find(option) is some(at) { at } else { -1 }
}

pub spec fn Space.declares(self, pick: Pick) -> Bool {
  @declared.first_where(each => each.name == pick.0) is some(dimension)
    and dimension.options.has(pick.1)
}

// The rules are well written, and leave an edition.
pub spec fn Space.accepts_rules(self, rules: [Rule]) -> Bool {
  @spells_rules(rules) and any config: Configuration { @has(config) and obeys(config, rules) }
}

// The rules have different names, and each pick in them is declared.
pub spec fn Space.spells_rules(self, rules: [Rule]) -> Bool {
  are_distinct(rules.map(rule => rule.name)) and every rule in rules {
    @spells(rule.selection) and (rule.required is not some(required) or @spells(required))
  }
}

pub spec fn Space.spells(self, selection: [Pick]) -> Bool {
  every pick in selection { @declares(pick) }
}

// The selection is spelled right, and leaves an edition.
pub spec fn Space.accepts(self, selection: [Pick]) -> Bool {
  @spells(selection) and any config: Configuration { @has(config) and config.fits(selection) }
}

// The selection is spelled right, and leaves exactly one edition.
pub spec fn Space.is_full(self, selection: [Pick]) -> Bool {
  @accepts(selection) and every one: Configuration {
    every other: Configuration {
      if @has(one) and one.fits(selection) and @has(other) and other.fits(selection) {
        every each in @dimensions { one.options.get(each.name) == other.options.get(each.name) }
      }
    }
  }
}

// Some edition that the selection allows has this option.
pub spec fn Space.offers(self, selection: [Pick], name: Text, option: Text) -> Bool {
  any config: Configuration {
    @has(config) and config.fits(selection) and config.options.get(name) == some(option)
  }
}

// Some edition has each option that's open.
pub spec fn Space.is_tight(self) -> Bool {
  every each in @dimensions {
    every option in each.options { @offers([], each.name, option) }
  }
}

// The configuration is one of the editions.
pub spec fn Space.has(self, config: Configuration) -> Bool {
  config.is_within(@dimensions) and obeys(config, @rules)
}

// Each selection so far allows the configuration, whether or not the rules do.
pub spec fn Space.is_picked(self, config: Configuration) -> Bool { config.is_within(@picked) }

pub spec fn Space.has_rule(self, name: Str) -> Bool {
  any rule in @rules { rule.name == name }
}

// The open options and the picked ones have the same editions.
spec fn only_rules_close(open: [Dimension], picked: [Dimension], rules: [Rule]) -> Bool {
  opaque
  are_named_alike(picked, open)
    and (every each in picked { are_distinct(each.options) })
    and every config: Configuration {
      if obeys(config, rules) { config.is_within(open) == config.is_within(picked) }
    }
}

pub spec fn Configuration.is_within(self, limits: [Dimension]) -> Bool {
  every limit in limits { @is_in(limit) }
}

pub spec fn Space.is_open(self, name: Text, option: Text) -> Bool {
  any each in @dimensions { each.name == name and each.options.has(option) }
}

pub spec fn Configuration.is_in(self, dimension: Dimension) -> Bool {
  @options.get(dimension.name) is some(option) and dimension.options.has(option)
}

// For each dimension that the selection names, this has one of the options that it names.
pub spec fn Configuration.fits(self, selection: [Pick]) -> Bool {
  every pick in selection { @fits_on(pick.0, selection) }
}

pub spec fn Configuration.fits_on(self, name: Text, selection: [Pick]) -> Bool {
  @options.get(name) is some(option) and selection.has((name, option))
}

spec fn kept(options: [Text], name: Text, selection: [Pick]) -> List<Text> {
  options.filter(option => keeps(selection, name, option))
}

spec fn keeps(selection: [Pick], name: Text, option: Text) -> Bool {
  selection.has((name, option)) or every pick in selection { pick.0 != name }
}

spec fn is_kept(dimensions: [Dimension], wider: [Dimension], selection: [Pick]) -> Bool {
  are_named_alike(dimensions, wider) and every at, each in wider {
    dimensions[at].options == kept(each.options, each.name, selection)
  }
}

// These are the dimensions with just the options that the selection leaves open, in their order.
spec fn Space.leaves_open(self, selection: [Pick], dimensions: [Dimension]) -> Bool {
  are_named_alike(dimensions, @dimensions)
    and every at, each in dimensions { @is_left_open(selection, at, each.options) }
}

spec fn Space.is_left_open(self, selection: [Pick], level: Int, options: [Text]) -> Bool {
  @dimensions.get(level) is some(each)
    and options == each.options.filter(option => @offers(selection, each.name, option))
}

// This has just the editions that the selection allows, and just their options are open.
pub spec fn Space.is_narrowed(self, wider: Space, selection: [Pick]) -> Bool {
  @declares_as(wider)
    and @rules == wider.rules
    and wider.leaves_open(selection, @dimensions)
    and every config: Configuration {
      @has(config) == (wider.has(config) and config.fits(selection))
    }
}

// Both have the same rules and open options, and so the same editions.
pub spec fn Space.is_like(self, other: Space) -> Bool {
  @declares_as(other) and @rules == other.rules and @dimensions == other.dimensions
}
