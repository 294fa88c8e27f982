// Which options some edition has. A limit is a dimension with only some of its options, and an
// edition is within it if it has one of those.
part of space

// The dimensions, each with the options of the editions that a selection allows. Returns none if
// there's no such edition.
fn Space.open_under(self, selection: [Pick]) -> List<Dimension>? {
  claim if @spells(selection) {
    (result is not none) == @accepts(selection)
      and (result is not some(open) or @leaves_open(selection, open))
  }

  var dimensions = narrow(@dimensions, selection)
  spec limits = dimensions
  if dimensions.any(each => each.options.is_empty()) { return none }
  if @rules.is_empty() {
    proof unruled_is_open(self, selection, limits)
    return dimensions
  }

  box = @box(dimensions)
  proof narrowing_boxes(self, selection, limits, box)
  if not @has_edition_in(box) { return none }
  for level in 0..dimensions.size {
    // The dimensions so far have just the options that some edition has.
    invariant if @spells(selection) {
      every at in 0..level { @is_left_open(selection, at, dimensions[at].options) }
    }

    if dimensions[level].options.size > 1 { dimensions[level].options = @options_in(box, level) }
    proof found_open(self, selection, limits, box, level, dimensions[level].options)
  }

  dimensions
}

// The options of one dimension that some edition within all the limits has.
pub fn Space.options_within(self, limits: [Dimension], level: Size) -> List<Text> {
  claim level < @dimensions.size and every option in result {
    @dimensions[level].options.has(option) and is_allowed(limits, @dimensions[level].name, option)
  }

  claim every config: Configuration {
    if @has(config) and config.is_within(limits) {
      config.options.get(@dimensions[level].name) is some(option) and result.has(option)
    }
  }

  @options_in(@box(limits), level)
}

// Leaves out the picks that none of a selection's editions has. It has to allow an edition.
pub fn Space.trimmed(self, selection: [Pick]) -> Selection {
  claim every pick in result { selection.has(pick) }
  claim every config: Configuration {
    if @has(config) { config.fits(result) == config.fits(selection) }
  }

  limits = narrow(@dimensions, selection)
  box = @box(limits)
  proof narrowing_boxes(self, selection, limits, box)
  var picks = copy selection
  for level, dimension in @dimensions {
    invariant every pick in picks { selection.has(pick) }
    invariant every config: Configuration {
      if @has(config) { config.fits(picks) == config.fits(selection) }
    }

    if selection.count(pick => pick.0 == dimension.name) < 2 { continue }
    options = @options_in(box, level)
    picks.retain(pick => pick.0 != dimension.name or options.has(pick.1))
    if not picks.any(pick => pick.0 == dimension.name) { panic("the selection allows an edition") }
  }

  picks
}

// For each dimension, the positions of its options that are within all the limits.
fn Space.box(self, limits: [Dimension]) -> List<List<Size>> {
  claim @is_box_for(result, limits)

  @dimensions.map(dimension => dimension.positions_within(limits))
}

fn Dimension.positions_within(self, limits: [Dimension]) -> List<Size> {
  claim every at: Size {
    result.has(at) == (at < @options.size and is_allowed(limits, @name, @options[at]))
  }

  var positions = List.filled_by(@options.size, at => Size(at))
  for limit in limits {
    if limit.name != @name { continue }
    within = Set.of(limit.options)
    positions.retain(at => within.has(@options[at]))
  }

  positions
}

// The options of one dimension that some edition in a box has.
fn Space.options_in(self, box: [List<Size>], level: Size) -> List<Text> {
  claim level < @dimensions.size
  claim if @is_box(box) {
    result == @dimensions[level].options.filter(option => @holds(box, level, option))
  }

  var options = List<Text>(), tried = copy box
  within = Set.of(box[level])
  for at, option in @dimensions[level].options {
    tried[level] = if within.has(at) { [at] } else { [] }
    proof trying_one_option(self, box, tried, level, at)
    if @has_edition_in(tried) { options.push(option) }
  }

  options
}

fn Space.has_edition_in(self, box: [List<Size>]) -> Bool {
  claim if @is_box(box) { result == @meets(box) }

  positions = find_true(@allowed, box) else return false
  proof found_is_edition(self, box, positions)
  true
}

// The claims are written in these terms.

// Each limit of this dimension has the option.
pub spec fn is_allowed(limits: [Dimension], name: Text, option: Text) -> Bool {
  every limit in limits { limit.name != name or limit.options.has(option) }
}

spec fn Space.is_box(self, box: [List<Size>]) -> Bool {
  box.size == @dimensions.size and every level, positions in box {
    every at in positions { at < @dimensions[level].options.size }
  }
}

spec fn Space.is_box_for(self, box: [List<Size>], limits: [Dimension]) -> Bool {
  @is_box(box) and every level, each in @dimensions {
    every at, option in each.options { box[level].has(at) == is_allowed(limits, each.name, option) }
  }
}

// Some edition is in the box.
spec fn Space.meets(self, box: [List<Size>]) -> Bool {
  any config: Configuration { @has(config) and @point(config).is_in(box) }
}

// Some edition in the box has this option.
spec fn Space.holds(self, box: [List<Size>], level: Int, option: Text) -> Bool {
  0 <= level < @dimensions.size and any config: Configuration {
    @has(config)
      and @point(config).is_in(box)
      and config.options.get(@dimensions[level].name) == some(option)
  }
}
