// Which options some edition has. A limit is a dimension with only some of its options, and an
// edition is within it if it has one of those.
part of space

// Narrows each dimension to the options that some edition within `limits` has. There is one for
// each dimension, in order. Returns none if there's no such edition.
fn Space.open_within(self, take limits: List<Dimension>) -> List<Dimension>? {
  if limits.any(each => each.options.is_empty()) { return none }
  if @rules.is_empty() { return limits }

  box = @box(limits)
  if find_true(@allowed, box) is none { return none }
  for level, edit dimension in limits {
    if dimension.options.size > 1 { dimension.options = @options_in(box, level) }
  }

  limits
}

// The options of one dimension that some edition within all the limits has.
pub fn Space.options_within(self, limits: [Dimension], level: Size) -> List<Text> {
  @options_in(@box(limits), level)
}

// Leaves out the picks that none of a selection's editions has. It has to allow an edition.
pub fn Space.trimmed(self, selection: [Pick]) -> Selection {
  box = @box(narrow(@dimensions, selection))
  var picks = copy selection
  for level, dimension in @dimensions {
    if selection.count(pick => pick.0 == dimension.name) < 2 { continue }
    options = @options_in(box, level)
    if options.is_empty() { panic("the selection allows an edition") }
    picks.retain(pick => pick.0 != dimension.name or options.has(pick.1))
  }

  picks
}

// For each dimension, the positions of its options that are within all the limits.
fn Space.box(self, limits: [Dimension]) -> List<List<Size>> {
  @dimensions.map(dimension => dimension.positions_within(limits))
}

fn Dimension.positions_within(self, limits: [Dimension]) -> List<Size> {
  var positions = List.filled_by(@options.size, at => Size(at))
  for limit in limits {
    if limit.name == @name { positions.retain(at => limit.options.has(@options[at])) }
  }

  positions
}

// The options of one dimension that some edition in a box has.
fn Space.options_in(self, box: [List<Size>], level: Size) -> List<Text> {
  var options = List<Text>(), tried = copy box
  for at in box[level] {
    tried[level] = [at]
    if find_true(@allowed, tried) is not none { options.push(@dimensions[level].options[at]) }
  }

  options
}
