// Why the order of selections makes no difference, and why each point stands for a configuration.
part of space

// The configuration with the options at these positions. Only proofs call this, but they can't
// build a Map themselves.
fn configuration_at(dimensions: [Dimension], positions: [Size]) -> Configuration {
  require dimensions.size < 1 << 32, positions.size == dimensions.size
  require every level, at in positions { at < dimensions[level].options.size }
  require every j in 0..dimensions.size {
    every i in 0..j { dimensions[i].name != dimensions[j].name }
  }

  claim never panics
  claim every level, each in dimensions {
    result.options.get(each.name) == some(each.options[positions[level]])
  }

  var options = Map<Text, Text>()
  for level, each in dimensions { options[each.name] = each.options[positions[level]] }

  Configuration { options }
}

// The same, for a proof's lists.
spec fn example(dimensions: [Dimension], positions: [Size]) -> Configuration {
  opaque

  require dimensions.size < 1 << 32, positions.size == dimensions.size
  require every level, at in positions { at < dimensions[level].options.size }
  require every j in 0..dimensions.size {
    every i in 0..j { dimensions[i].name != dimensions[j].name }
  }

  claim every level, each in dimensions {
    result.options.get(each.name) == some(each.options[positions[level]])
  }

  claim result.is_within(dimensions)

  configuration_at(dimensions, positions)
}

proof fn found_is_edition(space: Space, box: [List<Size>], positions: [Size]) {
  require Point { positions }.is_in(box), space.allowed.at(Point { positions }) != some(false)
  claim if space.is_box(box) { space.meets(box) }

  if space.is_box(box) {
    config = example(space.dimensions, positions)
    prove space.point(config) == Point { positions }
  }
}

proof fn trying_one_option(
  space: Space,
  box: [List<Size>],
  tried: [List<Size>],
  level: Size,
  at: Size,
) {
  require level < box.size, level < space.dimensions.size, at < space.dimensions[level].options.size
  require tried.size == box.size,
    every other in 0..box.size { other == level or tried[other] == box[other] }
  require every each: Size {
    tried[level].has(each) == (each == at and box[level].has(at))
  }

  claim if space.is_box(box) {
    space.is_box(tried)
      and space.meets(tried) == space.holds(box, level, space.dimensions[level].options[at])
  }
}

// An edition is within the narrowed dimensions just if it fits the selection.
proof fn narrowing_limits(space: Space, selection: [Pick], limits: [Dimension]) {
  require is_kept(limits, space.dimensions, selection)
  claim every config: Configuration {
    if space.spells(selection) {
      config.is_within(limits) == (config.is_within(space.dimensions) and config.fits(selection))
    }
  }
}

// The same goes for the picked options, so they still have the same editions as the open ones.
proof fn narrowing_picks(space: Space, selection: [Pick], picked: [Dimension], open: [Dimension]) {
  require space.spells(selection), is_kept(picked, space.picked, selection)
  require are_named_alike(open, space.dimensions)
  require every config: Configuration {
    (config.is_within(open) and obeys(config, space.rules))
      == (space.has(config) and config.fits(selection))
  }

  claim every config: Configuration {
    config.is_within(picked) == (space.is_picked(config) and config.fits(selection))
  }

  claim only_rules_close(open, picked, space.rules)
}

// An edition is in the box of the narrowed dimensions just if it fits the selection.
proof fn narrowing_boxes(space: Space, selection: [Pick], limits: [Dimension], box: [List<Size>]) {
  require is_kept(limits, space.dimensions, selection), space.is_box_for(box, limits)
  claim every config: Configuration {
    if space.has(config) and config.fits(selection) { space.point(config).is_in(box) }
  }

  claim every config: Configuration {
    if space.spells(selection) and space.has(config) and space.point(config).is_in(box) {
      config.fits(selection)
    }
  }

  narrowing_limits(space, selection, limits)
}

// Without rules, each option that a selection keeps has an edition, if each dimension keeps one.
proof fn unruled_is_open(space: Space, selection: [Pick], limits: [Dimension]) {
  require space.rules.is_empty(), is_kept(limits, space.dimensions, selection)
  require every each in limits { each.options.size > 0 }
  claim if space.spells(selection) {
    space.accepts(selection) and space.leaves_open(selection, limits)
  }

  if space.spells(selection) {
    narrowing_limits(space, selection, limits)
    first = example(limits, limits.map(_ => Size(0)))
    prove space.has(first) and first.fits(selection)
    prove every level, each in space.dimensions {
      every option in each.options {
        keeps(selection, each.name, option) == space.offers(selection, each.name, option)
      }
    } by {
      if limits[level].options.find(option) is some(at) {
        config =
          example(limits, limits.map(limit => if limit.name == each.name { at } else { Size(0) }))
        prove space.has(config)
          and config.fits(selection)
          and config.options.get(each.name) == some(option)
      }
    }
  }
}

// A dimension's only option is open if there's any edition, and several have to be searched for.
proof fn found_open(
  space: Space,
  selection: [Pick],
  limits: [Dimension],
  box: [List<Size>],
  level: Size,
  options: [Text],
) {
  require is_kept(limits, space.dimensions, selection),
    space.is_box_for(box, limits),
    space.meets(box)
  require level < limits.size
  require if limits[level].options.size > 1 {
    options == space.dimensions[level].options.filter(option => space.holds(box, level, option))
  } else {
    options == limits[level].options
  }

  claim if space.spells(selection) { space.is_left_open(selection, level, options) }

  each = space.dimensions[level]
  narrowing_boxes(space, selection, limits, box)
  narrowing_limits(space, selection, limits)
  if space.spells(selection) {
    if limits[level].options.size > 1 {
      prove every option: Text {
        space.holds(box, level, option) == space.offers(selection, each.name, option)
      }
    } else {
      prove every option in each.options {
        keeps(selection, each.name, option) == space.offers(selection, each.name, option)
      }
    }
  }
}

// The two orders leave the same editions and the same options open.
pub proof fn narrowing_commutes(
  space: Space,
  once: Space,
  twice: Space,
  other: Space,
  other_twice: Space,
  first: [Pick],
  second: [Pick],
) {
  require once.is_narrowed(space, first), twice.is_narrowed(once, second)
  require other.is_narrowed(space, second), other_twice.is_narrowed(other, first)
  claim twice.is_like(other_twice)

  prove every at, each in space.dimensions {
    twice.dimensions[at] == other_twice.dimensions[at]
  } by {
    narrowing_twice(space, once, twice, first, second, at)
    narrowing_twice(space, other, other_twice, second, first, at)
    prove every option: Text {
      twice.offers([], each.name, option) == other_twice.offers([], each.name, option)
    }
  }
}

// Two selections leave open the options that some remaining edition has.
proof fn narrowing_twice(
  space: Space,
  once: Space,
  twice: Space,
  first: [Pick],
  second: [Pick],
  at: Int,
) {
  require once.is_narrowed(space, first),
    twice.is_narrowed(once, second),
    0 <= at < space.dimensions.size
  claim twice.dimensions[at].options == space.dimensions[at].options.filter(
    option => twice.offers([], space.dimensions[at].name, option)
  )

  Dimension { name, options } = space.dimensions[at]

  filtering_twice(space, once, twice, first, second, name, options)
}

proof fn filtering_twice(
  space: Space,
  once: Space,
  twice: Space,
  first: [Pick],
  second: [Pick],
  name: Text,
  options: [Text],
) {
  require every option: Text {
    twice.offers([], name, option)
      == (space.offers(first, name, option) and once.offers(second, name, option))
  }

  claim options
      .filter(option => space.offers(first, name, option))
      .filter(option => once.offers(second, name, option))
    == options.filter(option => twice.offers([], name, option))
}

// Spaces that are alike have the same full selections, with the same editions.
pub proof fn like_spaces_decide_alike(one: Space, other: Space, full: [Pick]) {
  require one.is_like(other)
  claim one.is_full(full) == other.is_full(full)
  claim if one.decide(full) returns config {
    if other.decide(full) returns same { identical(config, same) }
  }
}

pub proof fn narrowing_keeps_decision(space: Space, first: [Pick], full: [Pick]) {
  require space.decide(full) succeeds
  require space.narrowed(first) succeeds, space.narrowed(first).decide(full) succeeds
  claim identical(space.narrowed(first).decide(full), space.decide(full))
}

// A selection that's full without rules or picks is full under them just if they allow its edition.
pub proof fn rules_keep_decision(plain: Space, ruled: Space, full: [Pick]) {
  require plain.rules.is_empty(), ruled.declares_as(plain), plain.decide(full) succeeds
  require every config: Configuration {
    if ruled.has(config) { plain.has(config) }
  }

  claim ruled.is_full(full) == ruled.has(plain.decide(full))
  claim if ruled.decide(full) returns config { identical(config, plain.decide(full)) }

  combination = plain.decide(full)
  prove every config: Configuration {
    if ruled.has(config) and config.fits(full) { ruled.has(combination) }
  }
}

pub proof fn editions_are_below_counts(space: Space) {
  claim every config: Configuration {
    if space.has(config) { space.point(config).is_below(space.counts()) }
  }
}

// The editions within the options that a selection leaves open are the ones that it allows.
proof fn open_options_keep_editions(space: Space, selection: [Pick], open: [Dimension]) {
  require space.spells(selection), space.leaves_open(selection, open)
  claim every config: Configuration {
    if space.has(config) and config.fits(selection) { config.is_within(open) }
  }

  claim every config: Configuration {
    if config.is_within(open) {
      config.is_within(space.dimensions) and config.fits(selection)
    }
  }

  prove every level, each in open {
    every option in each.options {
      space.dimensions[level].options.has(option) and keeps(selection, each.name, option)
    }
  }
}
