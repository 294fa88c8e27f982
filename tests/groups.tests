// The groups of a fold's answers, with and without rules.
import editions {
  Dimension, Group, Tree, choice, describe, forbid, node, only, otherwise, requires, when,
}
import random
import ./model {
  Ruled, allows, full_selections, model_edition, model_editions, random_ruled, random_rules,
  random_selection, random_switching, random_tree,
}
import ./samples {
  add_up, checksum, count_node, described, having, kettle, leaves, market, market_rules, needs,
  picks, price_list, switches, write_node, written,
}

test "answers are grouped by the selections that lead to them" {
  shipping = choice("region", [when(["uk"], [node(15)]), otherwise([node(5)])])
  prices = Tree(market(), node(100, [shipping, only("plan", ["pro"], [node(10)])])).fold(0, add_up)
  expect prices.groups().map(group => "{group.answer}: {group.selections.map(describe).join("; ")}")
    == [
      "105: region=eu|us, plan=free",
      "115: region=eu|us, plan=pro; region=uk, plan=free",
      "125: region=uk, plan=pro",
    ]
  expect prices.selections(115, 1).map(describe) == ["region=eu|us, plan=pro"]
  expect prices.selections(115, 0).is_empty() and prices.selections(1, 9).is_empty()
}

test "an answer that all editions share needs no picks" {
  tree = Tree(market(), node(1, [only("plan", ["pro"], [node(5), node(-5)])]))
  expect tree.fold(0, add_up).groups() == [Group { answer: 1, selections: [[]] }]
  expect describe([]) == "every edition"
}

test "a selection is described by dimension, in the order of its picks" {
  expect describe(picks("region=us plan=pro region=eu")) == "region=us|eu, plan=pro"
}

test "each edition is in exactly one group, that of its own answer" (seed: u64, other_seed: u64) {
  tree = random_tree(seed)
  selection = random_selection(tree.dimensions(), other_seed)
  answers = tree.fold("", write_node).select(selection)
  groups = answers.groups()
  var expected = List<Text>()
  for full in full_selections(tree.dimensions()).filter(each => allows(selection, each)) {
    own = written(model_edition(tree, full))
    expected.push_unique(own)
    for group in groups {
      expect group.selections.count(each => allows(each, full)) == Int(group.answer == own)
    }
  }

  expect groups.map(group => group.answer) == expected and answers.distinct() == expected
  for group in groups {
    expect answers.selections(group.answer, group.selections.size + 1) == group.selections
    for limit in 0..3 {
      expect answers.selections(group.answer, limit) == group.selections.first_items(limit)
    }
  }
}

test "the answers of 2^64 editions can be explored" {
  prices = price_list(64).fold(0, add_up)
  expect prices.distinct() == List.filled_by(65, extras => 100 + extras)
  expect prices.selections(164, 9).size == 1
  expect prices.selections(132, 3).map(order => prices.at(order)) == [132, 132, 132]
}

test "a group names just the dimensions that have a bearing on its answer" (seed: u64) {
  tree = random_tree(seed)
  editions =
    full_selections(tree.dimensions()).map(full => (copy full, written(model_edition(tree, full))))
  for group in tree.fold("", write_node).groups() {
    members = editions.filter(each => each.1 == group.answer).map(each => each.0)
    for dimension in tree.dimensions() {
      // Without a bearing, members that agree on the other dimensions come with every option.
      alike = members.group_by(full => full.filter(pick => pick.0 != dimension.name))
      expect group.selections.any(selection => selection.any(pick => pick.0 == dimension.name))
        == alike.any((_, fulls) => fulls.size < dimension.options.size)
    }
  }
}

test "a group may span forbidden combinations" {
  expect described(kettle().fold(0, count_node)) == ["plan=free", "plan=pro"]
}

test "under rules, an answer that every edition gives needs no picks" {
  has_no_app = having("NoApp", kettle())
  expect has_no_app.groups() == [Group { answer: false, selections: [[]] }]
}

test "options stay together if only a rule sets them apart, unless it leaves one no edition" {
  root = node("a", [only("region", ["uk"], leaves("b b")), only("model", ["max"], leaves("c"))])
  expect described(Tree(market(), root, market_rules()).fold(0, count_node)) == [
    "region=eu, model=mini",
    "region=eu|us, model=max",
    "region=uk, model=mini",
    "region=uk, model=max",
  ]
}

test "a dimension isn't spelled out by the many that imply it" {
  // The base is on just if one of the extras is.
  extras = switches("extra", 30)
  rules = extras.map(each => needs(each.name, each.name, "base0"))
    + [forbid("bare", picks("base0=y") + extras.map(each => (each.name, "n")))]
  dimensions = each(switches("base", 1) + extras, extras + switches("base", 1))
  tree = Tree(dimensions, node("a", [only("base0", ["y"], leaves("b"))]), rules)
  expect described(tree.fold(0, count_node)) == ["base0=n", "base0=y"]
}

fn expect_right_groups(
  ruled: Ruled,
  empty: Text,
  step: pure fn(Text, Text, Text) -> Text,
  is_long: Bool = false,
) {
  answers = ruled.tree.fold(empty, step)
  groups = answers.groups()
  expected = ruled.editions.map(full => model_edition(ruled.plain, full).fold(empty, step))
  expect groups.map(group => group.answer) == Set.of(expected).keys()
  if groups.size == 1 { expect groups[0].selections == [[]] }

  for Group { answer, selections } in groups {
    for at, full in ruled.editions {
      expect selections.count(each => allows(each, full)) == Int(answer == expected[at])
    }

    for selection in selections {
      own = ruled.editions.filter(full => allows(selection, full))
      expect not own.is_empty() and selection.all(pick => own.any(full => full.has(pick)))
    }

    expect answers.selections(
      answer,
      1 + if is_long { max(selections.size, 100) } else { selections.size },
    ) == selections
    for limit in 0..3 {
      expect is_long or answers.selections(answer, limit) == selections.first_items(limit)
    }
  }
}

test "under rules, each edition is in one selection of its own group, and each pick has an edition" (
  seed: u64,
) {
  expect_right_groups(random_ruled(seed), "", write_node)
  expect_right_groups(random_ruled(seed), "a", checksum)
}

test "under rules, a long group has each of its editions once, and each pick has an edition" {
  set_time_limit(120s)
  var rng = random.new(u64(each(0..4)))
  dimensions = switches("s", 11)
  plain = Tree(dimensions, node("a", List.filled_by(7, _ => random_switching(3, edit rng))))
  rules = List.filled_by(
    3,
    at => requires("r{at}", picks("s{rng.below(11)}=y"), picks("s{rng.below(11)}=n")),
  )
  tree = Tree(dimensions, plain.root, rules)
  expect_right_groups(
    Ruled { plain, tree, editions: model_editions(dimensions, rules) },
    "a",
    checksum,
    is_long: true,
  )
}

test "rules between other dimensions change no group, wherever those are declared" (
  seed: u64,
  other_seed: u64,
) {
  var rng = random.new(other_seed)
  Ruled { plain, tree, .. } = random_ruled(seed)
  own_rules = if rng.below(2) == 0 { copy tree.rules() } else { [] }

  others = List.filled_by(3, at => Dimension { name: "other{at}", options: ["p", "q", "r"] })
  var other_rules = random_rules(others, edit rng), dimensions = copy plain.dimensions()
  while model_editions(others, other_rules).is_empty() { _ = other_rules.pop() }
  for edit rule in other_rules { rule.name.add(" too") }
  for other in others { dimensions.insert(rng.below(dimensions.size + 1), other) }

  expect Tree(dimensions, plain.root, other_rules + own_rules).fold("a", checksum).groups()
    == Tree(plain.dimensions(), plain.root, own_rules).fold("a", checksum).groups()
}
