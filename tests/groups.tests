import editions { Group, Tree, choice, describe, node, only, otherwise, when }
import ./model { allows, full_selections, model_edition, random_selection, random_tree }
import ./samples { add_up, market, picks, price_list, write_node, written }

test "answers are grouped by the selections that lead to them" {
  shipping = choice("region", [when(["uk"], [node(15)]), otherwise([node(5)])])
  prices = Tree(market(), node(100, [shipping, only("plan", ["pro"], [node(10)])])).fold(0, add_up)
  expect prices.groups().map(group => "{group.answer}: {group.selections.map(describe).join("; ")}")
    == [
      "105: region=eu|us, plan=free",
      "115: region=eu|us, plan=pro; region=uk, plan=free",
      "125: region=uk, plan=pro",
    ]
  expect prices.selections(115, 1).map(describe) == ["region=eu|us, plan=pro"]
  expect prices.selections(115, 0).is_empty() and prices.selections(1, 9).is_empty()
}

test "an answer that all editions share needs no picks" {
  tree = Tree(market(), node(1, [only("plan", ["pro"], [node(5), node(-5)])]))
  expect tree.fold(0, add_up).groups() == [Group { answer: 1, selections: [[]] }]
  expect describe([]) == "every edition"
}

test "a selection is described by dimension, in the order of its picks" {
  expect describe(picks("region=us plan=pro region=eu")) == "region=us|eu, plan=pro"
}

test "each edition is in exactly one group, that of its own answer" (seed: u64, other_seed: u64) {
  tree = random_tree(seed)
  selection = random_selection(tree.dimensions(), other_seed)
  answers = tree.fold("", write_node).select(selection)
  groups = answers.groups()
  var expected = List<Text>()
  for full in full_selections(tree.dimensions()).filter(each => allows(selection, each)) {
    own = written(model_edition(tree, full))
    expected.push_unique(own)
    for group in groups {
      expect group.selections.count(each => allows(each, full)) == Int(group.answer == own)
    }
  }

  expect groups.map(group => group.answer) == expected and answers.distinct() == expected
  for group in groups {
    expect answers.selections(group.answer, group.selections.size + 1) == group.selections
    for limit in 0..3 {
      expect answers.selections(group.answer, limit) == group.selections.first_items(limit)
    }
  }
}

test "the answers of 2^64 editions can be explored" {
  prices = price_list(64).fold(0, add_up)
  expect prices.distinct() == List.filled_by(65, extras => 100 + extras)
  expect prices.selections(164, 9).size == 1
  expect prices.selections(132, 3).map(order => prices.at(order)) == [132, 132, 132]
}

test "a group names just the dimensions that have a bearing on its answer" (seed: u64) {
  tree = random_tree(seed)
  editions =
    full_selections(tree.dimensions()).map(full => (copy full, written(model_edition(tree, full))))
  for group in tree.fold("", write_node).groups() {
    members = editions.filter(each => each.1 == group.answer).map(each => each.0)
    for dimension in tree.dimensions() {
      // Without a bearing, members that agree on the other dimensions come with every option.
      alike = members.group_by(full => full.filter(pick => pick.0 != dimension.name))
      expect group.selections.any(selection => selection.any(pick => pick.0 == dimension.name))
        == alike.any((_, fulls) => fulls.size < dimension.options.size)
    }
  }
}
