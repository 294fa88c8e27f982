// A pack is on just if all of its extras are, so a group could name either.
import editions { Answers, Dimension, Part, Rule, Tree, describe, node, only, requires }
import ./samples { all_on, leaves, optional_nodes, switches }

fn pack_rules(pack: Dimension, members: [Dimension]) -> List<Rule> {
  [
    requires("{pack.name} includes", all_on([pack]), all_on(members)),
    requires("{pack.name} applies", all_on(members), all_on([pack])),
  ]
}

// Shares the members out evenly among the packs.
fn even_rules(packs: [Dimension], members: [Dimension]) -> List<Rule> {
  size = members.size / packs.size
  List.filled_by(packs.size, at => pack_rules(packs[at], members[size * at..][..size])).join([])
}

fn discounts(packs: [Dimension]) -> List<Part<Text>> {
  packs.map(pack => only(pack.name, ["y"], leaves("Discount")))
}

fn has_discount(before: Bool, label: Text, inside: Bool) -> Bool {
  before or inside or label == "Discount"
}

// The limit makes a test fail quickly where `groups` would run out of memory.
fn group_sizes<R: Key + Copy + Owned>(answers: Answers<R>) -> List<Int> {
  answers.distinct().map(answer => answers.selections(answer, 100).size)
}

test "twenty packs are named in place of their extras, wherever they're declared" {
  set_time_limit(60s)
  (packs, extras) = (switches("pack", 20), switches("extra", 80))
  first = each(10, 20, 0)
  root = node("Car", discounts(packs) + optional_nodes(extras[..each(0, 80)]))
  tree = Tree(packs[..first] + extras + packs[first..], root, even_rules(packs, extras))
  answers = tree.fold(false, has_discount)
  expect group_sizes(answers) == [1, 20]
  expect answers.groups().map(group => (group.answer, group.selections.size))
    == [(false, 1), (true, 20)]
}

test "so are two packs on either side of their extras" {
  (packs, extras) = (switches("pack", 2), switches("extra", 8))
  tree =
    Tree(packs[..1] + extras + packs[1..], node("Car", discounts(packs)), even_rules(packs, extras))
  expect tree.fold(false, has_discount).groups().map(group => group.selections.map(describe))
    == [["pack0=n, pack1=n"], ["pack0=n, pack1=y", "pack0=y"]]
}
