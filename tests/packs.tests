// A pack is on just if all of its extras are, so a group could name either.
import editions { Answers, Dimension, Part, Rule, Tree, describe, node, only, requires }
import random { Rng }
import ./samples { all_on, drawn, having, leaves, optional_nodes, switches }

fn pack_rules(pack: Dimension, members: [Dimension]) -> List<Rule> {
  [
    requires("{pack.name} includes", all_on([pack]), all_on(members)),
    requires("{pack.name} applies", all_on(members), all_on([pack])),
  ]
}

// Shares the members out evenly among the packs.
fn even_rules(packs: [Dimension], members: [Dimension]) -> List<Rule> {
  size = members.size / packs.size
  List.filled_by(packs.size, at => pack_rules(packs[at], members[size * at..][..size])).join([])
}

fn discounts(packs: [Dimension]) -> List<Part<Text>> {
  packs.map(pack => only(pack.name, ["y"], leaves("Discount")))
}

// The limit makes a test fail quickly where `groups` would run out of memory.
fn group_sizes<R: Key + Copy + Owned>(answers: Answers<R>) -> List<Int> {
  answers.distinct().map(answer => answers.selections(answer, 100).size)
}

test "twenty packs are named in place of their extras, wherever they're declared" {
  set_time_limit(60s)
  (packs, extras) = (switches("pack", 20), switches("extra", 80))
  first = each(10, 20, 0)
  root = node("Car", discounts(packs) + optional_nodes(extras[..each(0, 80)]))
  tree = Tree(packs[..first] + extras + packs[first..], root, even_rules(packs, extras))
  answers = having("Discount", tree)
  expect group_sizes(answers) == [1, 20]
  expect answers.groups().map(group => (group.answer, group.selections.size))
    == [(false, 1), (true, 20)]
}

test "two packs are named in place of the extras that are declared between them" {
  (packs, extras) = (switches("pack", 2), switches("extra", 8))
  tree =
    Tree(packs[..1] + extras + packs[1..], node("Car", discounts(packs)), even_rules(packs, extras))
  expect having("Discount", tree).groups().map(group => group.selections.map(describe))
    == [["pack0=n, pack1=n"], ["pack0=n, pack1=y", "pack0=y"]]
}

type Packing = separate | overlapping | more_than_extras | nested | with_accessories | with_twins

// The dimensions and rules of some packs, with the packs first.
fn packed(packing: Packing, packs: [Dimension], edit rng: Rng) -> (List<Dimension>, List<Rule>) {
  size = 2 + rng.below(3)
  extras = switches("extra", match packing {
    :overlapping => 2 * packs.size
    :more_than_extras => packs.size - 1
    :nested => 4 * packs.size
    else => size * packs.size
  })

  others = switches("other", if packing == :nested { 2 * packs.size } else { extras.size })
  var rules = match packing {
    :overlapping | :more_than_extras =>
      packs.flat_map(pack => pack_rules(pack, drawn(size, copy extras, edit rng)))
    :nested => even_rules(packs, others) + even_rules(others, extras)
    else => even_rules(packs, extras)
  }

  if packing == :with_twins { rules.append(even_rules(others, extras)) }
  if packing == :with_accessories {
    rules.append(even_rules(others, extras).filter(rule => rule.name.ends_with("includes")))
  }

  (packs + extras + others, rules)
}

type Question = any_pack | two_packs | every_pack | best_offer

// A fold counts the discounts and notes any extra, and the root turns that into an answer.
fn ask(question: Question, before: (Int, Bool), label: Text, inside: (Int, Bool)) -> (Int, Bool) {
  if label == "Discount" { return (before.0 + 1, before.1) }
  if label != "Car" { return (before.0, true) }
  match question {
    :any_pack => (0, inside.0 >= 1)
    :two_packs => (0, inside.0 >= 2)
    :every_pack => (0, inside.0 == 7)
    :best_offer => if inside.0 >= 1 { (1, true) } else { inside }
  }
}

test "a group is no longer than naming the packs would make it, however they're declared" {
  set_time_limit(60s)
  var rng = random.new(u64(each(0..4)))
  packs = switches("pack", 7)
  var (dimensions, rules) = packed(each(Packing.all), packs, edit rng)
  extras = dimensions.filter(each => each.name.starts_with("extra"))
  root = node("Car", discounts(packs) + optional_nodes(extras))
  question = each(Question.all)

  // Without the rules, a group has to name the packs.
  plain = Tree(copy dimensions, root).fold((0, false), (a, b, c) => ask(question, a, b, c))
  rng.shuffle(edit dimensions)
  answers = Tree(dimensions, root, rules).fold((0, false), (a, b, c) => ask(question, a, b, c))
  for answer in answers.distinct() {
    selections = answers.selections(answer, 100)
    expect selections.size <= plain.selections(answer, 100).size < 100
    for selection in selections { expect answers.select(selection).distinct() == [answer] }
  }
}
