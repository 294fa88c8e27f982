// Folding a tree, with and without rules, and comparing the answers.
import editions {
  Answers, Pick, Rule, Selection, Tree, choice, forbid, node, only, otherwise, requires, when,
}
import random
import ./model {
  Ruled, allows, full_selections, model_edition, random_ruled, random_selection, random_tree,
  random_wide_tree,
}
import ./samples {
  add_up, checksum, count_node, kettle, market, note_steps, picks, price_list, switches, write_node,
  written,
}

test "a fold gives each edition's own answer" (seed: u64) {
  tree = random_tree(seed)
  texts = tree.fold("", write_node)
  for full in full_selections(tree.dimensions()) {
    expected = written(model_edition(tree, full))
    expect texts.at(full) == expected
    expect tree.edition(full).fold("", write_node) == expected
  }

  expect tree.push_down().fold("", write_node) == texts
}

test "folding then selecting agrees with selecting then folding" (seed: u64, other_seed: u64) {
  tree = random_tree(seed)
  selection = random_selection(tree.dimensions(), other_seed)
  expect tree.fold("", write_node).select(selection) == tree.select(selection).fold("", write_node)
}

test "a fold covers 2^64 editions without listing them" {
  prices = price_list(64).fold(0, add_up)
  order: List<Pick> = List.filled_by(64, at => ("extra{at}", if at < 5 { "y" } else { "n" }))
  expect prices.at(order) == 105
  expect prices.select(order[..9]).at(order[9..]) == 105
  expect prices.select([("extra0", "maybe")]) fails :unknown_option("extra0", "maybe")
  expect prices.at(order[1..]) fails :undecided("extra0")
}

test "a step never sees a mixture of alternatives that no edition has" {
  first = choice("plan", [when(["free"], [node(1)]), otherwise([node(2)])])
  second = choice("plan", [when(["free"], [node(2)]), otherwise([node(1)])])
  unreachable = only("plan", ["pro"], [node(5, [only("plan", ["free"], [node(0)])])])
  answers = Tree(market(), node(9, [first, second, unreachable])).fold(0, (before, label, _) => {
    if before == label { panic("no edition has a label twice in a row, or a 0") }
    label
  })

  expect answers.at([("region", "eu"), ("model", "max"), ("plan", "pro")]) == 9
}

test "in a random tree, a step only gets what some edition gives it" (seed: u64) {
  tree = random_tree(seed)
  var steps = Set<(Text, Text, Text)>(), texts = Set<Text>()
  for full in full_selections(tree.dimensions()) {
    texts.add(note_steps([model_edition(tree, full)], edit steps))
  }

  answers = tree.fold("", (before, label, inside) => {
    if not steps.has((before, label, inside)) { panic("no edition takes this step") }
    write_node(before, label, inside)
  })

  expect answers.distinct() == texts.keys()
}

test "answers aren't equal if they're for different editions" {
  answers = Tree(switches("s", 1), node("manual")).fold("a", checksum)
  expect answers.select([("s0", "y")]) != answers.select([("s0", "n")])
}

test "random trees with 60 dimensions agree with the model on sample editions" {
  seed = u64(each(0..20))
  tree = random_wide_tree(seed)
  (pushed, answers) = (tree.push_down(), tree.fold("a", checksum))
  expect pushed.fold("a", checksum) == answers

  var rng = random.new(seed)
  for _ in 0..20 {
    full: Selection =
      tree.dimensions().map(each => (each.name, each.options[rng.below(each.options.size)]))
    expected = model_edition(tree, full)
    expect pushed.select(full[..30]).edition(full[30..]) == expected
    expect answers.at(full) == expected.fold("a", checksum)
  }

  for answer in answers.distinct() {
    for selection in answers.selections(answer, 3) {
      expect tree.select(selection).fold("a", checksum).distinct() == [answer]
    }
  }
}

test "a fold's answers all belong to editions" {
  expect kettle().fold(0, count_node).distinct() == [2, 3]
  has_no_app = kettle().fold(false, (before, label, inside) => {
    if label == "NoApp" { panic("no edition has that") }
    before or inside
  })

  expect has_no_app.distinct() == [false]
}

test "under rules, a step only gets what an edition gives it, and answers follow their editions" (
  seed: u64,
) {
  Ruled { plain, tree, editions } = random_ruled(seed)
  var steps = Set<(Text, Text, Text)>(), texts = Set<Text>()
  for full in editions {
    texts.add(note_steps([model_edition(plain, full)], edit steps))
  }

  answers = tree.fold("", (before, label, inside) => {
    if not steps.has((before, label, inside)) { panic("no edition takes this step") }
    write_node(before, label, inside)
  })

  expect answers.distinct() == texts.keys()
  for full in full_selections(plain.dimensions()) {
    if editions.has(full) {
      expect answers.at(full) == written(model_edition(plain, full))
    } else {
      expect answers.at(full) fails :forbidden(_)
    }
  }
}

test "under rules, folding then selecting agrees with selecting then folding" (
  seed: u64,
  other_seed: u64,
) {
  Ruled { plain, tree, editions } = random_ruled(seed)
  selection = random_selection(plain.dimensions(), other_seed)
  answers = tree.fold("", write_node)
  expect tree.push_down().fold("", write_node) == answers

  if editions.any(full => allows(selection, full)) {
    (one, other) = (answers.select(selection), tree.select(selection).fold("", write_node))
    expect one == other and one.groups() == other.groups()
  } else {
    expect answers.select(selection) fails :forbidden(_)
  }
}

test "answers are equal just if their editions are, whichever rules and picks led to those" {
  uncertified = forbid("uncertified", picks("region=us model=mini"))
  expect counted([uncertified]) != counted([])
  expect counted([uncertified]) != counted([forbid("uncertified", picks("region=uk model=mini"))])
  expect counted([uncertified])
    == counted([requires("big", picks("region=us"), picks("model=max"))])
  expect counted([uncertified]).select(picks("region=us"))
    == counted([]).select(picks("region=us model=max"))
}

fn counted(rules: List<Rule>) -> Answers<Int> {
  Tree(market(), node("a"), rules).fold(0, count_node)
}

test "an edition's answer may itself be none" {
  unknown: Int? = none
  answers = kettle().fold(unknown, (before, _, _) => before)
  expect answers.distinct() == [none] and answers.at(picks("region=eu model=mini")) is none
}
