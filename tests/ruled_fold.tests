// Folding a tree that has rules.
import editions { Answers, Rule, Tree, forbid, node, requires }
import ./model { Ruled, allows, full_selections, model_edition, random_ruled, random_selection }
import ./samples { count_node, kettle, market, note_steps, picks, write_node, written }

test "a fold's answers all belong to editions" {
  expect kettle().fold(0, count_node).distinct() == [2, 3]
  has_no_app = kettle().fold(false, (before, label, inside) => {
    if label == "NoApp" { panic("no edition has that") }
    before or inside
  })

  expect has_no_app.distinct() == [false]
}

test "a step only gets what some edition gives it, and answers follow their first editions" (
  seed: u64,
) {
  Ruled { plain, tree, editions } = random_ruled(seed)
  var steps = Set<(Text, Text, Text)>(), texts = Set<Text>()
  for full in editions {
    texts.add(note_steps([model_edition(plain, full)], edit steps))
  }

  answers = tree.fold("", (before, label, inside) => {
    if not steps.has((before, label, inside)) { panic("no edition takes this step") }
    write_node(before, label, inside)
  })

  expect answers.distinct() == texts.keys()
  for full in full_selections(plain.dimensions()) {
    if editions.has(full) {
      expect answers.at(full) == written(model_edition(plain, full))
    } else {
      expect answers.at(full) fails :forbidden(_)
    }
  }
}

test "under rules, folding then selecting agrees with selecting then folding" (
  seed: u64,
  other_seed: u64,
) {
  Ruled { plain, tree, editions } = random_ruled(seed)
  selection = random_selection(plain.dimensions(), other_seed)
  answers = tree.fold("", write_node)
  expect tree.push_down().fold("", write_node) == answers

  if editions.any(full => allows(selection, full)) {
    (one, other) = (answers.select(selection), tree.select(selection).fold("", write_node))
    expect one == other and one.groups() == other.groups()
  } else {
    expect answers.select(selection) fails :forbidden(_)
  }
}

test "answers are equal just if their editions are, whichever rules and picks led to those" {
  uncertified = forbid("uncertified", picks("region=us model=mini"))
  expect counted([uncertified]) != counted([])
  expect counted([uncertified]) != counted([forbid("uncertified", picks("region=uk model=mini"))])
  expect counted([uncertified])
    == counted([requires("big", picks("region=us"), picks("model=max"))])
  expect counted([uncertified]).select(picks("region=us"))
    == counted([]).select(picks("region=us model=max"))
}

fn counted(rules: List<Rule>) -> Answers<Int> {
  Tree(market(), node("a"), rules).fold(0, count_node)
}

test "an edition's answer may itself be none" {
  unknown: Int? = none
  answers = kettle().fold(unknown, (before, _, _) => before)
  expect answers.distinct() == [none] and answers.at(picks("region=eu model=mini")) is none
}
