// Helpers for writing trees and rules, and for reading their editions and answers.
import editions {
  Alternative, Answers, Dimension, Edition, Part, Rule, Selection, Tree, choice, describe, forbid,
  node, only, otherwise, requires, when,
}
import random { Rng }
import ../core/answers { answers_of }
import ../core/attempt { Attempt }
import ../core/fold { fold_within }
import ../core/order { Order }
import ../core/space { Space }

pub fn market() -> List<Dimension> {
  [
    Dimension { name: "region", options: ["eu", "uk", "us"] },
    Dimension { name: "model", options: ["mini", "max"] },
    Dimension { name: "plan", options: ["free", "pro"] },
  ]
}

// Just these dimensions of the market, as in "region plan".
pub fn declaring(names: Str) -> List<Dimension> {
  market().filter(each => names.words().has(each.name))
}

// These leave 8 of the market's 12 combinations.
pub fn market_rules() -> List<Rule> {
  [
    forbid("uncertified", [("region", "us"), ("model", "mini")]),
    requires("needs-wifi", [("plan", "pro")], [("model", "max")]),
  ]
}

// Its mini has no plug for the US.
pub fn kettle_root() -> Part<Text> {
  plugs = [when(["eu"], leaves("Schuko")), when(["uk"], leaves("TypeG"))]
  power =
    choice("model", [when(["mini"], [choice("region", plugs)]), when(["max"], leaves("Base"))])
  app = choice("model", [when(["mini"], leaves("NoApp")), when(["max"], leaves("App"))])
  node("Kettle", [power, only("plan", ["pro"], [app])])
}

pub fn kettle(further: [Rule] = []) -> Tree<Text> {
  Tree(market(), kettle_root(), market_rules() + further)
}

// Reads a selection such as "region=eu model=mini".
pub fn picks(words: Str) -> Selection {
  words.words().map(word => {
    (name, option) = word.cut('=')
    (copy name, copy (option else panic("a pick has an option")))
  })
}

// Writes the options that are open, as in "eu uk, mini, free".
pub fn open_options(tree: Tree<Text>) -> Text {
  tree.dimensions().map(each => each.options.join(" ")).join(", ")
}

pub fn switches(prefix: Str, count: Size) -> List<Dimension> {
  List.filled_by(count, at => Dimension { name: "{prefix}{at}", options: ["n", "y"] })
}

// A node for each of these switches, which is there if it's on.
pub fn optional_nodes(dimensions: [Dimension]) -> List<Part<Text>> {
  dimensions.map(each => only(each.name, ["y"], leaves(each.name)))
}

pub fn all_on(dimensions: [Dimension]) -> Selection { dimensions.map(each => (each.name, "y")) }

// The rule that one switch can only be on if another is.
pub fn needs(name: Str, switch: Str, other: Str) -> Rule {
  requires(name, picks("{switch}=y"), picks("{other}=y"))
}

// Each of s1 to s99 needs its parent, which has `fan` children, or is drawn at random.
pub fn feature_rules(fan: Size?, edit rng: Rng) -> List<Rule> {
  List.filled_by(99, at => {
    parent = if fan is some(children) { at / children } else { rng.below(at + 1) }
    needs("r{at}", "s{at + 1}", "s{parent}")
  })
}

pub fn drawn(count: Size, take dimensions: List<Dimension>, edit rng: Rng) -> List<Dimension> {
  rng.shuffle(edit dimensions)
  dimensions[..count]
}

pub fn by_plan(free: List<Part<Text>>, pro: List<Part<Text>>) -> Part<Text> {
  choice("plan", [when(["free"], free), otherwise(pro)])
}

pub fn by_model(mini: Str, max: Str) -> Part<Text> {
  choice("model", [when(["mini"], leaves(mini)), otherwise(leaves(max))])
}

pub fn tree_of(root: Part<Text>) -> Tree<Text> { Tree(market(), root) }

// A node without children for each word.
pub fn leaves(words: Str) -> List<Part<Text>> { words.words().map(word => node<Text>(word)) }

// Writes an edition as in "a(b c)".
pub fn written(edition: Edition<Text>) -> Text {
  if edition.children.is_empty() { return edition.label }
  "{edition.label}({edition.children.map(written).join(" ")})"
}

// Writes a tree with its choices, as in "a(plan<free: b | pro: c d>)".
pub fn outline(tree: Tree<Text>) -> Text { outline_parts([tree.root]) }

fn outline_parts(parts: [Part<Text>]) -> Text {
  parts
    .map(part => match part {
      :node(label, []) => label
      :node(label, children) => "{label}({outline_parts(children)})"
      :choice(dimension, alternatives) =>
        "{dimension}<{alternatives.map(outline_alternative).join(" | ")}>"
    })
    .join(" ")
}

fn outline_alternative(alternative: Alternative<Text>) -> Text {
  "{alternative.options.join(",")}: {outline_parts(alternative.parts)}".trim()
}

// Writes each group's selections, as in "region=eu, plan=pro; region=us".
pub fn described<R: Key + Copy + Owned>(answers: Answers<R>) -> List<Text> {
  answers.groups().map(group => group.selections.map(describe).join("; "))
}

// Whether each edition has a node with this label.
pub fn having(wanted: Str, tree: Tree<Text>) -> Answers<Bool> {
  tree.fold(false, (before, label, inside) => before or inside or label == wanted)
}

// A fold that writes an edition just as `written` does.
pub fn write_node(before: Text, label: Text, inside: Text) -> Text {
  own = if inside.is_empty() { label } else { "{label}({inside})" }
  if before.is_empty() { own } else { "{before} {own}" }
}

pub fn count_node(before: Int, _label: Text, inside: Int) -> Int { before + 1 + inside }

// A price of 100, with extras that cost 1 each and can be ordered in any combination.
pub fn price_list(extras: Size) -> Tree<Int> {
  dimensions = switches("extra", extras)
  Tree(dimensions, node(100, dimensions.map(each => only(each.name, ["y"], [node(1)]))))
}

pub fn add_up(before: Int, price: Int, inside: Int) -> Int { before + price + inside }

// Folds some siblings with `write_node`, and notes the arguments of each step.
pub fn note_steps(siblings: [Edition<Text>], edit steps: Set<(Text, Text, Text)>) -> Text {
  var before = ""
  for each in siblings {
    inside = note_steps(each.children, edit steps)
    steps.add((before, each.label, inside))
    before = write_node(before, each.label, inside)
  }

  before
}

// Many editions share each of its three answers.
pub fn checksum(before: Text, label: Text, inside: Text) -> Text {
  ["a", "b", "c"][(Int(before[0]) * 2 + Int(label[0]) + Int(inside[0])) % 3]
}

// Folds from "a", with a diagram that asks about the dimensions in a random order.
pub fn folded_in_random_order(
  tree: Tree<Text>,
  step: pure fn(Text, Text, Text) -> Text,
  seed: u64,
  rules: [Rule] = [],
) -> Answers<Text> {
  var rng = random.new(seed), levels = List.filled_by(tree.dimensions().size, at => Size(at))
  rng.shuffle(edit levels)
  space = Space(tree.dimensions()).with_rules(rules)
  order = Order.starting_with(levels, levels.size)
  answers_of(copy space, fold_within(tree.root, space, Attempt { order }, "a", step), order)
}

// No caller could tell these apart.
pub fn expect_alike(one: Answers<Text>, other: Answers<Text>) {
  expect one == other and other == one
  expect one.distinct() == other.distinct() and one.groups() == other.groups()
  for group in one.groups() {
    expect other.selections(group.answer, 2) == group.selections.first_items(2)
  }
}
