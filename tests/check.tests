// Building a tree, with and without rules, and the mistakes that are refused.
import editions {
  Alternative, Dimension, Part, Problem, Rule, Tree, choice, forbid, node, only, otherwise,
  requires, when,
}
import random { Rng }
import ./model {
  Ruled, expect_tidy_version, is_correct, is_one_root, model_edition, model_editions, random_ruled,
  random_tree,
}
import ./samples {
  kettle, kettle_root, leaves, market, market_rules, picks, tree_of, write_node, written,
}

test "a misspelled dimension or option is refused" {
  expect tree_of(node("a", [only("plna", ["pro"], [])])) fails :unknown_dimension("plna")
  expect tree_of(node("a", [only("plan", ["por"], [])])) fails :unknown_option("plan", "por")
  expect tree_of(choice("plna", [otherwise(leaves("a"))])) fails :unknown_dimension("plna")
}

test "a misspelling is refused even where nothing reaches it" {
  hidden = only<Text>("plan", ["pro"], [only("plan", ["free"], [only("model", ["mni"], [])])])
  expect tree_of(node("a", [hidden])) fails :unknown_option("model", "mni")
}

test "a forgotten option is refused" {
  expect tree_of(choice("region", [when(["eu", "us"], leaves("a"))])) fails :missing_alternative(
    "region",
    "uk",
  )
  expect tree_of(choice("region", [])) fails :missing_alternative("region", "eu")
}

test "an alternative that lists no options isn't taken for an otherwise" {
  expect tree_of(choice("plan", [
    when(["pro"], leaves("a")),
    when([], leaves("b")),
  ])) fails :missing_alternative("plan", "free")
}

test "a nested choice only has to cover the options that reach it" {
  inner = choice("region", [when(["eu"], leaves("CE")), when(["uk"], leaves("UKCA"))])
  expect tree_of(choice("region", [when(["us"], leaves("UL")), otherwise([inner])])) succeeds
  expect tree_of(choice("region", [
    when(["uk"], leaves("UL")),
    otherwise([inner]),
  ])) fails :missing_alternative("region", "us")
}

fn out_of_reach(part: Part<Text>) -> Part<Text> {
  node("a", [only("plan", ["pro"], [only("plan", ["free"], [part])])])
}

test "a choice that nothing reaches has no options to cover, in any dimension" {
  expect tree_of(out_of_reach(choice("plan", [when(["pro"], leaves("b"))]))) succeeds
  expect tree_of(out_of_reach(choice("region", [when(["eu"], leaves("b"))]))) succeeds
}

test "a choice that nothing reaches may have no alternatives, and the tree can still be folded" {
  tree = tree_of(out_of_reach(choice(each("plan", "region"), [])))
  expect tree.fold("", write_node).distinct() == ["a"]
}

test "an option can't lead to two alternatives" {
  expect tree_of(choice("plan", [
    when(["pro"], leaves("a")),
    when(["free", "pro"], leaves("b")),
  ])) fails :repeated_option("plan", "pro")
  expect tree_of(choice("plan", [
    otherwise(leaves("a")),
    when(["pro"], leaves("b")),
  ])) fails :otherwise_not_last("plan")
}

test "every edition has to have exactly one root" {
  expect tree_of(only("plan", ["pro"], leaves("a"))) fails :not_one_root("plan")
  expect tree_of(choice("plan", [
    otherwise([choice("model", [otherwise(leaves("a b"))])]),
  ])) fails :not_one_root("model")
}

expect "{Problem.missing_alternative("region", "uk")}"
  == "a choice has no alternative for region=uk"

fn with_further(rules: [Rule]) -> Tree<Text> { Tree(market(), node("a"), market_rules() + rules) }

test "rules are read back as they were written, after selecting and refactoring too" {
  tree = with_further([])
  expect tree.rules() == market_rules()
  expect tree.select([("model", "max")]).prune().push_down().rules() == market_rules()
  expect tree.rules()[1]
    == Rule { name: "needs-wifi", selection: [("plan", "pro")], required: [("model", "max")] }
}

test "a misspelled name is refused on either side of a rule" {
  expect with_further([forbid("x", [("region", "usa")])]) fails :unknown_option("region", "usa")
  expect with_further([requires("x", [("plna", "pro")], [])]) fails :unknown_dimension("plna")
  expect with_further([requires("x", [], [("plan", "por")])]) fails :unknown_option("plan", "por")
}

test "two rules can't have one name" {
  expect with_further([forbid("uncertified", [("region", "uk")])]) fails :repeated_rule(
    "uncertified"
  )
}

test "a choice only has to cover the options that some edition brings to it" {
  expect written(kettle().edition(picks("region=uk model=mini plan=free"))) == "Kettle(TypeG)"
  expect written(kettle().edition(picks("region=us model=max plan=pro"))) == "Kettle(Base App)"
  expect Tree(market(), kettle_root(), market_rules()[1..]) fails :missing_alternative(
    "region",
    "us",
  )
}

test "names are still checked in content that the rules put out of reach" {
  hidden = only<Text>("region", ["us"], [only("model", ["mini"], [only("plan", ["por"], [])])])
  expect Tree(market(), node("a", [hidden]), market_rules()) fails :unknown_option("plan", "por")
}

// Makes a slip in about one choice of every `rarity`. Some slips leave a tree that's correct.
fn damage(edit part: Part<Text>, edit rng: Rng, rarity: Int) {
  match edit part {
    :node(_, children) => for edit child in children { damage(edit child, edit rng, rarity) }
    :choice(dimension, alternatives) => {
      for edit alternative in alternatives {
        for edit inner in alternative.parts { damage(edit inner, edit rng, rarity) }
      }

      if rng.below(rarity) == 0 { slip(edit dimension, edit alternatives, edit rng) }
    }
  }
}

fn slip(edit dimension: Text, edit alternatives: List<Alternative<Text>>, edit rng: Rng) {
  name: Text = ["p", "q", "r", "misspelled"][rng.below(4)]
  at = rng.below(alternatives.size)
  match rng.below(8) {
    0 => dimension = name
    1 => alternatives[at].options.push(name)
    2 => _ = alternatives[at].options.pop()
    3 => alternatives[at].is_otherwise = not alternatives[at].is_otherwise
    4 => alternatives[at].parts.push(node("extra"))
    5 => alternatives.reverse()
    6 => _ = alternatives.remove(at)
    else => alternatives.clear()
  }
}

// Returns whether the tree was accepted.
fn expect_right_verdict(dimensions: List<Dimension>, root: Part<Text>, rules: [Rule] = []) -> Bool {
  selections = model_editions(dimensions, rules)
  should_pass = is_correct(root, dimensions, selections) and is_one_root(root)
  tree = Tree(dimensions, root, rules) catch _ {
    expect not should_pass
    return false
  }

  expect should_pass
  texts = tree.fold("", write_node)
  for full in selections {
    expect tree.edition(full) == model_edition(tree, full)
    expect texts.at(full) == written(model_edition(tree, full))
  }

  expect_tidy_version(tree.prune(), tree)
  expect_tidy_version(tree.push_down(), tree)
  true
}

test "a tree is refused just if it has a mistake, and otherwise it works" {
  set_time_limit(120s)
  var rng = random.new(1), accepted = 0, refused = 0
  for seed in 0..2000 {
    tree = random_tree(u64(seed))
    var root = copy tree.root
    damage(edit root, edit rng, 1 + tree.node_count() / 4)
    if root == tree.root { continue }
    if expect_right_verdict(copy tree.dimensions(), root) { accepted += 1 } else { refused += 1 }
  }

  expect accepted > 200 and refused > 200
}

test "under rules, a random tree only has to cover what some edition brings to each choice" {
  set_time_limit(120s)
  var rng = random.new(1), excused = 0, refused = 0
  for seed in 0..1500 {
    Ruled { plain, tree, .. } = random_ruled(u64(seed))
    var root = copy tree.root
    damage(edit root, edit rng, 1 + tree.node_count() / 4)
    if not expect_right_verdict(copy plain.dimensions(), root, tree.rules()) {
      refused += 1
    } else if not is_correct(root, plain.dimensions(), model_editions(plain.dimensions(), [])) {
      excused += 1
    }
  }

  expect excused > 20 and refused > 200
}
