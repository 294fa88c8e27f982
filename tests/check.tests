import editions { Part, Problem, choice, node, only, otherwise, when }
import ./samples { leaves, tree_of, write_node }

test "a misspelled dimension or option is refused" {
  expect tree_of(node("a", [only("plna", ["pro"], [])])) fails :unknown_dimension("plna")
  expect tree_of(node("a", [only("plan", ["por"], [])])) fails :unknown_option("plan", "por")
  expect tree_of(choice("plna", [otherwise(leaves("a"))])) fails :unknown_dimension("plna")
}

test "a misspelling is refused even where nothing reaches it" {
  hidden = only<Text>("plan", ["pro"], [only("plan", ["free"], [only("model", ["mni"], [])])])
  expect tree_of(node("a", [hidden])) fails :unknown_option("model", "mni")
}

test "a forgotten option is refused" {
  expect tree_of(choice("region", [when(["eu", "us"], leaves("a"))])) fails :missing_alternative(
    "region",
    "uk",
  )
  expect tree_of(choice("region", [])) fails :missing_alternative("region", "eu")
}

test "an alternative that lists no options isn't taken for an otherwise" {
  expect tree_of(choice("plan", [
    when(["pro"], leaves("a")),
    when([], leaves("b")),
  ])) fails :missing_alternative("plan", "free")
}

test "a nested choice only has to cover the options that reach it" {
  inner = choice("region", [when(["eu"], leaves("CE")), when(["uk"], leaves("UKCA"))])
  expect tree_of(choice("region", [when(["us"], leaves("UL")), otherwise([inner])])) succeeds
  expect tree_of(choice("region", [
    when(["uk"], leaves("UL")),
    otherwise([inner]),
  ])) fails :missing_alternative("region", "us")
}

fn out_of_reach(part: Part<Text>) -> Part<Text> {
  node("a", [only("plan", ["pro"], [only("plan", ["free"], [part])])])
}

test "a choice that nothing reaches has no options to cover, in any dimension" {
  expect tree_of(out_of_reach(choice("plan", [when(["pro"], leaves("b"))]))) succeeds
  expect tree_of(out_of_reach(choice("region", [when(["eu"], leaves("b"))]))) succeeds
}

test "so it may have no alternatives, and the tree can still be folded" {
  tree = tree_of(out_of_reach(choice(each("plan", "region"), [])))
  expect tree.fold("", write_node).distinct() == ["a"]
}

test "an option can't lead to two alternatives" {
  expect tree_of(choice("plan", [
    when(["pro"], leaves("a")),
    when(["free", "pro"], leaves("b")),
  ])) fails :repeated_option("plan", "pro")
  expect tree_of(choice("plan", [
    otherwise(leaves("a")),
    when(["pro"], leaves("b")),
  ])) fails :otherwise_not_last("plan")
}

test "every edition has to have exactly one root" {
  expect tree_of(only("plan", ["pro"], leaves("a"))) fails :not_one_root("plan")
  expect tree_of(choice("plan", [
    otherwise([choice("model", [otherwise(leaves("a b"))])]),
  ])) fails :not_one_root("model")
}

expect "{Problem.missing_alternative("region", "uk")}"
  == "a choice has no alternative for region=uk"
