import editions { Part, choice, node, only, otherwise, when }
import ./model { expect_tidy_version, random_tree }
import ./samples { leaves, outline, tree_of }

fn pruned(part: Part<Text>) -> Text { outline(tree_of(node("doc", [part])).prune()) }

test "an alternative that an outer choice rules out is removed" {
  mark = choice("region", [
    when(["eu"], leaves("CE")),
    when(["uk"], leaves("UKCA")),
    when(["us"], leaves("UL")),
  ])
  expect pruned(only("region", ["eu", "uk"], [node("mark", [mark])]))
    == "doc(region<eu,uk: mark(region<eu: CE | uk: UKCA>) | us:>)"
  expect pruned(only("region", ["us"], [node("mark", [mark])]))
    == "doc(region<eu,uk: | us: mark(UL)>)"
}

test "a choice whose alternatives are all equal is removed" {
  expect pruned(choice("plan", [when(["pro"], leaves("a b")), otherwise(leaves("a b"))]))
    == "doc(a b)"
  expect pruned(only("plan", ["pro"], [])) == "doc"
}

test "so is one whose alternatives only become equal" {
  expect pruned(only("plan", ["pro"], [only("plan", ["free"], leaves("a"))])) == "doc"
}

test "so is one whose equal alternatives ask about its own dimension again" {
  heat = node("heat", [choice("region", [when(["us"], leaves("F")), otherwise(leaves("C"))])])
  expect pruned(choice("region", [when(["eu"], [heat]), otherwise([heat])]))
    == "doc(heat(region<eu,uk: C | us: F>))"
}

test "alternatives are equal however their inner choices were written" {
  one = choice("region", [when(["us"], leaves("F")), otherwise(leaves("C"))])
  other = choice("region", [
    when(["uk"], leaves("C")),
    when(["eu"], leaves("C")),
    when(["us"], leaves("F")),
  ])
  expect pruned(choice("plan", [when(["pro"], [one]), otherwise([other])]))
    == "doc(region<eu,uk: C | us: F>)"
}

test "pruning a random tree tidies it and changes no edition" (seed: u64) {
  tree = random_tree(seed)
  expect tree.prune().dimensions() == tree.dimensions()
  expect_tidy_version(tree.prune(), tree)
}
