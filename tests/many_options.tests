// What a choice costs grows with its dimension's options, and not with their square. A call that
// searches a list for each option runs past the limit that a test has on its steps.
import editions { Dimension, Rule, Tree, forbid, node, only }
import ./samples { count_node, leaves, picks }

type Call = fold | select | prune | push_down | rebuild

test "each call copes with choices that list 60,000 options, with or without rules" {
  store = Dimension { name: "store", options: List.filled_by(60_000, at => "store{at}") }
  language = Dimension { name: "language", options: ["en", "fr"] }
  rules = each(List<Rule>(), [forbid("english", picks("store=store0 language=fr"))])
  offer = only<Text>("store", store.options[30_000..], [
    node("offer", [only("store", ["store59999"], leaves("gift"))]),
  ])
  tree = Tree([store, language], node("Flyer", [offer]), rules).prune()

  made = match each(Call.all) {
    :fold => tree
    :select => tree.select(picks("language=en"))
    :prune => tree.prune()
    :push_down => tree.push_down()
    :rebuild => Tree(tree.dimensions(), tree.root, tree.rules())
  }

  expect made.fold(0, count_node).distinct() == [1, 2, 3]
}
