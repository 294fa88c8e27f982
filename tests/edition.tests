import editions { Edition, Tree, choice, node, only, otherwise, when }
import ./model { full_selections, model_edition, random_tree }
import ./samples { leaves, tree_of, written }

fn manual() -> Tree<Text> {
  tree_of(node("manual", [
    choice("region", [when(["us"], leaves("120V")), otherwise(leaves("230V"))]),
    only("plan", ["pro"], leaves("timer app")),
    node("heat", [
      choice("region", [when(["eu", "uk"], leaves("100C")), when(["us"], leaves("212F"))]),
    ]),
  ]))
}

test "choices of the same name switch together" {
  expect written(manual().edition([("region", "us"), ("model", "max"), ("plan", "free")]))
    == "manual(120V heat(212F))"
  expect written(manual().edition([("plan", "pro"), ("model", "max"), ("region", "uk")]))
    == "manual(230V timer app heat(100C))"
}

test "an edition needs a full selection" {
  expect manual().edition([("region", "us"), ("model", "max")]) fails :undecided("plan")
  expect manual().edition([("color", "red")]) fails :unknown_dimension("color")
}

test "a tree without dimensions has one edition" {
  expect Tree([], node(1, [node(2)])).edition([])
    == Edition { label: 1, children: [Edition { label: 2 }] }
}

test "every edition of a random tree is the model's" (seed: u64) {
  tree = random_tree(seed)
  for full in full_selections(tree.dimensions()) {
    expect tree.edition(full) == model_edition(tree, full)
  }
}
