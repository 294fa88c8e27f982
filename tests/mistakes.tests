// Random trees that may have mistakes in them, against a model of which trees are correct.
import editions { Alternative, Dimension, Part, Rule, Tree, node }
import random { Rng }
import ./model {
  Ruled, expect_tidy_version, is_correct, is_one_root, model_edition, model_editions, random_ruled,
  random_tree,
}
import ./samples { write_node, written }

// Makes a slip in about one choice of every `rarity`. Some slips leave a tree that's correct.
fn damage(edit part: Part<Text>, edit rng: Rng, rarity: Int) {
  match edit part {
    :node(_, children) => for edit child in children { damage(edit child, edit rng, rarity) }
    :choice(dimension, alternatives) => {
      for edit alternative in alternatives {
        for edit inner in alternative.parts { damage(edit inner, edit rng, rarity) }
      }

      if rng.below(rarity) == 0 { slip(edit dimension, edit alternatives, edit rng) }
    }
  }
}

fn slip(edit dimension: Text, edit alternatives: List<Alternative<Text>>, edit rng: Rng) {
  name: Text = ["p", "q", "r", "misspelled"][rng.below(4)]
  at = rng.below(alternatives.size)
  match rng.below(8) {
    0 => dimension = name
    1 => alternatives[at].options.push(name)
    2 => _ = alternatives[at].options.pop()
    3 => alternatives[at].is_otherwise = not alternatives[at].is_otherwise
    4 => alternatives[at].parts.push(node("extra"))
    5 => alternatives.reverse()
    6 => _ = alternatives.remove(at)
    else => alternatives.clear()
  }
}

// Returns whether the tree was accepted.
fn expect_right_verdict(dimensions: List<Dimension>, root: Part<Text>, rules: [Rule] = []) -> Bool {
  selections = model_editions(dimensions, rules)
  should_pass = is_correct(root, dimensions, selections) and is_one_root(root)
  tree = Tree(dimensions, root, rules) catch _ {
    expect not should_pass
    return false
  }

  expect should_pass
  texts = tree.fold("", write_node)
  for full in selections {
    expect tree.edition(full) == model_edition(tree, full)
    expect texts.at(full) == written(model_edition(tree, full))
  }

  expect_tidy_version(tree.prune(), tree)
  expect_tidy_version(tree.push_down(), tree)
  true
}

test "a tree is refused just if it has a mistake, and otherwise it works" {
  set_time_limit(120s)
  var rng = random.new(1), accepted = 0, refused = 0
  for seed in 0..2000 {
    tree = random_tree(u64(seed))
    var root = copy tree.root
    damage(edit root, edit rng, 1 + tree.node_count() / 4)
    if root == tree.root { continue }
    if expect_right_verdict(copy tree.dimensions(), root) { accepted += 1 } else { refused += 1 }
  }

  expect accepted > 200 and refused > 200
}

test "under rules, it only has to cover what some edition brings to each choice" {
  set_time_limit(120s)
  var rng = random.new(1), excused = 0, refused = 0
  for seed in 0..1500 {
    Ruled { plain, tree, .. } = random_ruled(u64(seed))
    var root = copy tree.root
    damage(edit root, edit rng, 1 + tree.node_count() / 4)
    if not expect_right_verdict(copy plain.dimensions(), root, tree.rules()) {
      refused += 1
    } else if not is_correct(root, plain.dimensions(), model_editions(plain.dimensions(), [])) {
      excused += 1
    }
  }

  expect excused > 20 and refused > 200
}
