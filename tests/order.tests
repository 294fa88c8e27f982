// A fold may ask about dimensions in any order, and a caller mustn't be able to tell which.
import editions { Answers, Tree }
import random
import ../core/answers { answers_of }
import ../core/fold { fold_tree }
import ../core/plan { Plan }
import ../core/space { Space }
import ./model { full_selections, random_selection, random_tree }
import ./samples { write_node }

// Many editions share each of its three answers.
fn checksum(before: Text, label: Text, inside: Text) -> Text {
  ["a", "b", "c"][(Int(before[0]) * 2 + Int(label[0]) + Int(inside[0])) % 3]
}

fn folded_in_random_order(
  tree: Tree<Text>,
  step: pure fn(Text, Text, Text) -> Text,
  seed: u64,
) -> Answers<Text> {
  var rng = random.new(seed), ranks = List.filled_by(tree.dimensions().size, at => Size(at))
  rng.shuffle(edit ranks)
  space = Space(tree.dimensions())
  answers_of(copy space, fold_tree(tree.root, space, Plan { ranks }, "a", step))
}

fn expect_alike(one: Answers<Text>, other: Answers<Text>) {
  expect one == other and other == one
  expect one.distinct() == other.distinct() and one.groups() == other.groups()
  for group in one.groups() {
    expect other.selections(group.answer, 2) == group.selections.first_items(2)
  }
}

test "the order of questions changes nothing that a caller sees" (seed: u64, other_seed: u64) {
  tree = random_tree(seed)
  selection = random_selection(tree.dimensions(), other_seed)
  expect_alike(tree.fold("a", write_node), folded_in_random_order(tree, write_node, other_seed))

  shuffled = folded_in_random_order(tree, checksum, other_seed)
  expect_alike(tree.fold("a", checksum), shuffled)
  expect_alike(tree.select(selection).fold("a", checksum), shuffled.select(selection))
}

test "answers in any order are equal just if each edition's are" (seed: u64, other_seed: u64) {
  tree = random_tree(seed)
  one = folded_in_random_order(tree, checksum, seed)
  other = folded_in_random_order(
    tree,
    (before, label, inside) => if before + label + inside == "abc" {
      "a"
    } else {
      checksum(before, label, inside)
    },
    other_seed,
  )
  expect (one == other)
    == full_selections(tree.dimensions()).all(full => one.at(full) == other.at(full))
}
