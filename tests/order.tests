// A fold may ask about dimensions in any order, and a caller mustn't be able to tell which.
import ./model { Ruled, full_selections, random_ruled, random_selection, random_tree }
import ./samples { checksum, expect_alike, folded_in_random_order, write_node }

test "the order of questions changes nothing that a caller sees" (seed: u64, other_seed: u64) {
  tree = random_tree(seed)
  selection = random_selection(tree.dimensions(), other_seed)
  expect_alike(tree.fold("a", write_node), folded_in_random_order(tree, write_node, other_seed))

  shuffled = folded_in_random_order(tree, checksum, other_seed)
  expect_alike(tree.fold("a", checksum), shuffled)
  expect_alike(tree.select(selection).fold("a", checksum), shuffled.select(selection))
}

test "under rules, the order of questions changes nothing that a caller sees" (
  seed: u64,
  other_seed: u64,
) {
  Ruled { plain, tree, .. } = random_ruled(seed)
  expect_alike(
    tree.fold("a", write_node),
    folded_in_random_order(plain, write_node, other_seed, tree.rules()),
  )
  expect_alike(
    tree.fold("a", checksum),
    folded_in_random_order(plain, checksum, other_seed, tree.rules()),
  )
}

test "answers in any order are equal just if each edition's are" (seed: u64, other_seed: u64) {
  tree = random_tree(seed)
  one = folded_in_random_order(tree, checksum, seed)
  other = folded_in_random_order(
    tree,
    (before, label, inside) => if before + label + inside == "abc" {
      "a"
    } else {
      checksum(before, label, inside)
    },
    other_seed,
  )
  expect (one == other)
    == full_selections(tree.dimensions()).all(full => one.at(full) == other.at(full))
}
