fn sum_of_bits(count: Size) -> Diagram<Int> {
  var sum = Diagram.constant(0)
  for level in 0..count {
    sum = combine(sum, Diagram.by_option(level, [0, 1]), Order.declared(), (a, b) => a + b)
  }

  sum
}

test "a sum over 64 dimensions has a node for each subtotal at each level" {
  sum = sum_of_bits(64)
  expect sum.nodes.size == 65 * 66 / 2
  expect sum.answer(List.filled_by(64, level => Size(level % 2))) == 32
}

test "a question whose outcomes are equal isn't asked" {
  bit = Diagram.by_option(0, [0, 1])
  expect Diagram.by_option(0, [7, 7, 7]) == Diagram.constant(7)
  expect combine(bit, bit, Order.declared(), (a, b) => a - b) == Diagram.constant(0)
}

test "diagrams that give the same answers are equal, however they were made" {
  tens = Diagram.by_option(0, [10, 20, 10])
  ones = Diagram.by_option(1, [1, 2])
  expect combine(tens, ones, Order.declared(), (a, b) => a + b)
    == combine(ones, tens, Order.declared(), (a, b) => a + b)
}

test "answers that no options lead to together are never joined" {
  quotient = combine(
    Diagram.by_option(0, [1, 2]),
    Diagram.by_option(0, [2, 1]),
    Order.declared(),
    (a, b) => 6 / (a - b),
  )
  expect quotient.answer([0]) == -6 and quotient.answer([1]) == 6
}

// The diagram of three levels whose eight answers are the bits of a number.
fn truth_table(bits: Int, order: Order) -> Diagram<Int> {
  var row = Diagram.constant(0)
  for level in 0..3 {
    row = combine(row, Diagram.by_option(level, [0, 1]), order, (a, b) => a * 2 + b)
  }

  row.map(at => (bits >> at) & 1)
}

test "diagrams in different orders agree just if they give the same answers" {
  reordered = List.filled_by(256, bits => truth_table(bits, Order.starting_with([1, 2, 0], 3)))

  for bits in 0..256 {
    declared = truth_table(bits, Order.declared())
    for other_bits, other in reordered {
      expect declared.agrees_with(other) == (bits == other_bits)
    }
  }
}

test "a level is a pack just if no two editions differ in it alone, in any order of questions" {
  order = each(Order.declared(), Order.starting_with([1, 2, 0], 3))
  for bits in 1..256 {
    editions = List.filled_by(8, at => at).filter(at => ((bits >> at) & 1) == 1)
    packs = packs_of(truth_table(bits, order).map(bit => bit == 1), order, 3)
    for level in 0..3 {
      expect packs.has(level) == not editions.any(at => editions.has(at ^ (4 >> level)))
    }
  }
}
