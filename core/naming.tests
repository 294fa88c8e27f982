import ./space { Dimension }

// The diagram of three levels with these eight answers. Here a is true, b is false and ? is a gap.
fn with_gaps(answers: Str, order: Order) -> Diagram<Bool?> {
  var row = Diagram.constant(0)
  for level in 0..3 {
    row = combine(row, Diagram.by_option(level, [0, 1]), order, (a, b) => a * 2 + b)
  }

  row.map(at => if answers[at] == '?' { none } else { some(answers[at] == 'a') })
}

test "a level is left out if the others tell the answers apart, in any order of questions" {
  (answers, needed) = each(
    ("a?a??a?a", ""),   // One answer needs no question.
    ("ab?ba?ab", "2"),  // The others only lead to gaps.
    ("a??????b", "0"),  // Any level would do, so it's the first.
    ("a??b?b?b", "2"),  // The last can stand in for the first two.
    ("a????bbb", "0"),  // The first can stand in for the last two.
    ("abbb????", "1 2"),
  )
  order = each(Order.declared(), Order.starting_with([1, 2, 0], 3))
  space = Space(List.filled_by(3, at => Dimension { name: "s{at}", options: ["n", "y"] }))
  condition = Naming(space, order).short_condition(with_gaps(answers, order))
  expect condition.levels().keys().sorted().map(level => "{level}").join(" ") == needed
  for at, answer in answers.bytes {
    expect answer == '?'
      or condition.diagram.answer([at / 4, at / 2 % 2, at % 2]) == (answer == 'a')
  }
}
