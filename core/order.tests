// The four levels, from the first in an order to the last.
fn sequence(order: Order) -> List<Size> {
  List.filled_by(4, level => Size(level)).sorted_by(level => order.rank(level))
}

test "the levels that an order doesn't start with follow as they were declared" {
  expect sequence(Order.starting_with([3, 1], 4)) == [3, 1, 0, 2]
}

test "the declared order is kept for levels that it already has in sequence" {
  expect Order.keeping([1, 3], 4) == Order.declared()
  expect sequence(Order.keeping([3, 1], 4)) == [3, 1, 0, 2]
}

test "levels that move to the end of an order keep their sequence" {
  expect sequence(Order.starting_with([3, 1], 4).ending_with(Set.of([0, 3]), 4)) == [1, 2, 3, 0]
}

test "the declared order is equal to itself, however it was made" {
  expect Order.starting_with([0, 1], 4) == Order.declared()
  expect Order.starting_with([3], 4).ending_with(Set.of([3]), 4) == Order.declared()
}
