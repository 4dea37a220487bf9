test "a group holds just what was put in it" (orders: List<OrderId>, order: OrderId) {
  group = Group.of(orders)
  expect group.has(order) == orders.has(order)
  expect group.members() == Set.of(orders).keys().sorted()
  expect group.size() == Set.of(orders).size
  expect group.without(order) == Group.of(orders.filter(other => other != order))
}

test "a run's orders are numbered from 0" {
  expect Group.first(0) == nobody
  expect Group.first(6) == Group.of([0, 1, 2, 3, 4, 5])
}
