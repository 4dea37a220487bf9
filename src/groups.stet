// Subsets of a run's orders.

pub const max_orders = 6
pub const max_groups = 1 << max_orders

// An order's position in its run.
pub type OrderId = Int where 0 <= it < max_orders
pub type OrderCount = Int where 0 <= it <= max_orders
pub type GroupIndex = Int where 0 <= it < max_groups

// The index has a bit for each order, so it's also the group's position in a table of groups.
pub data Group { index: GroupIndex }

pub const nobody = Group { index: 0 }

// All the orders of a run that has this many.
pub fn Group.first(count: OrderCount) -> Group {
  claim every order: OrderId { result.has(order) == (order < count) }
  claim result.size() == count

  Group { index: (1 << count) - 1 }
}

pub fn Group.of(orders: [OrderId]) -> Group {
  claim every order: OrderId { result.has(order) == orders.has(order) }

  var group = nobody
  for order in orders { group = group.plus(order) }
  group
}

pub fn Group.has(self, order: OrderId) -> Bool { ((@index >> order) & 1) == 1 }

pub fn Group.members(self) -> List<OrderId> {
  List.filled_by(max_orders, order => OrderId(order)).filter(order => @has(order))
}

pub fn Group.size(self) -> OrderCount {
  claim result == range_list(0, max_orders).count(order => @has(order))
  claim (result == 0) == (self == nobody)

  @index.count_ones()
}

pub fn Group.plus(self, order: OrderId) -> Group {
  claim every other: OrderId { result.has(other) == (@has(other) or other == order) }
  claim if not @has(order) { result.size() == @size() + 1 }

  Group { index: @index | (1 << order) }
}

pub fn Group.without(self, order: OrderId) -> Group {
  claim every other: OrderId { result.has(other) == (@has(other) and other != order) }
  claim if @has(order) { result.size() == @size() - 1 } else { result == self }
  claim result.index <= @index

  Group { index: @index & ~(1 << order) }
}

pub proof fn same_members(a: Group, b: Group) {
  claim if every order in 0..max_orders { a.has(order) == b.has(order) } { a == b }
}

// Adding one of a run's orders doesn't change whether a group is in that run's table.
pub proof fn stays_in_run(group: Group, order: OrderId, count: OrderCount) {
  require order < count
  claim (group.plus(order).index < 1 << count) == (group.index < 1 << count)
}
