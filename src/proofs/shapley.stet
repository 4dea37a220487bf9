// Three facts about Shapley values, each by induction on the group: they add up to its price,
// they're equal for interchangeable orders, and none is negative if prices never fall.
part of shapley

proof fn sum_of_six(f: fn(Int) -> Int) {
  claim range_list(0, max_orders).sum(f) == f(0) + f(1) + f(2) + f(3) + f(4) + f(5)
}

proof fn outsiders_have_no_value(prices: [Pay], group: Group) {
  claim every order: OrderId { group.has(order) or scaled_value(prices, group, order) == 0 }
}

spec fn all_values(prices: [Pay], group: Group) -> Int {
  range_list(0, max_orders).sum(order => scaled_value(prices, group, order))
}

spec fn all_terms(prices: [Pay], group: Group, last: OrderId) -> Int {
  range_list(0, max_orders).sum(order => term(prices, group, order, last))
}

proof fn terms_add_up(prices: [Pay], group: Group, last: OrderId) {
  spec earlier = group.without(last)

  require group.has(last)
  require all_values(prices, earlier) == joinings(earlier.size()) * cents_for(prices, earlier)

  claim all_terms(prices, group, last) == joinings(group.size() - 1) * cents_for(prices, group)

  outsiders_have_no_value(prices, earlier)
  sum_differs_at(
    range_list(0, max_orders),
    last,
    order => term(prices, group, order, last),
    order => scaled_value(prices, earlier, order),
  )
}

proof fn values_by_last(prices: [Pay], group: Group) {
  claim all_values(prices, group)
    == range_list(0, max_orders).sum(last => all_terms(prices, group, last))

  sum_of_six(order => scaled_value(prices, group, order))
  sum_of_six(last => all_terms(prices, group, last))
}

proof fn values_add_up(prices: [Pay], group: Group) {
  decreases group.size()
  require cents_for(prices, groups.nobody) == 0
  claim all_values(prices, group) == joinings(group.size()) * cents_for(prices, group)

  spec per_member = joinings(group.size() - 1) * cents_for(prices, group)
  prove every last in 0..max_orders {
    all_terms(prices, group, last) == if group.has(last) { per_member } else { 0 }
  } by {
    if group.has(last) {
      values_add_up(prices, group.without(last))
      terms_add_up(prices, group, last)
    }
  }

  values_by_last(prices, group)
  prove range_list(0, max_orders).sum(last => all_terms(prices, group, last))
    == group.size() * per_member
}

// Either order has the same value when it rides with these others.
proof fn equal_stand_ins(prices: [Pay], others: Group, a: OrderId, b: OrderId) {
  decreases others.size()
  require are_interchangeable(prices, a, b), a != b, not others.has(a), not others.has(b)
  claim scaled_value(prices, others.plus(a), a) == scaled_value(prices, others.plus(b), b)

  prove others.plus(a).without(a) == others and others.plus(b).without(b) == others
  prove term(prices, others.plus(a), a, a) == term(prices, others.plus(b), b, b)
  prove every last in 0..max_orders {
    last == a
      or last == b
      or term(prices, others.plus(a), a, last) == term(prices, others.plus(b), b, last)
  } by {
    if others.has(last) {
      equal_stand_ins(prices, others.without(last), a, b)
      groups.same_members(others.plus(a).without(last), others.without(last).plus(a))
      groups.same_members(others.plus(b).without(last), others.without(last).plus(b))
    }
  }
}

proof fn equal_by_terms(prices: [Pay], with_a: Group, with_b: Group, a: OrderId, b: OrderId) {
  require term(prices, with_a, a, a) == term(prices, with_b, b, b)
  require term(prices, with_a, a, b) == term(prices, with_b, b, a)
  require every last in 0..max_orders {
    last == a or last == b or term(prices, with_a, a, last) == term(prices, with_b, b, last)
  }

  claim scaled_value(prices, with_a, a) == scaled_value(prices, with_b, b)
}

proof fn equal_values(prices: [Pay], group: Group, a: OrderId, b: OrderId) {
  decreases group.size()
  require are_interchangeable(prices, a, b), group.has(a), group.has(b)
  claim scaled_value(prices, group, a) == scaled_value(prices, group, b)

  if a != b {
    spec others = group.without(a).without(b)
    groups.same_members(others.plus(a), group.without(b))
    groups.same_members(others.plus(b), group.without(a))
    equal_stand_ins(prices, others, a, b)
    prove every last in 0..max_orders {
      last == a or last == b or term(prices, group, a, last) == term(prices, group, b, last)
    } by {
      if others.has(last) { equal_values(prices, group.without(last), a, b) }
    }

    equal_by_terms(prices, group, group, a, b)
  }
}

proof fn no_value_is_negative(prices: [Pay], group: Group, order: OrderId) {
  decreases group.size()
  require never_fall(prices), group.index < prices.size
  claim scaled_value(prices, group, order) >= 0

  prove every last in 0..max_orders { term(prices, group, order, last) >= 0 } by {
    if group.has(last) { no_value_is_negative(prices, group.without(last), order) }
  }
}
