// `scaled_value` is defined by who joins last, which suits the other proofs. This shows that it's
// what the spec asks for: the order's added cost, summed over every order of joining.
part of shapley

pub spec fn group_of(sequence: [OrderId]) -> Group {
  claim every order: OrderId { result.has(order) == sequence.has(order) }

  last = sequence.last() else return groups.nobody
  group_of(sequence[..sequence.size - 1]).plus(last)
}

// The sequence has each of the group's members once, and nobody else.
pub spec fn is_joining_of(group: Group, sequence: [OrderId]) -> Bool {
  every order: OrderId {
    sequence.count_of(order) == if group.has(order) { 1 } else { 0 }
  }
}

// What the order adds to the price of those that come before it.
pub spec fn added_in(prices: [Pay], sequence: [OrderId], order: OrderId) -> Int {
  position = sequence.find(order) else return 0
  before = group_of(sequence[..position])
  cents_for(prices, before.plus(order)) - cents_for(prices, before)
}

pub proof fn value_is_the_average(prices: [Pay], group: Group, order: OrderId) {
  spec all = sequences(group, group.size())

  // The list has every order of joining once, and nothing else.
  claim every sequence: List<OrderId> {
    all.count(each => each == sequence) == if is_joining_of(group, sequence) { 1 } else { 0 }
  } by {
    listed_once(group, sequence)
  }

  claim all.size == joinings(group.size())
  claim all.sum(sequence => added_in(prices, sequence, order)) == scaled_value(prices, group, order)

  sequence_count(group)
  added_in_all(prices, group, order)
}

// Every way to line up this many of the group's members.
pub spec fn sequences(group: Group, count: Int) -> List<List<OrderId>> {
  decreases (max(count, 0), 1)

  if count <= 0 { return [[]] }
  ending_with(group, count, 0)
    + ending_with(group, count, 1)
    + ending_with(group, count, 2)
    + ending_with(group, count, 3)
    + ending_with(group, count, 4)
    + ending_with(group, count, 5)
}

pub spec fn ending_with(group: Group, count: Int, last: OrderId) -> List<List<OrderId>> {
  decreases (max(count, 0), 0)

  if count <= 0 or not group.has(last) { return [] }
  sequences(group.without(last), count - 1).map(earlier => earlier + [last])
}

proof fn sequence_count(group: Group) {
  decreases group.size()

  spec count = group.size()
  claim sequences(group, count).size == joinings(count)

  prove every last in 0..max_orders {
    ending_with(group, count, last).size == if group.has(last) { joinings(count - 1) } else { 0 }
  } by {
    if group.has(last) { sequence_count(group.without(last)) }
  }
}

proof fn sequences_have_everyone(group: Group) {
  decreases group.size()
  claim every sequence in sequences(group, group.size()) { group_of(sequence) == group }

  prove every last in 0..max_orders {
    every sequence in ending_with(group, group.size(), last) { group_of(sequence) == group }
  } by {
    if group.has(last) {
      sequences_have_everyone(group.without(last))
      groups.same_members(group.without(last).plus(last), group)
    }
  }
}

proof fn added_with_one_more(prices: [Pay], earlier: [OrderId], last: OrderId, order: OrderId) {
  require not earlier.has(last)

  spec before = group_of(earlier)
  claim added_in(prices, earlier + [last], order)
    == if order == last {
      cents_for(prices, before.plus(last)) - cents_for(prices, before)
    } else {
      added_in(prices, earlier, order)
    }
}

proof fn added_by_last(prices: [Pay], group: Group, order: OrderId, last: OrderId) {
  spec rest = group.without(last)
  spec starts = sequences(rest, rest.size())

  require group.has(last)
  require starts.sum(each => added_in(prices, each, order)) == scaled_value(prices, rest, order)

  claim ending_with(group, group.size(), last).sum(each => added_in(prices, each, order))
    == term(prices, group, order, last)

  spec step = cents_for(prices, group) - cents_for(prices, rest)
  sequences_have_everyone(rest)
  sequence_count(rest)
  outsiders_have_no_value(prices, rest)
  groups.same_members(rest.plus(last), group)
  prove every earlier in starts {
    added_in(prices, earlier + [last], order)
      == if order == last { step } else { added_in(prices, earlier, order) }
  } by {
    added_with_one_more(prices, earlier, last, order)
  }

  spec total = starts.sum(earlier => added_in(prices, earlier + [last], order))
  prove ending_with(group, group.size(), last).sum(each => added_in(prices, each, order)) == total
  if order == last {
    prove total == starts.size * step
  } else {
    prove total == scaled_value(prices, rest, order)
  }
}

proof fn added_in_all(prices: [Pay], group: Group, order: OrderId) {
  decreases group.size()
  claim sequences(group, group.size()).sum(each => added_in(prices, each, order))
    == scaled_value(prices, group, order)

  prove every last in 0..max_orders {
    ending_with(group, group.size(), last).sum(each => added_in(prices, each, order))
      == term(prices, group, order, last)
  } by {
    if group.has(last) {
      added_in_all(prices, group.without(last), order)
      added_by_last(prices, group, order, last)
    }
  }
}

proof fn joining_by_last(group: Group, earlier: [OrderId], last: OrderId) {
  claim is_joining_of(group, earlier + [last])
    == (group.has(last) and is_joining_of(group.without(last), earlier))
}

proof fn matches_by_last(
  starts: [List<OrderId>],
  added: OrderId,
  earlier: [OrderId],
  last: OrderId,
) {
  claim starts.map(start => start + [added]).count(each => each == earlier + [last])
    == if added == last { starts.count(each => each == earlier) } else { 0 }
}

proof fn listed_once(group: Group, sequence: [OrderId]) {
  decreases sequence.size
  claim sequences(group, group.size()).count(each => each == sequence)
    == if is_joining_of(group, sequence) { 1 } else { 0 }

  if sequence.last() is some(last) {
    spec earlier = sequence[..sequence.size - 1]
    spec count = group.size()
    prove sequence == earlier + [last]
    listed_once(group.without(last), earlier)
    joining_by_last(group, earlier, last)
    prove every end in 0..max_orders {
      ending_with(group, count, end).count(each => each == sequence)
        == if end == last and is_joining_of(group, sequence) { 1 } else { 0 }
    } by {
      matches_by_last(sequences(group.without(end), count - 1), end, earlier, last)
    }
  } else {
    groups.same_members(group, groups.nobody)
  }
}
