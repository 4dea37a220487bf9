// Divides a run's price by Shapley values: what each order adds to the price of those that joined
// before it, averaged over every order of joining. Prices are listed by their group's index.
import ./groups { Group, OrderCount, OrderId, max_orders }
import ./pay { Money, Pay }

part proofs/shapley, proofs/joinings

pub spec fn cents_for(prices: [Pay], group: Group) -> Int { prices.get(group.index)?.units else 0 }

// The number of sequences in which this many orders could join.
pub spec fn joinings(count: Int) -> Int {
  claim result >= 1

  if count <= 0 { 1 } else { count * joinings(count - 1) }
}

// An order's Shapley value in cents, times the number of joinings, summed by who joins last.
pub spec fn scaled_value(prices: [Pay], group: Group, order: OrderId) -> Int {
  decreases (group.size(), 1)

  // The terms are written out because the prover can't see a recursion through `sum` end.
  term(prices, group, order, 0)
    + term(prices, group, order, 1)
    + term(prices, group, order, 2)
    + term(prices, group, order, 3)
    + term(prices, group, order, 4)
    + term(prices, group, order, 5)
}

// What the order adds in all the sequences that end with `last`.
pub spec fn term(prices: [Pay], group: Group, order: OrderId, last: OrderId) -> Int {
  decreases (group.size(), 0)

  if not (group.has(order) and group.has(last)) { return 0 }
  earlier = group.without(last)
  if last != order { return scaled_value(prices, earlier, order) }
  joinings(earlier.size()) * (cents_for(prices, group) - cents_for(prices, earlier))
}

// Either order would add the same to any group that has neither.
pub spec fn are_interchangeable(prices: [Pay], a: OrderId, b: OrderId) -> Bool {
  every group: Group {
    group.has(a)
      or group.has(b)
      or cents_for(prices, group.plus(a)) == cents_for(prices, group.plus(b))
  }
}

// No order makes a group cheaper by joining it.
pub spec fn never_fall(prices: [Pay]) -> Bool {
  every group: Group {
    every order: OrderId {
      if group.index < prices.size {
        cents_for(prices, group.without(order)) <= cents_for(prices, group)
      }
    }
  }
}

// Returns each order's share, in whole cents. The cents that rounding leaves over go to the largest
// fractions, and in a tie to the order that's listed first.
pub fn shares(prices: [Pay], count: OrderCount) -> List<Money> {
  require prices.size == 1 << count, prices[0] == 0
  proved require never_fall(prices)

  claim never panics except ["deep recursion"]
  claim result.size == count and result.all(share => share >= 0)
  claim result.sum(share => share.units) == cents_for(prices, Group.first(count))

  // Each share is less than a cent from the exact value.
  claim every order, share in result {
    (share.units * joinings(count) - scaled_value(prices, Group.first(count), order)).abs()
      < joinings(count)
  }

  claim every a in 0..count {
    every b in 0..count {
      if are_interchangeable(prices, a, b) { result[a].units - result[b].units <= 1 }
    }
  } by {
    if are_interchangeable(prices, a, b) { equal_values(prices, Group.first(count), a, b) }
  }

  everyone = Group.first(count)
  whole: Money = prices[everyone.index]
  weights = List.filled_by(count, order => total_added(prices, everyone, order))
  proof values_add_up(prices, everyone)
  prove weights.sum() == range_list(0, count).sum(order => scaled_value(prices, everyone, order))
  proof outsiders_have_no_value(prices, everyone)
  prove weights.sum() == all_values(prices, everyone)
  prove weights.sum() == joinings(count) * whole.units
  prove every order, weight in weights { weight >= 0 } by {
    no_value_is_negative(prices, everyone, order)
  }

  if weights.all(weight => weight == 0) { return List.filled(count, Money(0)) }

  whole.split_by_weights(weights) else panic("no order makes a group cheaper")
}

// What a member adds to the price, summed over all the sequences in which the group could join.
// When it joins last, it adds the same however the others came. When another joins last, it adds
// what it would have if that one had never come.
fn total_added(prices: [Pay], group: Group, order: OrderId) -> Int {
  decreases group.size()
  require group.has(order), group.index < prices.size
  claim result == scaled_value(prices, group, order)
  claim result.abs() <= joinings(group.size()) * pay.max_pay.units

  var total = 0
  for last in 0..max_orders {
    invariant total == range_list(0, last).sum(each => term(prices, group, order, each))
    invariant total.abs()
      <= range_list(0, last).count(each => group.has(each)) * joinings(group.size() - 1)
        * pay.max_pay.units

    if not group.has(last) { continue }
    earlier = group.without(last)
    total += if last == order {
      factorial(earlier.size()) * (prices[group.index].units - prices[earlier.index].units)
    } else {
      total_added(prices, earlier, order)
    }
  }

  total
}

fn factorial(count: OrderCount) -> Int {
  claim result == joinings(count)

  var product = 1
  for factor in 1..=count { product *= factor }
  product
}
