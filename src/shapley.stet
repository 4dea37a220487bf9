// Divides a run's price by Shapley values: what each order adds to the price of those that joined
// before it, averaged over every order of joining. Prices are listed by their group's index.
import ./groups { Group, OrderCount, OrderId, max_orders }
import ./pay { Money, Pay }

// Returns each order's share, in whole cents. The cents that rounding leaves over go to the largest
// fractions, and in a tie to the order that's listed first. No order may make a group cheaper.
pub fn shares(prices: [Pay], count: OrderCount) -> List<Money> {
  require prices.size == 1 << count

  everyone = Group.first(count)
  whole: Money = prices[everyone.index]
  weights = List.filled_by(count, order => total_added(prices, everyone, order))
  if weights.all(weight => weight == 0) { return List.filled(count, Money(0)) }

  whole.split_by_weights(weights) else panic("no order makes a group cheaper")
}

// What a member adds to the price, summed over all the sequences in which the group could join.
// When it joins last, it adds the same however the others came. When another joins last, it adds
// what it would have if that one had never come.
fn total_added(prices: [Pay], group: Group, order: OrderId) -> Int {
  require group.has(order)

  added_last = prices[group.index].units - prices[group.without(order).index].units
  var total = factorial(group.size() - 1) * added_last
  for last in 0..max_orders {
    if group.has(last) and last != order {
      total += total_added(prices, group.without(last), order)
    }
  }

  total
}

table factorial(count: OrderCount) -> Int {
  0 or 1 => 1
  2      => 2
  3      => 6
  4      => 24
  5      => 120
  6      => 720
}
