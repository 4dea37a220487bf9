// Divides a run's cost among its orders, and totals it for each restaurant.
import json { Json }
import ./groups { Group, OrderId, nobody }
import ./pay { Amount, Money }
import ./pricing { Courier, Delivery, PriceList }
import ./problems { Problem }
import ./roads { TravelTimes }
import ./shapley

part proofs/billing

pub data Order is Json {
  restaurant: Text,
  pickup: Text,
  dropoff: Text,
  size: u32 = 1,        // In the same units as the bag's capacity.
  cap: Amount? = none,  // The most that the restaurant's contract lets this order be charged.
}

pub data Run is Json { courier: Courier, travel: TravelTimes, orders: List<Order> }

pub data Line {
  order: Order,
  alone: Money,  // The price of a run with just this order.
  share: Money,
  charge: Money,
}

pub type Bill {
  pub readonly courier_pay: Money,
  pub readonly lines: List<Line>,  // One for each order, as they were listed.
  pub readonly subsidy: Money,
  pub readonly price_list: PriceList,
}
  claim @lines.sum(line => line.charge.units) + @subsidy.units == @courier_pay.units
  claim @subsidy >= 0 and @courier_pay <= pay.max_pay
  claim @lines.size == @price_list.job.trips.size
  claim every line in @lines { 0 <= line.charge <= line.share <= @courier_pay }
  claim every line in @lines {
    if line.order.cap is some(cap) { line.charge <= cap }
  }

  // The cooperative only pays for what a cap cuts off.
  claim every line in @lines { line.charge == line.share or line.order.cap == line.charge }

internal fn Order.delivery(self) -> Delivery {
  Delivery { pickup: @pickup, dropoff: @dropoff, size: @size }
}

internal fn Run.deliveries(self) -> List<Delivery> {
  claim result.size == @orders.size and every id, order in @orders {
    result[id] == Delivery { pickup: order.pickup, dropoff: order.dropoff, size: order.size }
  }

  @orders.map(order => order.delivery())
}

// Fails with a Problem.
pub fn split(run: Run) -> Bill {
  // A valid run always gets its bill, and a faulty one is refused.
  claim terminates
  claim never panics except ["deep recursion"]
  claim if pricing.can_be_ridden(run.courier, run.deliveries(), run.travel) {
    succeeds or pricing.costs_too_much(run.courier, run.deliveries(), run.travel)
  } else {
    fails
  }

  // A refusal never sends anyone looking for a mistake that isn't there.
  claim if fails Problem(problem) {
    pricing.has_problem(run.courier, run.deliveries(), run.travel, problem)
  }

  claim if succeeds { result.lines.map(line => line.order) == run.orders }
  claim if succeeds {
    result.price_list.is_for(run.courier, run.deliveries(), run.travel)
  }

  // Caps have no part in the prices, or in whether the run is accepted.
  claim if PriceList(run.courier, run.deliveries(), run.travel) returns list {
    succeeds and identical(result.price_list, list)
  } else {
    fails
  }

  claim if succeeds {
    result.courier_pay == result.price_list.price(Group.first(run.orders.size))
  }

  claim if succeeds {
    result.lines.map(line => line.share)
      == shapley.shares(result.price_list.prices, run.orders.size)
  }

  claim if succeeds {
    every id, line in result.lines { line.alone == result.price_list.price(nobody.plus(id)) }
  }

  price_list = PriceList(run.courier, run.deliveries(), run.travel)
  shares = shapley.shares(price_list.prices, run.orders.size)

  var lines = List<Line>(), subsidy: Money = 0
  for id, order in run.orders {
    invariant lines.sum(line => line.charge.units) + subsidy.units
      == shares[..id].sum(share => share.units)
    invariant 0 <= subsidy.units <= id * pay.max_pay.units  // So it can't overflow.

    share = shares[id]
    charge = if order.cap is some(cap) { min(share, cap) } else { share }
    subsidy += share - charge
    lines.push(Line { order, alone: price_list.price(nobody.plus(id)), share, charge })
  }

  Bill { courier_pay: price_list.price(Group.first(run.orders.size)), lines, subsidy, price_list }
}

// One restaurant's part of a bill.
pub data Statement {
  restaurant: Text,
  orders: List<OrderId>,
  alone: Money,  // The price of one run with just this restaurant's orders.
  share: Money,
  charge: Money,
}

// This is negative if the restaurant would have done better alone.
pub fn Statement.saving(self) -> Money {
  claim @charge.units + result.units == @alone.units

  @alone - @charge
}

// The cents that this restaurant's orders are charged.
pub spec fn cents_charged(lines: [Line], restaurant: Str) -> Int {
  lines.sum(line => if line.order.restaurant == restaurant { line.charge.units } else { 0 })
}

pub spec fn cents_shared(lines: [Line], restaurant: Str) -> Int {
  lines.sum(line => if line.order.restaurant == restaurant { line.share.units } else { 0 })
}

// The statement is for all of its restaurant's orders, and for nobody else's.
pub spec fn Bill.agrees_with(self, statement: Statement) -> Bool {
  own = range_list(0, @lines.size).filter(id => @lines[id].order.restaurant == statement.restaurant)

  statement.orders.map(id => Int(id)) == own
    and statement.charge.units == cents_charged(@lines, statement.restaurant)
    and statement.share.units == cents_shared(@lines, statement.restaurant)
    and every group: Group {
      if every id: OrderId { group.has(id) == own.has(id) } {
        statement.alone.units == shapley.cents_for(@price_list.prices, group)
      }
    }
}

// Restaurants are listed as they first appear in the run.
pub fn Bill.statements(self) -> List<Statement> {
  claim never panics
  claim result.sum(statement => statement.charge.units) + @subsidy.units == @courier_pay.units
  claim every statement in result { @agrees_with(statement) }

  // Each restaurant of the run gets one statement, and nobody else gets any.
  claim every line in @lines {
    result.count(statement => statement.restaurant == line.order.restaurant) == 1
  }

  claim every statement in result {
    @lines.any(line => line.order.restaurant == statement.restaurant)
  }

  var restaurants = List<Text>(), statements = List<Statement>()
  for id, line in @lines {
    invariant restaurants == statements.map(statement => statement.restaurant)
    invariant statements.sum(statement => statement.charge.units)
      == cents_charged_to_any(@lines, restaurants)
    invariant every done in @lines[..id] { restaurants.has(done.order.restaurant) }
    invariant every name in restaurants {
      statements.count(statement => statement.restaurant == name) == 1
    }

    restaurant = line.order.restaurant
    if restaurants.has(restaurant) { continue }
    proof one_more_restaurant(@lines, restaurants, restaurant)
    restaurants.push(restaurant)
    statements.push(@statement_for(restaurant))
  }

  statements
}

fn Bill.statement_for(self, restaurant: Str) -> Statement {
  claim result.restaurant == restaurant and @agrees_with(result)

  var orders = List<OrderId>(), share: Money = 0, charge: Money = 0
  for id, line in @lines {
    invariant orders.map(each => Int(each))
      == range_list(0, id).filter(each => @lines[each].order.restaurant == restaurant)
    invariant share.units == cents_shared(@lines[..id], restaurant)
    invariant charge.units == cents_charged(@lines[..id], restaurant)
    invariant 0 <= charge.units <= share.units <= id * pay.max_pay.units

    if line.order.restaurant != restaurant { continue }
    orders.push(id)
    share += line.share
    charge += line.charge
  }

  group = Group.of(orders)
  prove every other: Group {
    if every id: OrderId { other.has(id) == orders.has(id) } { other == group }
  } by {
    groups.same_members(other, group)
  }

  Statement { restaurant, orders, alone: @price_list.price(group), share, charge }
}

// Whatever caps two runs' orders have, the courier's pay and every share are the same.
pub proof fn caps_leave_pay_and_shares_alone(run: Run, other: Run) {
  require run.courier == other.courier, run.travel == other.travel
  require run.deliveries() == other.deliveries()

  claim if split(run) returns bill and split(other) returns other_bill {
    bill.courier_pay == other_bill.courier_pay
      and bill.lines.map(line => line.share) == other_bill.lines.map(line => line.share)
  }
}

pub proof fn identical_orders_pay_the_same(run: Run, a: OrderId, b: OrderId) {
  require a < run.orders.size, b < run.orders.size
  require run.orders[a] == Order { ..run.orders[b], restaurant: run.orders[a].restaurant }

  claim if split(run) returns bill {
    (bill.lines[a].charge.units - bill.lines[b].charge.units).abs() <= 1
  }

  if split(run) returns bill {
    pricing.twins_are_interchangeable(bill.price_list, a, b)
    pricing.twins_are_interchangeable(bill.price_list, b, a)
  }
}
