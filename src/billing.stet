// The library's entry point: `split` divides a run's cost among its orders.
import json { Json }
import ./groups { Group, OrderId, nobody }
import ./pay { Amount, Money }
import ./pricing { Courier, Delivery, PriceList }
import ./roads { TravelTimes }
import ./shapley

pub data Order is Json {
  restaurant: Text,
  pickup: Text,
  dropoff: Text,
  size: u32 = 1,        // In the same units as the bag's capacity.
  cap: Amount? = none,  // The most that the restaurant's contract lets this order be charged.
}

pub data Run is Json { courier: Courier, travel: TravelTimes, orders: List<Order> }

pub data Line {
  order: Order,
  alone: Money,  // The price of a run with just this order.
  share: Money,
  charge: Money,
}

pub type Bill {
  pub readonly courier_pay: Money,
  pub readonly lines: List<Line>,  // One for each order, as they were listed.
  pub readonly subsidy: Money,
  pub readonly price_list: PriceList,
}
  claim @lines.sum(line => line.charge.units) + @subsidy.units == @courier_pay.units
  claim @subsidy >= 0
  claim every line in @lines { 0 <= line.charge <= line.share }
  claim every line in @lines {
    if line.order.cap is some(cap) { line.charge <= cap }
  }

  // The cooperative only pays for what a cap cuts off.
  claim every line in @lines { line.charge == line.share or line.order.cap == line.charge }

pub fn Order.delivery(self) -> Delivery {
  Delivery { pickup: @pickup, dropoff: @dropoff, size: @size }
}

pub fn Run.deliveries(self) -> List<Delivery> { @orders.map(order => order.delivery()) }

// Fails with a Problem.
pub fn split(run: Run) -> Bill {
  claim if succeeds { result.lines.map(line => line.order) == run.orders }
  claim if succeeds { result.price_list.is_for(run.courier, run.deliveries()) }

  // Caps have no part in the prices, or in whether the run is accepted.
  claim if PriceList(run.courier, run.deliveries(), run.travel) returns list {
    succeeds and identical(result.price_list, list)
  } else {
    fails
  }

  claim if succeeds {
    result.courier_pay == result.price_list.price(Group.first(run.orders.size))
  }

  claim if succeeds {
    result.lines.map(line => line.share)
      == shapley.shares(result.price_list.prices, run.orders.size)
  }

  claim if succeeds {
    every id, line in result.lines { line.alone == result.price_list.price(nobody.plus(id)) }
  }

  price_list = PriceList(run.courier, run.deliveries(), run.travel)
  shares = shapley.shares(price_list.prices, run.orders.size)

  var lines = List<Line>(), subsidy: Money = 0
  for id, order in run.orders {
    invariant lines.sum(line => line.charge.units) + subsidy.units
      == shares[..id].sum(share => share.units)

    share = shares[id]
    charge = if order.cap is some(cap) { min(share, cap) } else { share }
    subsidy += share - charge
    lines.push(Line { order, alone: price_list.price(nobody.plus(id)), share, charge })
  }

  Bill { courier_pay: price_list.price(Group.first(run.orders.size)), lines, subsidy, price_list }
}

// One restaurant's part of a bill.
pub data Statement {
  restaurant: Text,
  orders: List<OrderId>,
  alone: Money,  // The price of one run with just this restaurant's orders.
  share: Money,
  charge: Money,
}

// This is negative if the restaurant would have done better alone.
pub fn Statement.saving(self) -> Money { @alone - @charge }

// Restaurants are listed as they first appear in the run.
pub fn Bill.statements(self) -> List<Statement> {
  var by_restaurant = Map<Text, List<OrderId>>()
  for id, line in @lines {
    by_restaurant.get_or_insert(line.order.restaurant, []).push(id)
  }

  by_restaurant.map((restaurant, orders) => Statement {
    restaurant,
    orders,
    alone: @price_list.price(Group.of(orders)),
    share: orders.sum(id => @lines[id].share),
    charge: orders.sum(id => @lines[id].charge),
  })
}

// Whatever caps two runs' orders have, the courier's pay and every share are the same.
pub proof fn caps_leave_pay_and_shares_alone(run: Run, other: Run) {
  require run.courier == other.courier, run.travel == other.travel
  require run.deliveries() == other.deliveries()

  claim if split(run) returns bill and split(other) returns other_bill {
    bill.courier_pay == other_bill.courier_pay
      and bill.lines.map(line => line.share) == other_bill.lines.map(line => line.share)
  }
}

pub proof fn identical_orders_pay_the_same(run: Run, a: OrderId, b: OrderId) {
  require a < run.orders.size, b < run.orders.size
  require run.orders[a] == Order { ..run.orders[b], restaurant: run.orders[a].restaurant }

  claim if split(run) returns bill {
    (bill.lines[a].charge.units - bill.lines[b].charge.units).abs() <= 1
  }

  if split(run) returns bill {
    pricing.twins_are_interchangeable(bill.price_list, a, b)
    pricing.twins_are_interchangeable(bill.price_list, b, a)
  }
}
