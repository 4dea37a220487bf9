// The library's entry point: `split` divides a run's cost among its orders.
import ./groups { Group, nobody }
import ./pay { Amount, Money }
import ./pricing { Courier, Delivery, PriceList }
import ./roads { TravelTimes }
import ./shapley

pub data Order {
  restaurant: Text,
  pickup: Text,
  dropoff: Text,
  size: u32 = 1,        // In the same units as the bag's capacity.
  cap: Amount? = none,  // The most that the restaurant's contract lets this order be charged.
}

pub data Run { courier: Courier, travel: TravelTimes, orders: List<Order> }

pub data Line {
  order: Order,
  alone: Money,  // The price of a run with just this order.
  share: Money,
  charge: Money,
}

pub type Bill {
  pub readonly courier_pay: Money,
  pub readonly lines: List<Line>,  // One for each order, as they were listed.
  pub readonly subsidy: Money,
  pub readonly price_list: PriceList,
}
  claim @lines.sum(line => line.charge.units) + @subsidy.units == @courier_pay.units
  claim @subsidy >= 0
  claim every line in @lines { 0 <= line.charge <= line.share }
  claim every line in @lines {
    if line.order.cap is some(cap) { line.charge <= cap }
  }

  // The cooperative only pays for what a cap cuts off.
  claim every line in @lines { line.charge == line.share or line.order.cap == line.charge }

pub fn Order.delivery(self) -> Delivery {
  Delivery { pickup: @pickup, dropoff: @dropoff, size: @size }
}

pub fn Run.deliveries(self) -> List<Delivery> { @orders.map(order => order.delivery()) }

// Fails with a Problem.
pub fn split(run: Run) -> Bill {
  claim if succeeds { result.lines.map(line => line.order) == run.orders }
  claim if succeeds { result.price_list.is_for(run.courier, run.deliveries()) }
  claim if succeeds {
    result.courier_pay == result.price_list.price(Group.first(run.orders.size))
  }

  claim if succeeds {
    result.lines.map(line => line.share)
      == shapley.shares(result.price_list.prices, run.orders.size)
  }

  claim if succeeds {
    every id, line in result.lines { line.alone == result.price_list.price(nobody.plus(id)) }
  }

  price_list = PriceList(run.courier, run.deliveries(), run.travel)
  shares = shapley.shares(price_list.prices, run.orders.size)

  var lines = List<Line>(), subsidy: Money = 0
  for id, order in run.orders {
    invariant lines.sum(line => line.charge.units) + subsidy.units
      == shares[..id].sum(share => share.units)

    share = shares[id]
    charge = if order.cap is some(cap) { min(share, cap) } else { share }
    subsidy += share - charge
    lines.push(Line { order, alone: price_list.price(nobody.plus(id)), share, charge })
  }

  Bill { courier_pay: price_list.price(Group.first(run.orders.size)), lines, subsidy, price_list }
}
