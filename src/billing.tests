// One street, with homes 10, 20 and 50 minutes from the market. A minute costs 30 cents.
fn from_market(orders: [Order]) -> Run {
  minutes = [0, 10, 20, 50]
  Run {
    courier: Courier { start: "Market", bag_capacity: 6, rates: pay.Rates { per_hour: 18 } },
    travel: TravelTimes {
      places: ["Market", "Near", "Middle", "Far"],
      seconds: minutes.map(from => minutes.map(to => u32(60 * (from - to).abs()))),
    },
    orders,
  }
}

fn to(dropoff: Str, cap: Amount? = none, restaurant: Str = "Diner") -> Order {
  Order { restaurant, pickup: "Market", dropoff, cap }
}

fn Bill.charges(self) -> List<Money> { @lines.map(line => line.charge) }

test "a nearby order pays less than an even split" {
  bill = split(from_market([to("Near"), to("Middle"), to("Far")]))
  expect bill.courier_pay == 15 and bill.subsidy == 0
  expect bill.charges() == [1.00, 2.50, 11.50]
  expect bill.lines.map(line => line.alone) == [3.00, 6.00, 15.00]
}

test "the cooperative pays what a cap cuts off, and nobody else does" {
  bill = split(from_market([to("Near"), to("Middle", cap: 2.50), to("Far", cap: 10)]))
  expect bill.courier_pay == 15 and bill.subsidy == 1.50
  expect bill.charges() == [1.00, 2.50, 10.00]
}

test "the courier is paid in full when every order rides free" {
  bill = split(from_market([to("Near", cap: 0), to("Far", cap: 0)]))
  expect bill.courier_pay == 15 and bill.subsidy == 15
}

test "a run with no orders costs nothing" {
  bill = split(from_market([]))
  expect bill.courier_pay == 0 and bill.subsidy == 0 and bill.lines.is_empty()
}

test "a restaurant riding alone would still send its own orders together" {
  orders = [to("Near"), to("Middle", restaurant: "Bakery"), to("Far", cap: 10)]
  expect split(from_market(orders)).statements() == [
    Statement { restaurant: "Diner", orders: [0, 2], alone: 15, share: 12.50, charge: 11 },
    Statement { restaurant: "Bakery", orders: [1], alone: 6, share: 2.50, charge: 2.50 },
  ]
}

test "one-way orders in opposite directions show a loss" {
  var run = from_market([to("Market"), to("Middle", restaurant: "Bakery")])
  run.courier.start = "Near"
  for edit order in run.orders { order.pickup = "Near" }

  expect split(run).statements().map(statement => statement.saving()) == [-1.50, -1.50]
}

// Any two of the three orders fill the bag, so each pays a third of the two trips.
test "even on a round trip, a restaurant with several orders can pay more than alone" {
  var run = from_market([to("Near"), to("Near"), to("Near", restaurant: "Bakery")])
  run.courier.round_trip = true
  run.courier.bag_capacity = 2
  expect split(run).statements() == [
    Statement { restaurant: "Diner", orders: [0, 1], alone: 6, share: 8, charge: 8 },
    Statement { restaurant: "Bakery", orders: [2], alone: 6, share: 4, charge: 4 },
  ]
}

test "one-way orders to the same door show a loss if they can't share the bag" {
  var run = from_market([to("Near"), to("Near", restaurant: "Bakery")])
  run.courier.bag_capacity = 1
  expect split(run).statements().map(statement => statement.saving()) == [-1.50, -1.50]
}

test "one restaurant can get a spare cent for each of its orders" {
  var run =
    from_market(List.filled(3, to("Near")) + List.filled(3, to("Near", restaurant: "Bakery")))
  run.courier.rates.per_run = 0.03
  expect split(run).statements().map(statement => statement.charge) == [1.53, 1.50]
}
