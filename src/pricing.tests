// The diner is 10 minutes from each home, and the homes are on opposite sides of it.
const town = TravelTimes {
  places: ["West", "Diner", "East"],
  seconds: [[0, 600, 1200], [600, 0, 600], [1200, 600, 0]],
}

const courier = Courier {
  start: "Diner",
  bag_capacity: 2,
  rates: Rates { per_run: 2, per_hour: 18 },
}

fn to(dropoff: Str, size: u32 = 1) -> Delivery { Delivery { pickup: "Diner", dropoff, size } }

test "every subset has a price" {
  list = PriceList(courier, [to("East"), to("East"), to("West")], town)
  expect list.prices == [0, 5, 5, 5, 5, 11, 11, 11]
  expect list.route(Group.of([0, 2])).seconds == 1800
}

test "a group with an order from outside the run isn't covered" {
  list = PriceList(courier, [to("East"), to("West")], town)
  expect list.covers(groups.nobody) and list.covers(Group.of([0, 1]))
  expect not list.covers(Group.of([2])) and not list.covers(Group.of([0, 5]))
}

test "orders that can't share the bag cost a second ride" {
  expect PriceList(courier, [to("East", 2), to("East")], town).prices == [0, 5, 5, 11]
}

test "a run that can't be ridden or paid is refused" {
  expect PriceList(courier, List.filled(7, to("East")), town) fails :too_many_orders(7)
  expect PriceList(courier, [to("East"), to("West", 3)], town) fails :too_big_for_bag(1)
  expect PriceList(courier, [to("North")], town) fails :unknown_place("North")

  dear = Courier { ..courier, rates: Rates { per_run: pay.max_pay, per_hour: 1 } }
  expect PriceList(dear, [to("East")], town) fails :pay_too_large
}
