// Compares whole bills with a slow reading of the spec, which tries every sequence of stops and
// every order of joining. The model itself calls nothing of the library's.
import random
import split_run {
  Action, Bill, Courier, Group, Money, Order, PriceList, Rates, Roads, Run, TravelTimes,
}

type Model { run: Run, rides: List<List<Int>> }

fn Model.new(run: Run) -> Model {
  var rides = run.travel.seconds.map(row => row.map(seconds => Int(seconds)))
  for via in 0..rides.size {
    for from in 0..rides.size {
      for to in 0..rides.size {
        rides[from][to] = min(rides[from][to], rides[from][via] + rides[via][to])
      }
    }
  }

  Model { run, rides }
}

fn Model.place(self, name: Str) -> Int {
  @run.travel.places.find_where(each => each == name) else panic("every place is listed")
}

fn Model.direct(self, from: Str, to: Str) -> Int { @run.travel.seconds[@place(from)][@place(to)] }
fn Model.ride(self, from: Str, to: Str) -> Int { @rides[@place(from)][@place(to)] }

// Each order is in `served` twice: as it's collected, and as it's delivered.
data Plan { seconds: Int, served: List<Int> }

// Of equally quick plans, this is the one that serves the earlier order where they first differ.
fn Model.quickest(self, at: Str, waiting: [Int], carried: [Int]) -> Plan {
  courier = @run.courier
  var choices = List<Plan>()
  for id in waiting {
    if (carried + [id]).sum(each => Int(@run.orders[each].size)) > courier.bag_capacity { continue }
    next = @run.orders[id].pickup
    rest = @quickest(next, without(waiting, id), carried + [id])
    choices.push(Plan { seconds: @ride(at, next) + rest.seconds, served: [id] + rest.served })
  }

  for id in carried {
    next = @run.orders[id].dropoff
    rest = @quickest(next, waiting, without(carried, id))
    choices.push(Plan { seconds: @ride(at, next) + rest.seconds, served: [id] + rest.served })
  }

  if choices.min_by(plan => (plan.seconds, plan.served[0])) is some(best) { return best }
  Plan { seconds: if courier.round_trip { @ride(at, courier.start) } else { 0 }, served: [] }
}

data Quote { plan: Plan, cents: Int }
type Quotes = Map<List<Int>, Quote>  // By the subset's orders, as they're listed.

fn Model.quote(self, ids: [Int]) -> Quote {
  plan = @quickest(@run.courier.start, ids, [])
  if ids.is_empty() { return Quote { plan, cents: 0 } }

  rates = @run.courier.rates
  for_time = (rates.per_hour.units * plan.seconds).ceil_div(3600)
  earned = rates.per_run.units + rates.per_order.units * ids.size + for_time
  Quote { plan, cents: max(earned, rates.minimum.units) }
}

fn without(ids: [Int], id: Int) -> List<Int> { ids.filter(other => other != id) }

fn sequences(ids: [Int]) -> List<List<Int>> {
  if ids.is_empty() { return [[]] }
  ids.flat_map(last => sequences(without(ids, last)).map(earlier => earlier + [last]))
}

fn subsets(ids: [Int]) -> List<List<Int>> {
  last = ids.last() else return [[]]
  subsets(without(ids, last)).flat_map(others => [others, others + [last]])
}

fn modeled_shares(everyone: [Int], quotes: Quotes) -> List<Int> {
  joinings = sequences(everyone)
  var added = List.filled(everyone.size, 0)
  for joining in joinings {
    for position, id in joining {
      added[id] += quotes[joining[..position + 1].sorted()].cents
        - quotes[joining[..position].sorted()].cents
    }
  }

  var shares = added.map(total => total / joinings.size)
  spare_cents = quotes[everyone].cents - shares.sum()
  largest_fractions = everyone.sorted_by(id => (-(added[id] % joinings.size), id))
  for id in largest_fractions[..spare_cents] { shares[id] += 1 }
  shares
}

fn expect_as_modeled(run: Run) {
  model = Model(run)
  everyone = List.filled_by(run.orders.size, id => Int(id))
  quotes = Map.of(subsets(everyone), ids => (ids, model.quote(ids)))
  shares = modeled_shares(everyone, quotes)
  charges = everyone.map(id => min(shares[id], run.orders[id].cap?.units else shares[id]))

  bill = split_run.split(run)
  expect bill.courier_pay.units == quotes[everyone].cents
  expect bill.lines.sum(line => line.charge) + bill.subsidy == bill.courier_pay
  expect bill.lines.map(line => line.order) == run.orders
  expect bill.lines.map(line => line.share.units) == shares
  expect bill.lines.map(line => line.charge.units) == charges
  expect bill.lines.map(line => line.alone.units) == everyone.map(id => quotes[[id]].cents)

  expect bill.price_list.prices.size == quotes.size
  for ids, quote in quotes { expect_quote(run, bill.price_list, ids, quote) }
  expect_roads(model, bill.price_list.roads)
  expect_statements(bill, everyone, quotes)
}

// The places on the way add up to the quickest time, and are listed only if they save some.
fn expect_roads(model: Model, roads: Roads) {
  for from, origin in roads.names {
    for to, destination in roads.names {
      way = [origin] + roads.via(from, to) + [destination]
      var seconds = 0
      for leg in 1..way.size { seconds += model.direct(way[leg - 1], way[leg]) }

      expect seconds == model.ride(origin, destination) and roads.seconds[from][to] == seconds
      expect roads.via(from, to).is_empty() == (seconds == model.direct(origin, destination))
      expect way.size == 2 or Set.of(way).size == way.size
    }
  }
}

fn expect_quote(run: Run, list: PriceList, ids: [Int], quote: Quote) {
  group = Group { index: ids.sum(id => 1 << id) }
  route = list.route(group)
  expect list.price(group).units == quote.cents
  expect route.seconds == quote.plan.seconds
  expect route.stops.map(stop => Int(stop.order)) == quote.plan.served
  for position, stop in route.stops {
    order = run.orders[stop.order]
    is_in_bag = quote.plan.served[..position].has(stop.order)
    expect stop.action == if is_in_bag { Action.deliver } else { :collect }
    expect list.roads.names[stop.spot] == if is_in_bag { order.dropoff } else { order.pickup }
  }
}

fn expect_statements(bill: Bill, everyone: [Int], quotes: Quotes) {
  var restaurants = List<Text>()
  for line in bill.lines { _ = restaurants.push_unique(line.order.restaurant) }

  statements = bill.statements()
  expect statements.map(statement => statement.restaurant) == restaurants
  expect statements.sum(statement => statement.charge) + bill.subsidy == bill.courier_pay
  for statement in statements {
    ids = everyone.filter(id => bill.lines[id].order.restaurant == statement.restaurant)
    expect statement.orders.map(id => Int(id)) == ids
    expect statement.alone.units == quotes[ids].cents
    expect statement.share == ids.sum(id => bill.lines[id].share)
    expect statement.charge == ids.sum(id => bill.lines[id].charge)
    expect statement.saving().units == quotes[ids].cents - statement.charge.units
  }
}

// With only four places, orders often share one. The times needn't be symmetric or direct.
type Place = Int where 0 <= it < 4
type Bulk = u8 where it <= 3

data Sketch {
  seconds: [[u16; 4]; 4],
  start: Place,
  round_trip: Bool,
  spare_room: Bulk,
  rates: [u16; 4],
  orders: List<OrderSketch>,
} where orders.size <= 4

// Two of the names differ only in case.
table Restaurant | title: Str {
  diner          | "Diner"
  small_diner    | "diner"
  bakery         | "Bakery"
}

data OrderSketch { restaurant: Restaurant, pickup: Place, dropoff: Place, size: Bulk, cap: u16? }

fn Sketch.run(self) -> Run {
  [per_run, per_order, per_hour, minimum] =
    @rates.map(cents => Money.units(cents)) else panic("there are four rates")
  Run {
    courier: Courier {
      start: "{@start}",
      round_trip: @round_trip,
      bag_capacity: 3 + @spare_room,
      rates: Rates { per_run, per_order, per_hour, minimum },
    },
    travel: numbered_places(4, (from, to) => @seconds[from][to]),
    orders: @orders.map(order => Order {
      restaurant: order.restaurant.title,
      pickup: "{order.pickup}",
      dropoff: "{order.dropoff}",
      size: order.size,
      cap: if order.cap is some(cents) { Money.units(cents) } else { none },
    }),
  }
}

test "small runs are billed as the model bills them" (sketch: Sketch) {
  expect_as_modeled(sketch.run())
}

// Rides take 0, 1 or 2 seconds at a cent each, so routes and fractions of a cent often tie.
test "ties are settled as the model settles them" (seed: u64, spare_room: Bulk, round_trip: Bool) {
  var rng = random.new(seed)
  rates = Rates { per_run: Money.units(rng.below(4)), per_hour: 36 }
  expect_as_modeled(Run {
    courier: Courier { start: "0", round_trip, bag_capacity: 1 + spare_room, rates },
    travel: numbered_places(4, (_, _) => u32(rng.below(3))),
    orders: List.filled_by(2 + rng.below(3), _ => {
      Order { restaurant: "{rng.below(3)}", pickup: "{rng.below(4)}", dropoff: "{rng.below(4)}" }
    }),
  })
}

fn numbered_places(count: Size, time: fn(Int, Int) -> u32) -> TravelTimes {
  TravelTimes {
    places: List.filled_by(count, place => "{place}"),
    seconds: List.filled_by(count, from => {
      List.filled_by(count, to => if from == to { u32(0) } else { time(from, to) })
    }),
  }
}

fn random_run(seed: u64, order_count: Size, bag_capacity: u32, round_trip: Bool) -> Run {
  var rng = random.new(seed)
  rates = Rates { per_run: 2.50, per_order: 0.75, per_hour: 19.37, minimum: 5 }
  Run {
    courier: Courier { start: "0", round_trip, bag_capacity, rates },
    travel: numbered_places(13, (_, _) => u32(rng.below(1800))),
    orders: List.filled_by(order_count, _ => {
      Order { restaurant: "{rng.below(4)}", pickup: "{rng.below(13)}", dropoff: "{rng.below(13)}" }
    }),
  }
}

// A small bag keeps the number of ways to ride six orders within the model's reach.
test "large runs are billed as the model bills them" {
  (order_count, bag_capacity) = each((5, 5), (6, 1), (6, 2))
  expect_as_modeled(random_run(7, order_count, u32(bag_capacity), each(false, true)))
}

test "on a round trip, no order pays more than it would alone" (seed: u64, spare_room: Bulk) {
  bill = split_run.split(random_run(seed, 6, 1 + spare_room, round_trip: true))
  expect bill.lines.all(line => line.charge <= line.alone)
}
