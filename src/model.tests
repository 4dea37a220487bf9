// Compares whole bills with a slow reading of the spec, which tries every sequence of stops and
// every order of joining. It calls nothing of the library's but `split`.
import random
import ./billing { Order, Run }
import ./pay { Money, Rates }
import ./pricing { Courier }
import ./roads { TravelTimes }

type Model { run: Run, rides: List<List<Int>> }

fn Model.new(run: Run) -> Model {
  var rides = run.travel.seconds.map(row => row.map(seconds => Int(seconds)))
  for via in 0..rides.size {
    for from in 0..rides.size {
      for to in 0..rides.size {
        rides[from][to] = min(rides[from][to], rides[from][via] + rides[via][to])
      }
    }
  }

  Model { run, rides }
}

fn Model.place(self, name: Str) -> Int {
  @run.travel.places.find_where(each => each == name) else panic("every place is listed")
}

fn Model.ride(self, from: Str, to: Str) -> Int { @rides[@place(from)][@place(to)] }

fn Model.quickest(self, at: Str, waiting: [Int], carried: [Int]) -> Int {
  courier = @run.courier
  var choices = List<Int>()
  for id in waiting {
    if (carried + [id]).sum(each => Int(@run.orders[each].size)) > courier.bag_capacity { continue }
    next = @run.orders[id].pickup
    choices.push(@ride(at, next) + @quickest(next, without(waiting, id), carried + [id]))
  }

  for id in carried {
    next = @run.orders[id].dropoff
    choices.push(@ride(at, next) + @quickest(next, waiting, without(carried, id)))
  }

  choices.min() else if courier.round_trip { @ride(at, courier.start) } else { 0 }
}

fn Model.cents(self, ids: [Int]) -> Int {
  if ids.is_empty() { return 0 }

  rates = @run.courier.rates
  for_time = (rates.per_hour.units * @quickest(@run.courier.start, ids, [])).ceil_div(3600)
  max(rates.per_run.units + rates.per_order.units * ids.size + for_time, rates.minimum.units)
}

fn without(ids: [Int], id: Int) -> List<Int> { ids.filter(other => other != id) }

fn sequences(ids: [Int]) -> List<List<Int>> {
  if ids.is_empty() { return [[]] }
  ids.flat_map(last => sequences(without(ids, last)).map(earlier => earlier + [last]))
}

fn expect_as_modeled(run: Run) {
  model = Model(run)
  everyone = List.filled_by(run.orders.size, id => Int(id))
  joinings = sequences(everyone)
  var added = List.filled(everyone.size, 0), prices = Map<List<Int>, Int>()
  for joining in joinings {
    var before = 0
    for position, id in joining {
      joined = joining[..position + 1].sorted()
      after = prices.get_or_insert_by(joined, () => model.cents(joined))
      added[id] += after - before
      before = after
    }
  }

  bill = billing.split(run)
  expect bill.courier_pay.units * joinings.size == added.sum()
  expect bill.lines.size == everyone.size
  expect bill.lines.sum(line => line.charge) + bill.subsidy == bill.courier_pay
  for id, line in bill.lines {
    expect (line.share.units * joinings.size - added[id]).abs() < joinings.size
    expect line.charge.units
      == min(line.share.units, run.orders[id].cap?.units else line.share.units)
    expect line.alone.units == model.cents([id])
  }
}

// With only four places, orders often share one. The times needn't be symmetric or direct.
type Place = Int where 0 <= it < 4
type Bulk = u8 where it <= 3

data Sketch {
  seconds: [[u16; 4]; 4],
  start: Place,
  round_trip: Bool,
  spare_room: Bulk,
  rates: [u16; 4],
  orders: List<OrderSketch>,
} where orders.size <= 4

data OrderSketch { pickup: Place, dropoff: Place, size: Bulk, cap: u16? }

test "small runs are billed as the model bills them" (sketch: Sketch) {
  [per_run, per_order, per_hour, minimum] =
    sketch.rates.map(cents => Money.units(cents)) else panic("there are four rates")
  expect_as_modeled(Run {
    courier: Courier {
      start: "{sketch.start}",
      round_trip: sketch.round_trip,
      bag_capacity: 3 + sketch.spare_room,
      rates: Rates { per_run, per_order, per_hour, minimum },
    },
    travel: numbered_places(4, (from, to) => sketch.seconds[from][to]),
    orders: sketch.orders.map(order => Order {
      restaurant: "Diner",
      pickup: "{order.pickup}",
      dropoff: "{order.dropoff}",
      size: order.size,
      cap: if order.cap is some(cents) { Money.units(cents) } else { none },
    }),
  })
}

fn numbered_places(count: Size, time: fn(Int, Int) -> u32) -> TravelTimes {
  TravelTimes {
    places: List.filled_by(count, place => "{place}"),
    seconds: List.filled_by(count, from => {
      List.filled_by(count, to => if from == to { u32(0) } else { time(from, to) })
    }),
  }
}

fn random_run(seed: u64, order_count: Size, bag_capacity: u32, round_trip: Bool) -> Run {
  var rng = random.new(seed)
  rates = Rates { per_run: 2.50, per_order: 0.75, per_hour: 19.37, minimum: 5 }
  Run {
    courier: Courier { start: "0", round_trip, bag_capacity, rates },
    travel: numbered_places(13, (_, _) => u32(rng.below(1800))),
    orders: List.filled_by(order_count, _ => {
      Order { restaurant: "Diner", pickup: "{rng.below(13)}", dropoff: "{rng.below(13)}" }
    }),
  }
}

// A small bag keeps the number of ways to ride six orders within the model's reach.
test "large runs are billed as the model bills them" {
  (order_count, bag_capacity) = each((5, 5), (6, 1), (6, 2))
  expect_as_modeled(random_run(7, order_count, u32(bag_capacity), each(false, true)))
}

test "on a round trip, no order pays more than it would alone" (seed: u64, spare_room: Bulk) {
  bill = billing.split(random_run(seed, 6, 1 + spare_room, round_trip: true))
  expect bill.lines.all(line => line.charge <= line.alone)
}
