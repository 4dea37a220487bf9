// Prices the best route for every subset of a run's orders. Nothing here knows about contracts.
import json { Json }
import ./groups { Group, OrderId, max_orders }
import ./pay { Pay, Rates }
import ./problems { Problem }
import ./roads { Roads, TravelTimes }
import ./routes { Job, Route, Trip }
import ./shapley

part proofs/pricing

pub data Courier is Json {
  start: Text,
  round_trip: Bool = false,  // Whether the ride back to the start is part of the run.
  bag_capacity: u32,
  rates: Rates,
}

pub data Delivery { pickup: Text, dropoff: Text, size: u32 }

// Routes and prices are listed by their group's index.
pub type PriceList {
  pub readonly roads: Roads,
  pub readonly job: Job,
  pub readonly rates: Rates,
  pub readonly routes: List<Route>,
  pub readonly prices: List<Pay>,
}
  claim @routes.size == 1 << @job.trips.size and @prices.size == @routes.size
  claim every index, route in @routes { @job.is_best(Group { index }, route) }
  claim every index, price in @prices {
    price.units == @rates.cents_owed(Group { index }.size(), @routes[index].seconds)
  }

  claim shapley.never_fall(@prices)

// The job is this courier's and has these deliveries, and its times are the quickest in this table.
pub spec fn is_job_for(
  job: Job,
  roads: Roads,
  courier: Courier,
  deliveries: [Delivery],
  travel: TravelTimes,
) -> Bool {
  roads.are_quickest_in(travel)
    and job.seconds == roads.seconds
    and roads.is_spot_of(job.start, courier.start)
    and job.is_round_trip == courier.round_trip
    and job.bag_capacity == courier.bag_capacity
    and job.trips.size == deliveries.size
    and every order, trip in job.trips {
      roads.is_spot_of(trip.pickup, deliveries[order].pickup)
        and roads.is_spot_of(trip.dropoff, deliveries[order].dropoff)
        and trip.size == deliveries[order].size
    }
}

internal spec fn PriceList.is_for(
  self,
  courier: Courier,
  deliveries: [Delivery],
  travel: TravelTimes,
) -> Bool {
  @rates == courier.rates and is_job_for(@job, @roads, courier, deliveries, travel)
}

pub spec fn can_be_ridden(courier: Courier, deliveries: [Delivery], travel: TravelTimes) -> Bool {
  deliveries.size <= 6
    and travel.is_valid()
    and travel.places.has(courier.start)
    and every delivery in deliveries {
      delivery.size <= courier.bag_capacity
        and travel.places.has(delivery.pickup)
        and travel.places.has(delivery.dropoff)
    }
}

// Even by its best route, some group of the orders would cost over 100 trillion. The cents are
// written out, so that a slip in max_pay can't change the claims too.
pub spec fn costs_too_much(courier: Courier, deliveries: [Delivery], travel: TravelTimes) -> Bool {
  any job: Job {
    any roads: Roads { is_job_for(job, roads, courier, deliveries, travel) } and any group: Group {
      any route: Route {
        job.is_best(group, route)
          and courier.rates.cents_owed(group.size(), route.seconds) > 100 * 100_000_000_000_000
      }
    }
  }
}

// The run really has this mistake, in the order or at the place that the problem names.
pub spec fn has_problem(
  courier: Courier,
  deliveries: [Delivery],
  travel: TravelTimes,
  problem: Problem,
) -> Bool {
  match problem {
    :too_many_orders(count) => count == deliveries.size and count > 6
    :too_big_for_bag(order) =>
      order < deliveries.size and deliveries[order].size > courier.bag_capacity
    :unknown_place(name) => {
      is_a_stop = deliveries.any(delivery => name == delivery.pickup or name == delivery.dropoff)
      (name == courier.start or is_a_stop) and not travel.places.has(name)
    }
    :pay_too_large => costs_too_much(courier, deliveries, travel)
    else => travel.has_problem(problem)
  }
}

internal fn PriceList.new(
  courier: Courier,
  deliveries: [Delivery],
  travel: TravelTimes,
) -> PriceList {
  claim terminates
  claim never panics except ["deep recursion"]
  claim if succeeds { result.is_for(courier, deliveries, travel) }
  claim if fails Problem(problem) { has_problem(courier, deliveries, travel, problem) }
  claim if can_be_ridden(courier, deliveries, travel) {
    succeeds or (fails Problem.pay_too_large and costs_too_much(courier, deliveries, travel))
  } else {
    fails
  }

  if deliveries.size > max_orders { fail Problem.too_many_orders(deliveries.size) }
  if deliveries.find_where(delivery => delivery.size > courier.bag_capacity) is some(order) {
    fail Problem.too_big_for_bag(order)
  }

  var names: List<Text> = [courier.start]
  for delivery in deliveries { names.extend([delivery.pickup, delivery.dropoff]) }
  roads = Roads.between(names, travel)
  job = Job {
    seconds: roads.seconds,
    start: roads.spot(courier.start),
    is_round_trip: courier.round_trip,
    bag_capacity: courier.bag_capacity,
    trips: deliveries.map(delivery => Trip {
      pickup: roads.spot(delivery.pickup),
      dropoff: roads.spot(delivery.dropoff),
      size: delivery.size,
    }),
  }

  routes = job.best_routes()
  proof no_shortcuts_are_left(job, roads, travel)
  proof pay_never_falls(job, courier.rates, routes)

  var prices = List<Pay>()
  for index, route in routes {
    price = courier.rates.pay_for(Group { index }.size(), route.seconds) catch pay.TooLarge(_) {
      fail Problem.pay_too_large
    }

    prices.push(price)
  }

  PriceList { roads, job, rates: courier.rates, routes, prices }
}

// Whether the group has only orders of this run. No other group has a route or a price.
pub fn PriceList.covers(self, group: Group) -> Bool {
  claim result == every order in @job.trips.size..max_orders { not group.has(order) }

  group.index < @prices.size
}

// `stet prove` refuses a caller that could pass any other group. In a build that skips the proofs,
// the plain `require` stops the call.
pub fn PriceList.route(self, group: Group) -> read Route {
  require @covers(group)
  proved require @covers(group)
  claim @job.is_best(group, result)

  @routes[group.index]
}

pub fn PriceList.price(self, group: Group) -> Pay {
  require @covers(group)
  proved require @covers(group)
  claim result.units == @rates.cents_owed(group.size(), @route(group).seconds)

  @prices[group.index]
}

// Two orders that make the same trip add the same to any group's price.
pub proof fn twins_are_interchangeable(list: PriceList, a: OrderId, b: OrderId) {
  require list.job.are_twins(a, b)
  claim shapley.are_interchangeable(list.prices, a, b)

  prove every others: Group {
    others.has(a)
      or others.has(b)
      or shapley.cents_for(list.prices, others.plus(a))
        == shapley.cents_for(list.prices, others.plus(b))
  } by {
    spec with_a = others.plus(a).index
    spec with_b = others.plus(b).index
    groups.stays_in_run(others, a, list.job.trips.size)
    if not others.has(a) and not others.has(b) and with_a < list.routes.size {
      routes.twins_take_as_long(list.job, others, a, b, list.routes[with_a], list.routes[with_b])
    }
  }
}
