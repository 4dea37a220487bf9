// Finds the quickest route for every group of a run's orders.
import ./groups { Group, OrderId, max_orders, nobody }

part proofs/routes, proofs/fewer_orders

// A spot is a place where the courier starts or stops, so there's the start and two for each order.
pub const max_spots = 1 + 2 * max_orders
pub type Spot = Int where 0 <= it < max_spots

// What a route needs to know about an order. Contracts are left out, so they can't affect it.
pub data Trip { pickup: Spot, dropoff: Spot, size: u32 }

pub data Job {
  seconds: [[u32; max_spots]; max_spots],  // Indexed by where from, and then where to.
  start: Spot,
  is_round_trip: Bool,
  bag_capacity: u32,
  trips: List<Trip>,
} where trips.size <= max_orders and trips.all(trip => trip.size <= bag_capacity)

pub type Action = collect | deliver
pub data Stop { action: Action, order: OrderId, spot: Spot }
pub data Route { stops: List<Stop>, seconds: Size }

// How far a run has got. The best way to finish it depends on nothing else.
data Progress { at: Spot, waiting: Group, in_bag: Group }

// How many of the stops do this to the order.
pub spec fn times(stops: [Stop], action: Action, order: Int) -> Int {
  stops.count(stop => stop.action == action and stop.order == order)
}

// How much fuller the bag is after a stop.
pub spec fn Job.load_change(self, stop: Stop) -> Int {
  trip = @trips.get(stop.order) else return 0
  if stop.action == :collect { Int(trip.size) } else { -Int(trip.size) }
}

pub spec fn Job.is_at_its_spot(self, stop: Stop) -> Bool {
  trip = @trips.get(stop.order) else return false
  stop.spot == if stop.action == :collect { trip.pickup } else { trip.dropoff }
}

// The stops collect and deliver each of the group's orders once, at the right spots. At no point
// has an order been delivered without being collected, and at no point is the bag overfull.
pub spec fn Job.serves(self, group: Group, stops: [Stop]) -> Bool {
  is_complete = every order: OrderId {
    expected = if group.has(order) { 1 } else { 0 }
    times(stops, :collect, order) == expected and times(stops, :deliver, order) == expected
  }

  collects_first = every done in 0..=stops.size {
    every order: OrderId {
      times(stops[..done], :deliver, order) <= times(stops[..done], :collect, order)
    }
  }

  fits = every done in 0..=stops.size {
    stops[..done].sum(stop => @load_change(stop)) <= @bag_capacity
  }

  is_complete and collects_first and fits and every stop in stops { @is_at_its_spot(stop) }
}

pub spec fn Job.duration(self, from: Spot, stops: [Stop]) -> Int {
  next = stops.first() else return if @is_round_trip { Int(@seconds[from][@start]) } else { 0 }
  @seconds[from][next.spot] + @duration(next.spot, stops[1..])
}

// The route serves the group, takes as long as it says, and no other that serves it is quicker.
pub spec fn Job.is_best(self, group: Group, route: Route) -> Bool {
  @serves(group, route.stops)
    and route.seconds == @duration(@start, route.stops)
    and every other: List<Stop> {
      if @serves(group, other) { route.seconds <= @duration(@start, other) }
    }
}

pub spec fn Job.are_twins(self, a: OrderId, b: OrderId) -> Bool {
  a < @trips.size and b < @trips.size and @trips[a] == @trips[b]
}

pub spec fn Job.visits(self, spot: Spot) -> Bool {
  spot == @start or @trips.any(trip => trip.pickup == spot or trip.dropoff == spot)
}

// Calling at one of the job's spots on the way between two others never saves time.
pub spec fn Job.has_no_shortcuts(self) -> Bool {
  every from: Spot {
    every stop: Spot {
      every to: Spot {
        if @visits(from) and @visits(stop) and @visits(to) {
          @seconds[from][to] <= @seconds[from][stop] + @seconds[stop][to]
        }
      }
    }
  }
}

// Returns a route for each group, at the group's index.
internal fn Job.best_routes(self) -> List<Route> {
  claim terminates
  claim never panics except ["deep recursion"]
  claim result.size == 1 << @trips.size
  claim every index, route in result { @is_best(Group { index }, route) }

  // Groups share their endings: once an order is delivered, it's as if it had never joined.
  var known = Map<Progress, Route>(), routes = List<Route>()
  for index in 0..1 << @trips.size {
    invariant routes.size == index and @are_best_finishes(known)

    route = @best_finish(@outset(Group { index }), edit known)
    proof best_from_the_outset(self, Group { index }, route)
    routes.push(route)
  }

  routes
}

fn Job.outset(self, group: Group) -> Progress {
  Progress { at: @start, waiting: group, in_bag: nobody }
}

// Tries every stop that could come next. In a tie, the order that's listed first goes first.
fn Job.best_finish(self, progress: Progress, edit known: Map<Progress, Route>) -> Route {
  decreases progress.stops_left()
  proved require @are_best_finishes(known) and @has_orders_of(progress)
  claim terminates
  claim @is_best_finish(progress, result) and @are_best_finishes(known)

  if known.get(progress) is some(route) { return route }
  if progress.is_done() {
    seconds = if @is_round_trip { @seconds[progress.at][@start] } else { 0 }
    return Route { stops: [], seconds }
  }

  var best: Route? = none
  for order in 0..@trips.size {
    invariant @are_best_finishes(known)  // The cache only ever holds best routes.
    invariant if best is some(route) { @is_finish(progress, route) }
    invariant every tried in 0..order {
      if @next_stop(progress, tried) is some(stop) {
        best is some(route) and @takes_at_least(progress, stop, route.seconds)
      }
    }

    stop = @next_stop(progress, order) else continue

    // allow(deep-input): each call makes a stop, and a run has only two for each order.
    rest = @best_finish(progress.after(stop), edit known)
    proof duration_is_bounded(self, progress.after(stop), rest.stops)
    seconds = rest.seconds + @seconds[progress.at][stop.spot]
    if best is some(route) and route.seconds <= seconds { continue }
    best = Route { stops: [stop] + rest.stops, seconds }
  }

  proof has_a_next_stop(self, progress)
  route = best else panic("there's always a next stop, since any order fits in an empty bag")
  proof best_of_next_stops(self, progress, route)
  known[progress] = route
  route
}

// The stop that moves this order along, or none if it needs none or there's no room for it yet.
fn Job.next_stop(self, progress: Progress, order: OrderId) -> Stop? {
  trip = try @trips.get(order)
  if progress.in_bag.has(order) { return Stop { action: :deliver, order, spot: trip.dropoff } }
  if progress.waiting.has(order) and @load(progress.in_bag) + trip.size <= @bag_capacity {
    return Stop { action: :collect, order, spot: trip.pickup }
  }

  none
}

fn Job.load(self, in_bag: Group) -> Int {
  claim result == @exact_load(in_bag)

  var total = 0
  for order, trip in @trips {
    if in_bag.has(order) { total += trip.size }
  }

  total
}

fn Progress.is_done(self) -> Bool { @waiting == nobody and @in_bag == nobody }

fn Progress.after(self, stop: Stop) -> Progress {
  match stop.action {
    :collect => Progress {
      at: stop.spot,
      waiting: @waiting.without(stop.order),
      in_bag: @in_bag.plus(stop.order),
    }
    :deliver => Progress { at: stop.spot, waiting: @waiting, in_bag: @in_bag.without(stop.order) }
  }
}
