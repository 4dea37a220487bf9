// Finds the quickest route for every group of a run's orders.
import ./groups { Group, OrderId, max_orders, nobody }

// A spot is a place where the courier starts or stops, so there's the start and two for each order.
pub const max_spots = 1 + 2 * max_orders
pub type Spot = Int where 0 <= it < max_spots

// What a route needs to know about an order. Contracts are left out, so they can't affect it.
pub data Trip { pickup: Spot, dropoff: Spot, size: u32 }

pub data Job {
  seconds: [[u32; max_spots]; max_spots],  // Indexed by where from, and then where to.
  start: Spot,
  is_round_trip: Bool,
  bag_capacity: u32,
  trips: List<Trip>,
} where trips.size <= max_orders and trips.all(trip => trip.size <= bag_capacity)

pub type Action = collect | deliver
pub data Stop { action: Action, order: OrderId, spot: Spot }
pub data Route { stops: List<Stop>, seconds: Size }

// How far a run has got. The best way to finish it depends on nothing else.
data Progress { at: Spot, waiting: Group, in_bag: Group }

// Returns a route for each group, at the group's index.
pub fn Job.best_routes(self) -> List<Route> {
  // Groups share their endings: once an order is delivered, it's as if it had never joined.
  var known = Map<Progress, Route>(), routes = List<Route>()
  for index in 0..1 << @trips.size {
    routes.push(@best_finish(@outset(Group { index }), edit known))
  }

  routes
}

fn Job.outset(self, group: Group) -> Progress {
  Progress { at: @start, waiting: group, in_bag: nobody }
}

// Tries every stop that could come next. In a tie, the order that's listed first goes first.
fn Job.best_finish(self, progress: Progress, edit known: Map<Progress, Route>) -> Route {
  if known.get(progress) is some(route) { return route }
  if progress.is_done() {
    seconds = if @is_round_trip { @seconds[progress.at][@start] } else { 0 }
    return Route { stops: [], seconds }
  }

  var best: Route? = none
  for order in 0..@trips.size {
    stop = @next_stop(progress, order) else continue
    rest = @best_finish(progress.after(stop), edit known)
    seconds = rest.seconds + @seconds[progress.at][stop.spot]
    if best is some(route) and route.seconds <= seconds { continue }
    best = Route { stops: [stop] + rest.stops, seconds }
  }

  route = best else panic("there's always a next stop, since any order fits in an empty bag")
  known[progress] = route
  route
}

// The stop that moves this order along, or none if it needs none or there's no room for it yet.
fn Job.next_stop(self, progress: Progress, order: OrderId) -> Stop? {
  trip = try @trips.get(order)
  if progress.in_bag.has(order) { return Stop { action: :deliver, order, spot: trip.dropoff } }
  if progress.waiting.has(order) and @load(progress.in_bag) + trip.size <= @bag_capacity {
    return Stop { action: :collect, order, spot: trip.pickup }
  }

  none
}

fn Job.load(self, in_bag: Group) -> Int {
  var total = 0
  for order, trip in @trips {
    if in_bag.has(order) { total += trip.size }
  }

  total
}

fn Progress.is_done(self) -> Bool { @waiting == nobody and @in_bag == nobody }

fn Progress.after(self, stop: Stop) -> Progress {
  match stop.action {
    :collect => Progress {
      at: stop.spot,
      waiting: @waiting.without(stop.order),
      in_bag: @in_bag.plus(stop.order),
    }
    :deliver => Progress { at: stop.spot, waiting: @waiting, in_bag: @in_bag.without(stop.order) }
  }
}
