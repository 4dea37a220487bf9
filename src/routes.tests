// The spots are along a street, a minute apart, and the courier starts at one end.
fn on_a_street(trips: [(Spot, Spot)], bag_capacity: u32, is_round_trip: Bool = false) -> Job {
  var seconds = [[u32(0); max_spots]; max_spots]
  for from in 0..max_spots {
    for to in 0..max_spots { seconds[from][to] = u32(60 * (from - to).abs()) }
  }

  Job {
    seconds,
    start: 0,
    is_round_trip,
    bag_capacity,
    trips: trips.map(((pickup, dropoff)) => Trip { pickup, dropoff, size: 1 }),
  }
}

fn Job.whole_route(self) -> Route { @best_routes()[Group.first(@trips.size).index] }
fn Route.spots(self) -> List<Int> { @stops.map(stop => Int(stop.spot)) }

test "orders that fit in the bag ride together" {
  route = on_a_street([(1, 4), (2, 5)], 2).whole_route()
  expect route.spots() == [1, 2, 4, 5] and route.seconds == 5 * 60
}

test "a full bag is emptied before the next pickup" {
  route = on_a_street([(1, 4), (2, 5)], 1).whole_route()
  expect route.spots() == [1, 4, 2, 5] and route.seconds == 9 * 60
}

test "the courier rides past a drop-off to collect its order first" {
  route = on_a_street([(5, 1)], 1).whole_route()
  expect route.spots() == [5, 1] and route.seconds == 9 * 60
}

test "each group has its own route, and a round trip includes the ride back" {
  routes = on_a_street([(1, 4), (2, 5)], 2, is_round_trip: true).best_routes()
  expect routes.map(route => route.seconds / 60) == [0, 8, 10, 10]
}

test "six orders at twelve spots" {
  route = on_a_street([(6, 7), (5, 8), (4, 9), (3, 10), (2, 11), (1, 12)], 6).whole_route()
  expect route.spots() == [1, 2, 3, 4, 5, 6, 7, 8, 9, 10, 11, 12]
}
