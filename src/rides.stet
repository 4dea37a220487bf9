// Finds the quickest rides in a table of direct times, whose places are numbered by their rows.

part proofs/rides

// Rides that part only at their last leg share one list of the places on the way.
pub data Ride { seconds: u32, via: Frozen<List<Int>> }

pub spec fn is_square(direct: [List<u32>]) -> Bool {
  every row in direct { row.size == direct.size }
}

pub spec fn leg(direct: [List<u32>], from: Int, to: Int) -> Int {
  if 0 <= from < direct.size and 0 <= to < direct[from].size { Int(direct[from][to]) } else { 0 }
}

// How long it takes to ride through each of these places in turn.
pub spec fn time_via(direct: [List<u32>], from: Int, via: [Int], to: Int) -> Int {
  last = via.last() else return leg(direct, from, to)
  time_via(direct, from, via[..via.size - 1], last) + leg(direct, last, to)
}

pub spec fn are_listed(direct: [List<u32>], places: [Int]) -> Bool {
  every place in places { 0 <= place < direct.size }
}

// Any number of places to ride through, even more than a List could hold.
pub spec data Detour { via: List<Int> }

pub spec fn takes_at_least(direct: [List<u32>], from: Int, to: Int, seconds: Int) -> Bool {
  every detour: Detour {
    if are_listed(direct, detour.via) { seconds <= time_via(direct, from, detour.via, to) }
  }
}

// The ride takes as long as it says, and none through any other listed places is quicker.
pub spec fn is_quickest(direct: [List<u32>], from: Int, via: [Int], to: Int, seconds: Int) -> Bool {
  are_listed(direct, via)
    and seconds == time_via(direct, from, via, to)
    and (via.is_empty() or seconds < leg(direct, from, to))  // In a tie, it's the direct ride.
    and takes_at_least(direct, from, to, seconds)
}

// Returns the ride to each place. This is Dijkstra's search, which needs no heap on a full table.
pub fn quickest_from(direct: [List<u32>], origin: Size) -> List<Ride> {
  proved require is_square(direct) and origin < direct.size
  claim result.size == direct.size
  claim every to, ride in result { is_quickest(direct, origin, ride.via, to, ride.seconds) }

  var rides = direct[origin].map(seconds => Ride { seconds, via: Frozen.of([]) })
  var is_settled = List.filled(direct.size, false)
  while nearest_unsettled(rides, is_settled) is some(place) {
    decreases is_settled.count(settled => not settled)

    // Every ride is a real one, and no leg from a settled place improves it.
    invariant every to, ride in rides { is_possible(direct, origin, to, ride) }
    invariant every done in 0..direct.size {
      every to in 0..direct.size {
        if is_settled[done] {
          rides[to].seconds <= rides[done].seconds + leg(direct, done, to)
        }
      }
    }

    // Places are settled nearest first.
    invariant every done in 0..direct.size {
      every to in 0..direct.size {
        if is_settled[done] and not is_settled[to] { rides[done].seconds <= rides[to].seconds }
      }
    }

    take_shortcuts_through(direct, origin, place, edit rides)
    is_settled[place] = true
  }

  proof quickest_once_settled(direct, origin, rides)
  rides
}

fn nearest_unsettled(rides: [Ride], is_settled: [Bool]) -> Size? {
  require is_settled.size == rides.size
  claim if result is some(nearest) {
    nearest < rides.size and not is_settled[nearest] and every place in 0..rides.size {
      is_settled[place] or rides[nearest].seconds <= rides[place].seconds
    }
  } else {
    every settled in is_settled { settled }
  }

  var nearest: Size? = none
  for place, ride in rides {
    if is_settled[place] { continue }
    if nearest is some(best) and rides[best].seconds <= ride.seconds { continue }
    nearest = place
  }

  nearest
}

fn take_shortcuts_through(direct: [List<u32>], origin: Size, place: Size, edit rides: List<Ride>) {
  proved require is_square(direct) and rides.size == direct.size and place < direct.size
  proved require every to, ride in rides { is_possible(direct, origin, to, ride) }
  claim rides.size == direct.size
  claim every to, ride in rides { is_possible(direct, origin, to, ride) }
  claim every to, ride in rides {
    ride.seconds
      == min((old rides)[to].seconds, (old rides)[place].seconds + leg(direct, place, to))
  }

  so_far = Int(rides[place].seconds)
  via = Frozen.of(rides[place].via[..] + [Int(place)])
  for to, onward in direct[place] {
    if so_far + onward < rides[to].seconds {
      rides[to] = Ride { seconds: u32(so_far + onward), via }
    }
  }
}
