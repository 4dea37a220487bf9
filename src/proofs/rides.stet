// The search ends when no single leg improves any ride. By induction, no longer detour does either.
part of rides

// The ride takes as long as it says, and only leaves the direct road to save time.
spec fn is_possible(direct: [List<u32>], from: Int, to: Int, ride: Ride) -> Bool {
  are_listed(direct, ride.via)
    and ride.seconds == time_via(direct, from, ride.via, to)
    and (ride.via.is_empty() or ride.seconds < leg(direct, from, to))
}

spec fn are_settled(direct: [List<u32>], origin: Int, rides: [Ride]) -> Bool {
  rides.size == direct.size and every to, ride in rides {
    is_possible(direct, origin, to, ride) and every last in 0..rides.size {
      ride.seconds <= rides[last].seconds + leg(direct, last, to)
    }
  }
}

proof fn no_detour_is_quicker(
  direct: [List<u32>],
  origin: Int,
  rides: [Ride],
  via: [Int],
  to: Int,
) {
  decreases via.size
  require are_settled(direct, origin, rides), are_listed(direct, via), 0 <= to < direct.size
  claim rides[to].seconds <= time_via(direct, origin, via, to)

  if via.last() is some(last) {
    no_detour_is_quicker(direct, origin, rides, via[..via.size - 1], last)
  }
}

proof fn quickest_once_settled(direct: [List<u32>], origin: Int, rides: [Ride]) {
  require are_settled(direct, origin, rides)
  claim every to, ride in rides { is_quickest(direct, origin, ride.via, to, ride.seconds) } by {
    prove every other: Detour {
      if are_listed(direct, other.via) { ride.seconds <= time_via(direct, origin, other.via, to) }
    } by {
      no_detour_is_quicker(direct, origin, rides, other.via, to)
    }
  }
}

proof fn times_add_up(
  direct: [List<u32>],
  from: Int,
  there: [Int],
  stop: Int,
  onward: [Int],
  to: Int,
) {
  decreases onward.size
  claim time_via(direct, from, there + [stop] + onward, to)
    == time_via(direct, from, there, stop) + time_via(direct, stop, onward, to)

  if onward.last() is some(last) {
    times_add_up(direct, from, there, stop, onward[..onward.size - 1], last)
  }
}

// Two rides in a row are one detour, so they can't beat the quickest ride.
pub proof fn stopping_saves_no_time(
  direct: [List<u32>],
  from: Int,
  there: [Int],
  stop: Int,
  onward: [Int],
  to: Int,
  seconds: Int,
) {
  require are_listed(direct, there), 0 <= stop < direct.size, are_listed(direct, onward)
  require takes_at_least(direct, from, to, seconds)
  claim seconds <= time_via(direct, from, there, stop) + time_via(direct, stop, onward, to)

  times_add_up(direct, from, there, stop, onward, to)
}
