// The quickest rides between the places where a run starts and stops.
import json { Json }
import ./problems { Problem }
import ./rides
import ./routes { Spot, max_spots }

// `seconds` has a row for each place, with the time from there to each place.
pub data TravelTimes is Json { places: List<Text>, seconds: List<List<u32>> }

pub type Roads {
  pub readonly names: List<Text>,  // Each spot's place.
  pub readonly seconds: [[u32; max_spots]; max_spots],
  shortcuts: Map<(Int, Int), List<Text>>,
} where names.size <= max_spots

// Measured times can make a direct ride slower than one through another place, and then the courier
// takes the shortcut. Otherwise an order could speed a route up, and be paid for riding along.
pub fn Roads.between(names: [Text], travel: TravelTimes) -> Roads {
  require names.size <= max_spots
  claim if succeeds { result.names == names }

  travel.check()
  places = names.map(name => travel.places.find(name) else fail Problem.unknown_place(name))

  var seconds = [[u32(0); max_spots]; max_spots], shortcuts = Map<(Int, Int), List<Text>>()
  for from, origin in places {
    quickest = rides.quickest_from(travel.seconds, origin)
    for to, destination in places {
      ride = quickest[destination]
      seconds[from][to] = ride.seconds
      shortcuts[(from, to)] = ride.via.map(place => travel.places[place])
    }
  }

  Roads { names, seconds, shortcuts }
}

// A place that was named several times always gets its first spot.
pub spec fn Roads.is_spot_of(self, spot: Spot, name: Str) -> Bool {
  @names.get(spot) == name and every earlier in 0..spot { @names.get(earlier) != name }
}

pub fn Roads.spot(self, name: Str) -> Spot {
  claim @is_spot_of(result, name)

  @names.find_where(each => each == name) else panic("the roads were built for this place")
}

// The places that the quickest ride passes through, which are none if it's direct.
pub fn Roads.via(self, from: Spot, to: Spot) -> List<Text> { @shortcuts.get((from, to)) else [] }

fn TravelTimes.check(self) {
  if @seconds.size != @places.size { fail Problem.wrong_row_count(@seconds.size, @places.size) }

  var seen = Set<Text>()
  for place, name in @places {
    if not seen.add(name) { fail Problem.repeated_place(name) }
    if @seconds[place].size != @places.size { fail Problem.wrong_row_size(name) }
    if @seconds[place][place] != 0 { fail Problem.time_to_itself(name) }
  }
}
