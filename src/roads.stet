// The quickest rides between the places where a run starts and stops.
import json { Json }
import ./problems { Problem }
import ./rides
import ./routes { Spot, max_spots }

// `seconds` has a row for each place, with the time from there to each place.
pub data TravelTimes is Json { places: List<Text>, seconds: List<List<u32>> }

// The table is square, lists no place twice, and has 0 from each place to itself.
pub spec fn TravelTimes.is_valid(self) -> Bool {
  @seconds.size == @places.size and every place, row in @seconds {
    row.size == @places.size
      and row[place] == 0
      and every earlier in 0..place { @places[earlier] != @places[place] }
  }
}

// The table really has this mistake, at the place that the problem names.
internal spec fn TravelTimes.has_problem(self, problem: Problem) -> Bool {
  match problem {
    :wrong_row_count(rows, places) =>
      rows == @seconds.size and places == @places.size and rows != places
    :repeated_place(name) => @places.count_of(name) > 1
    :wrong_row_size(name) => any place, row in @seconds {
      @places.get(place) == name and row.size != @places.size
    }
    :time_to_itself(name) => any place, row in @seconds {
      @places.get(place) == name and (row.get(place) else 0) != 0
    }
    else => false
  }
}

// This is -1 for a place that isn't listed.
pub spec fn TravelTimes.row_of(self, name: Text) -> Int { @places.find(name) else -1 }

pub type Roads {
  pub readonly names: List<Text>,  // Each spot's place.
  pub readonly seconds: [[u32; max_spots]; max_spots],
  shortcuts: List<List<List<Text>>>,  // Indexed as `seconds` is.
} where names.size <= max_spots
  claim @shortcuts.size == @names.size and every row in @shortcuts { row.size == @names.size }

// Between any two spots, riding through the places that `via` lists takes the time in `seconds`,
// and the table has no quicker way.
pub spec fn Roads.are_quickest_in(self, travel: TravelTimes) -> Bool {
  travel.is_valid() and every from, origin in @names {
    travel.places.has(origin) and every to, destination in @names {
      travel.is_quickest(origin, @via(from, to), destination, @seconds[from][to])
    }
  }
}

pub spec fn TravelTimes.is_quickest(self, from: Text, via: [Text], to: Text, seconds: Int) -> Bool {
  rides.is_quickest(@seconds, @row_of(from), via.map(name => @row_of(name)), @row_of(to), seconds)
}

// Measured times can make a direct ride slower than one through another place, and then the courier
// takes the shortcut. Otherwise an order could speed a route up, and be paid for riding along.
internal fn Roads.between(names: [Text], travel: TravelTimes) -> Roads {
  require names.size <= max_spots
  claim succeeds == (travel.is_valid() and names.all(name => travel.places.has(name)))
  claim if succeeds { result.names == names and result.are_quickest_in(travel) }
  claim if fails Problem(problem) {
    match problem {
      :unknown_place(name) => names.has(name) and not travel.places.has(name)
      else => travel.has_problem(problem)
    }
  }

  travel.check()
  places = names.map(name => travel.places.find(name) else fail Problem.unknown_place(name))

  var seconds = [[u32(0); max_spots]; max_spots], shortcuts = List<List<List<Text>>>()
  for from, origin in places {
    invariant shortcuts.size == from and every row in shortcuts { row.size == names.size }
    invariant every done in 0..from {
      every to, name in names {
        travel.is_quickest(names[done], shortcuts[done][to], name, seconds[done][to])
      }
    }

    quickest = rides.quickest_from(travel.seconds, origin)
    var times = [u32(0); max_spots], ways = List<List<Text>>()
    for to, destination in places {
      invariant ways.size == to and every done in 0..to {
        travel.is_quickest(names[from], ways[done], names[done], times[done])
      }

      times[to] = quickest[destination].seconds
      ways.push(travel.names_of(quickest[destination].via))
    }

    seconds[from] = times
    shortcuts.push(ways)
  }

  Roads { names, seconds, shortcuts }
}

// A place that was named several times always gets its first spot.
pub spec fn Roads.is_spot_of(self, spot: Spot, name: Str) -> Bool {
  @names.get(spot) == name and every earlier in 0..spot { @names.get(earlier) != name }
}

pub fn Roads.spot(self, name: Str) -> Spot {
  require @names.any(each => each == name)
  claim @is_spot_of(result, name)

  @names.find_where(each => each == name) else panic("the roads were built for this place")
}

// The places that the quickest ride passes through, which are none if it's direct.
pub fn Roads.via(self, from: Spot, to: Spot) -> [Text] {
  require from < @names.size, to < @names.size

  @shortcuts[from][to]
}

fn TravelTimes.names_of(self, rows: [Int]) -> List<Text> {
  proved require @is_valid() and rides.are_listed(@seconds, rows)
  claim result.map(name => @row_of(name)) == rows

  rows.map(row => @places[row])
}

fn TravelTimes.check(self) {
  claim succeeds == @is_valid()
  claim if fails Problem(problem) { @has_problem(problem) }

  if @seconds.size != @places.size { fail Problem.wrong_row_count(@seconds.size, @places.size) }

  var seen = Set<Text>()
  for place, name in @places {
    invariant every other: Text { seen.has(other) == @places[..place].has(other) }

    if not seen.add(name) { fail Problem.repeated_place(name) }
    if @seconds[place].size != @places.size { fail Problem.wrong_row_size(name) }
    if @seconds[place][place] != 0 { fail Problem.time_to_itself(name) }
  }
}

pub proof fn no_spot_is_a_shortcut(
  roads: Roads,
  travel: TravelTimes,
  from: Spot,
  stop: Spot,
  to: Spot,
) {
  require roads.are_quickest_in(travel)
  require from < roads.names.size, stop < roads.names.size, to < roads.names.size
  claim roads.seconds[from][to] <= roads.seconds[from][stop] + roads.seconds[stop][to]

  rides.stopping_saves_no_time(
    travel.seconds,
    travel.row_of(roads.names[from]),
    roads.via(from, stop).map(name => travel.row_of(name)),
    travel.row_of(roads.names[stop]),
    roads.via(stop, to).map(name => travel.row_of(name)),
    travel.row_of(roads.names[to]),
    roads.seconds[from][to],
  )
}
