import random
import split_run { Courier, Order, Rates, Run, TravelTimes }

// Places are named by their rows. The times differ so much that shortcuts often pass through
// several places, and the way back is another one.
fn random_run(seed: u64, round_trip: Bool) -> Run {
  var rng = random.new(seed)
  Run {
    courier: Courier {
      start: "{rng.below(8)}",
      round_trip,
      bag_capacity: 2,
      rates: Rates { per_hour: 18 },
    },
    travel: TravelTimes {
      places: List.filled_by(8, place => "{place}"),
      seconds: List.filled_by(8, from => {
        List.filled_by(8, to => if from == to { u32(0) } else { u32(rng.below(1800)) })
      }),
    },
    orders: List.filled_by(4, _ => {
      Order { restaurant: "Diner", pickup: "{rng.below(8)}", dropoff: "{rng.below(8)}" }
    }),
  }
}

fn number(word: Str) -> Int { word.to_int() else panic("this word should be a number") }

fn printed_rows(list: PriceList) -> List<List<Text>> {
  priced_routes(list).lines()[1..].map(line => line.words().map(word => "{word}"))
}

// Follows the directions as a courier would, and returns the seconds that they take by the table.
fn follow(run: Run, words: [Text], orders: [OrderId]) -> Int {
  expect words[0] == run.courier.start

  var at = number(words[0]), seconds = 0, collected = List<OrderId>(), delivered = List<OrderId>()
  for word in words[1..].filter(word => word != ">") {
    if word.strip_prefix("+") is some(order) {
      expect at == number(run.orders[number(order) - 1].pickup)
      collected.push(number(order) - 1)
    } else if word.strip_prefix("-") is some(order) {
      expect at == number(run.orders[number(order) - 1].dropoff)
      expect collected.has(number(order) - 1)
      delivered.push(number(order) - 1)
    } else {
      seconds += run.travel.seconds[at][number(word)]
      at = number(word)
    }

    expect collected.size - delivered.size <= run.courier.bag_capacity
  }

  expect collected.sorted() == orders and delivered.sorted() == orders
  expect at == number(run.courier.start) or not run.courier.round_trip
  seconds
}

test "printed directions serve their orders in the printed time" (seed: u64, round_trip: Bool) {
  run = random_run(seed, round_trip)
  list = split_run.split(run).price_list
  for row in printed_rows(list) {
    orders = row[0].split('+').map(word => OrderId(number(word) - 1))
    seconds = follow(run, row[3..], orders)
    expect seconds == list.route(Group.of(orders)).seconds
    expect row[1] == "{list.price(Group.of(orders))}"
    expect row[2] == "{seconds / 60}m{(seconds % 60).zero_pad(2)}s"
  }
}

test "subsets are listed by size, and then by their orders" {
  rows = printed_rows(split_run.split(random_run(1, round_trip: false)).price_list)
  expect rows.map(row => row[0]).join(" ")
    == "1 2 3 4 1+2 1+3 1+4 2+3 2+4 3+4 1+2+3 1+2+4 1+3+4 2+3+4 1+2+3+4"
}
