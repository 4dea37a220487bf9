# split-run

A library, and a small command, that shares the cost of a courier's run among up to six orders. It prices the best route for every subset of the orders, and gives each order its Shapley value: what it adds to the price, averaged over every order of joining. The cooperative pays whatever a contract's cap cuts off.

## The command
Build it with `stet release`.

```
$ out/split-run examples/lunch.json
Restaurant             Orders  Alone  Share  Charge  Saving
Noodle Bar             1        7.00   2.67    2.67    4.33
Taqueria               2        7.00   2.67    2.67    4.33
Pizzeria               3       15.40  11.06   10.00    5.40  capped
Cooperative's subsidy                          1.06
Courier's pay                                 16.40
```

`--routes` also lists every subset's price and route, and the last of them is the one to ride. With no file, it reads standard input. It exits with 1 for a mistake in the run, 2 for a wrong option or a file that can't be read, and 3 if output was lost.

A run is JSON, as in [examples/lunch.json](examples/lunch.json):

| Field | Meaning |
|-|-|
| `courier.start` | The place where the paid time begins. |
| `courier.round_trip` | Whether the ride back there is paid too. By default it isn't. |
| `courier.bag_capacity` | How much the bag holds at once, in any whole unit. |
| `courier.rates` | `per_hour`, and optionally `per_run` and `per_order`, which are added up, and a `minimum` for the run. |
| `travel.places`, `travel.seconds` | The places' names, and a row for each with the seconds from there to every place. |
| `orders` | Each has a `restaurant`, a `pickup`, a `dropoff`, and optionally a `size` (1 by default) and a `cap` on its charge. |

## The library
Add it to your project with `stet add DIR coop/split_run`, where DIR is this folder. `split` takes a `Run`, and returns a `Bill` or fails with a `Problem`.

```stet
import coop/split_run { Courier, Group, Order, Rates, Run, TravelTimes }

fn main() {
  bill = split_run.split(Run {
    courier: Courier { start: "Market", bag_capacity: 2, rates: Rates { per_hour: 18 } },
    travel: TravelTimes {
      places: ["Market", "Near", "Far"],
      seconds: [[0, 600, 1800], [600, 0, 1200], [1800, 1200, 0]],
    },
    orders: [
      Order { restaurant: "Diner", pickup: "Market", dropoff: "Near" },
      Order { restaurant: "Bakery", pickup: "Market", dropoff: "Far", cap: 7 },
    ],
  })

  // The diner pays 1.50 in place of 3.00, and the bakery 7.00 in place of 9.00.
  for statement in bill.statements() {
    Console.print("{statement.restaurant} pays {statement.charge} in place of {statement.alone}")
  }

  route = bill.price_list.route(Group.of([0, 1]))
  Console.print("{route.stops.size} stops, with a subsidy of {bill.subsidy}")  // 4 and 0.50
}
```

`price` and `route` take only groups of the run's own orders, and `stet prove` refuses a program that could pass another, such as `Group.of([2])` here. If the group comes from outside, ask `bill.price_list.covers(group)` first.

## What's proved
A valid run always gets a bill, unless the best route for some of its orders would pay over 100 trillion. Any other run is refused. A `Problem` always names a mistake that the run really has, with the right order or place. A run is valid if it has at most six orders, each fits the bag, its places are all listed, and its table is square, with no place twice and 0 from each place to itself. `split` always ends, and neither it nor `statements` panics, given enough memory and stack.

These hold for every bill:
- The restaurants' charges in `statements` plus the subsidy equal the courier's pay, to the cent. So do the orders' charges plus the subsidy.
- Each restaurant has one statement. It lists just that restaurant's orders, totals their shares and charges, and has the price of one run with only those orders, and the saving on it.
- The pay, like every subset's price, is what the rates give for its route. Changing caps changes neither the pay nor any share.
- An order is charged its share or its cap, whichever is less.
- Adding an order never makes a subset cheaper, and no share is negative.
- Every priced route collects each of its orders once and later delivers it, at the right places, and never overfills the bag. No other such route is quicker.
- The time between two stops is the quickest that the given table allows, through any of its places. Riding through the places that `Roads.via` lists takes exactly that time, and it lists none if the direct ride is as quick.
- Each share is less than a cent from what the order adds to the price, averaged over every order of joining.
- Two orders with the same pickup, drop-off, size and cap pay the same, within a cent.

The proofs begin at a `Run` and stop at the `Bill` and its statements. A build that skips the proofs, such as `stet run`, checks the group on every call of `price` and `route`.

## What's only tested
- Who gets a spare cent, which of two equally quick routes is taken, and the order in which restaurants are listed. Whole bills are compared, to the cent and stop by stop, with a brute-force model that tries every route and every order of joining.
- That no order on a round trip pays more than it would alone. A restaurant with several orders can, as [NOTES.md](NOTES.md) explains.
- The command: reading the JSON, printing the tables and routes, the wording of its errors, and its exit codes.
- That another project can add the library, and run the example above.
