// Lays a bill out for people to read.
import split_run { Bill, Group, OrderId, PriceList, Route, Spot }
import unicode

pub fn charges(bill: Bill) -> Text {
  var rows: List<List<Text>> = [["Restaurant", "Orders", "Alone", "Share", "Charge", "Saving"]]
  for statement in bill.statements() {
    var row: List<Text> = [
      statement.restaurant,
      order_numbers(statement.orders),
      "{statement.alone}",
      "{statement.share}",
      "{statement.charge}",
      "{statement.saving()}",
    ]
    if statement.charge < statement.share { row.push("capped") }
    rows.push(row)
  }

  rows.push(["Cooperative's subsidy", "", "", "", "{bill.subsidy}"])
  rows.push(["Courier's pay", "", "", "", "{bill.courier_pay}"])
  unicode.format_table(rows, [:left, :left, :right, :right, :right, :right])
}

// Every group's price and route, from the orders riding alone to the whole run.
pub fn priced_routes(list: PriceList) -> Text {
  var all_groups = List.filled_by(list.prices.size - 1, index => Group { index: index + 1 })
  all_groups.sort_by(group => (group.size(), group.members()))

  var rows: List<List<Text>> = [["Orders", "Price", "Time", "Route (+ collects, - delivers)"]]
  for group in all_groups {
    route = list.route(group)
    time = "{route.seconds / 60}m{(route.seconds % 60).zero_pad(2)}s"
    rows.push([
      order_numbers(group.members()),
      "{list.price(group)}",
      time,
      directions(list, route),
    ])
  }

  unicode.format_table(rows, [:left, :right, :right])
}

// Such as "Depot > Market +1 +2 > Library -1 > Hilltop -2".
fn directions(list: PriceList, route: Route) -> Text {
  var at = list.job.start, text = list.roads.names[list.job.start]
  for stop in route.stops {
    sign = if stop.action == :collect { "+" } else { "-" }
    text += "{ride(list, at, stop.spot)} {sign}{order_numbers([stop.order])}"
    at = stop.spot
  }

  if list.job.is_round_trip { text += ride(list, at, list.job.start) }
  text
}

fn ride(list: PriceList, from: Spot, to: Spot) -> Text {
  if from == to { return "" }

  places = list.roads.via(from, to) + [list.roads.names[to]]
  places.map(place => " > {place}").join("")
}

// People count orders from 1.
fn order_numbers(orders: [OrderId]) -> Text { orders.map(order => "{order + 1}").join("+") }
