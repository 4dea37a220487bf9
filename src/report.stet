// Lays a bill out for people to read.
import unicode
import ./billing { Bill }
import ./groups { OrderId }

pub fn charges(bill: Bill) -> Text {
  var rows: List<List<Text>> = [["Restaurant", "Orders", "Alone", "Share", "Charge", "Saving"]]
  for statement in bill.statements() {
    var row: List<Text> = [
      statement.restaurant,
      order_numbers(statement.orders),
      "{statement.alone}",
      "{statement.share}",
      "{statement.charge}",
      "{statement.saving()}",
    ]
    if statement.charge < statement.share { row.push("capped") }
    rows.push(row)
  }

  rows.push(["Cooperative's subsidy", "", "", "", "{bill.subsidy}"])
  rows.push(["Courier's pay", "", "", "", "{bill.courier_pay}"])
  unicode.format_table(rows, [:left, :left, :right, :right, :right, :right])
}

// People count orders from 1.
fn order_numbers(orders: [OrderId]) -> Text { orders.map(order => "{order + 1}").join("+") }
