// The reasons why a run can't be billed.
import ./groups { OrderId, max_orders }
import ./pay { max_pay }

pub type Problem =
  | repeated_place(Text)
  | unknown_place(Text)
  | wrong_row_count(rows: Size, places: Size)
  | wrong_row_size(from: Text)
  | time_to_itself(Text)
  | too_many_orders(Size)
  | too_big_for_bag(OrderId)
  | pay_too_large

pub Problem is Shown {
  fn text(self) -> Text {
    match self {
      :repeated_place(name) => "the place \"{name}\" is listed twice"
      :unknown_place(name) => "there are no travel times for \"{name}\""
      :wrong_row_count(rows, places) => "the travel times have {rows.with_noun("row", "rows")} for {places.with_noun("place", "places")}"
      :wrong_row_size(from) => "the travel times from \"{from}\" need one entry for each place"
      :time_to_itself(name) => "the travel time from \"{name}\" to itself must be 0"
      :too_many_orders(count) => "a run carries at most {max_orders} orders, and this has {count}"
      :too_big_for_bag(order) => "order {order + 1} doesn't fit in the bag"
      :pay_too_large => "the courier's pay would be over {max_pay.text().with_commas()}"
    }
  }
}
