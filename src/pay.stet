// Money, and what the courier is paid for a route.
import json { Json }

pub type Money = Decimal(2)
pub type Amount = Money where it >= 0, "can't be negative"

// Sharing adds up cents over 720 orders of joining, and that sum has to fit in an Int.
pub const max_pay: Money = 100_000_000_000_000
pub type Pay = Money where 0 <= it <= max_pay

pub data Rates is Json {
  per_run: Amount = 0,
  per_order: Amount = 0,
  per_hour: Amount,
  minimum: Amount = 0,  // The least that a run pays, however short it is.
}

// The pay would be over max_pay.
pub data TooLarge {}

const seconds_per_hour = 3600

pub spec fn Rates.cents_owed(self, order_count: Int, seconds: Int) -> Int {
  for_time = (@per_hour.units * seconds).ceil_div(3600)
  earned = @per_run.units + @per_order.units * order_count + for_time
  if order_count == 0 { 0 } else { max(earned, @minimum.units) }
}

// A part of a cent is rounded up, in the courier's favor. With no orders there's no run to pay for.
internal fn Rates.pay_for(self, order_count: Size, seconds: Size) -> Pay {
  claim fails == (@cents_owed(order_count, seconds) > max_pay.units)
  claim if succeeds { result.units == @cents_owed(order_count, seconds) }

  // The courier never rides for less than the hourly rate.
  claim if succeeds and order_count > 0 { result.units * 3600 >= @per_hour.units * seconds }

  if order_count == 0 { return 0 }

  for_time = (i128(@per_hour.units) * seconds + seconds_per_hour - 1) / seconds_per_hour
  earned = i128(@per_order.units) * order_count + @per_run.units + for_time
  cents = max(earned, i128(@minimum.units))
  if cents > max_pay.units { fail TooLarge {} }
  Money.units(Int(cents))
}

// More orders or a longer ride never pay the courier less.
pub proof fn more_work_never_pays_less(
  rates: Rates,
  orders: Size,
  seconds: Size,
  more_orders: Size,
  more_seconds: Size,
) {
  require orders <= more_orders, seconds <= more_seconds
  claim rates.cents_owed(orders, seconds) <= rates.cents_owed(more_orders, more_seconds)
}
