// Money, and what the courier is paid for a route.

pub type Money = Decimal(2)
pub type Amount = Money where it >= 0, "can't be negative"

pub data Rates {
  per_run: Amount = 0,
  per_order: Amount = 0,
  per_hour: Amount,
  minimum: Amount = 0,  // The least that a run pays, however short it is.
}

// The pay doesn't fit in a Money.
pub data TooLarge {}

const seconds_per_hour = 3600

pub spec fn Rates.cents_owed(self, order_count: Int, seconds: Int) -> Int {
  for_time = (@per_hour.units * seconds).ceil_div(3600)
  earned = @per_run.units + @per_order.units * order_count + for_time
  if order_count == 0 { 0 } else { max(earned, @minimum.units) }
}

// A part of a cent is rounded up, in the courier's favor. With no orders there's no run to pay for.
pub fn Rates.pay_for(self, order_count: Size, seconds: Size) -> Amount {
  claim fails == (@cents_owed(order_count, seconds) > Int.max_value())
  claim if succeeds { result.units == @cents_owed(order_count, seconds) }

  // The courier never rides for less than the hourly rate.
  claim if succeeds and order_count > 0 { result.units * 3600 >= @per_hour.units * seconds }

  if order_count == 0 { return 0 }

  for_time = (i128(@per_hour.units) * seconds + seconds_per_hour - 1) / seconds_per_hour
  earned = i128(@per_order.units) * order_count + @per_run.units + for_time
  cents = Int.of(earned) else fail TooLarge {}
  max(Money.units(cents), @minimum)
}
