const rates = Rates { per_run: 3.00, per_order: 1.25, per_hour: 18.00, minimum: 6.00 }

test "pay is for the run, its orders and its time" { expect rates.pay_for(2, 1800) == 14.50 }
test "a short run pays the minimum" { expect rates.pay_for(1, 60) == 6.00 }
test "no orders cost nothing, whatever the minimum" { expect rates.pay_for(0, 0) == 0 }

test "a part of a cent goes to the courier" {
  expect rates.pay_for(2, 1801) == 14.51
  expect rates.pay_for(2, 1802) == 14.51
}

test "pay that's too large to share is refused" {
  expect Rates { per_hour: max_pay }.pay_for(1, 3600) == max_pay
  expect Rates { per_hour: max_pay }.pay_for(1, 3601) fails TooLarge {}
  expect Rates { per_hour: Money.units(Int.max_value()) }.pay_for(1, 3601) fails TooLarge {}
}
