// Like a runway: a group costs what its dearest member would alone.
fn priced_by_dearest(alone: [Pay]) -> List<Pay> {
  List.filled_by(1 << alone.size, index => {
    var price: Pay = 0
    for order, own in alone {
      if Group { index }.has(order) { price = max(price, own) }
    }

    price
  })
}

test "each stretch of a street is shared by the orders that need it" {
  expect shares(priced_by_dearest([6, 12, 30]), 3) == [2.00, 5.00, 23.00]
}

test "an order that adds nothing pays nothing, not even a spare cent" {
  expect shares(priced_by_dearest([0, 0.01, 0.01]), 3) == [0.00, 0.01, 0.00]
}

test "spare cents go to the largest fractions, and then to the first listed" {
  expect shares(priced_by_dearest([1, 1, 1]), 3) == [0.34, 0.33, 0.33]

  // The exact shares are 1/3, 5/6 and 5/6 of a cent.
  expect shares(priced_by_dearest([0.01, 0.02, 0.02]), 3) == [0.00, 0.01, 0.01]
}

test "a free run and an empty run have nothing to share" {
  expect shares(priced_by_dearest([0, 0]), 2) == [0.00, 0.00]
  expect shares([0], 0).is_empty()
}

test "the largest pay can fall on one of six orders" {
  expect shares(priced_by_dearest([0, 0, 0, 0, 0, pay.max_pay]), 6)[5] == pay.max_pay
}
