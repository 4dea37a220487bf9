// The orders' charges can be added up one restaurant at a time.
part of billing

spec fn cents_charged_to_any(lines: [Line], restaurants: [Text]) -> Int {
  lines.sum(line => if restaurants.has(line.order.restaurant) { line.charge.units } else { 0 })
}

proof fn one_more_restaurant(lines: [Line], others: [Text], restaurant: Text) {
  require not others.has(restaurant)
  claim cents_charged_to_any(lines, others + [restaurant])
    == cents_charged_to_any(lines, others) + cents_charged(lines, restaurant)
}
