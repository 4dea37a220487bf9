// Shares the cost of a courier's run among up to six orders, by their Shapley values.

pub module

import ./src/billing
import ./src/groups
import ./src/pay
import ./src/pricing
import ./src/problems
import ./src/roads
import ./src/routes

// What the cooperative supplies.
pub type Run = billing.Run
pub type Order = billing.Order
pub type Courier = pricing.Courier
pub type Rates = pay.Rates
pub type TravelTimes = roads.TravelTimes

// What it gets back.
pub type Bill = billing.Bill
pub type Line = billing.Line
pub type Statement = billing.Statement
pub type Problem = problems.Problem

// The prices and routes behind a bill.
pub type PriceList = pricing.PriceList
pub type Group = groups.Group
pub type GroupIndex = groups.GroupIndex
pub type OrderId = groups.OrderId
pub type OrderCount = groups.OrderCount
pub type Roads = roads.Roads
pub type Job = routes.Job
pub type Trip = routes.Trip
pub type Route = routes.Route
pub type Stop = routes.Stop
pub type Action = routes.Action
pub type Spot = routes.Spot

pub type Money = pay.Money
pub type Amount = pay.Amount
pub type Pay = pay.Pay

// Prices the best route for every subset of the orders, and charges each order its share of the
// courier's pay, up to its cap. The cooperative's subsidy covers the rest.
pub fn split(run: Run) -> Bill fails Problem {
  // Everything that's proved of `billing.split` holds here too.
  claim terminates
  claim never panics except ["deep recursion"]
  claim if billing.split(run) returns bill { succeeds and identical(result, bill) } else { fails }

  billing.split(run)
}
