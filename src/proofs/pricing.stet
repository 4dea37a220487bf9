// An order never makes a group cheaper, since every shortcut that it could offer is taken already.
part of pricing

proof fn no_shortcuts_are_left(job: Job, network: Roads, travel: TravelTimes) {
  require network.are_quickest_in(travel), job.seconds == network.seconds
  require every spot: routes.Spot {
    if job.visits(spot) { spot < network.names.size }
  }

  claim job.has_no_shortcuts()

  prove every from in 0..network.names.size {
    every stop in 0..network.names.size {
      every to in 0..network.names.size {
        job.seconds[from][to] <= job.seconds[from][stop] + job.seconds[stop][to]
      }
    }
  } by {
    roads.no_spot_is_a_shortcut(network, travel, from, stop, to)
  }
}

spec fn cents_owed(rates: Rates, best: [Route], group: Group) -> Int {
  rates.cents_owed(group.size(), best.get(group.index)?.seconds else 0)
}

proof fn pay_never_falls(job: Job, rates: Rates, best: [Route]) {
  require job.has_no_shortcuts(), best.size == 1 << job.trips.size
  require every index, route in best { job.is_best(Group { index }, route) }
  claim every group: Group {
    every order: OrderId {
      if group.index < best.size {
        cents_owed(rates, best, group.without(order)) <= cents_owed(rates, best, group)
      }
    }
  } by {
    spec rest = group.without(order)
    spec whole = best[group.index]
    spec fewer = best[rest.index]
    routes.fewer_orders_take_no_longer(job, group, order, whole, fewer)

    // The rates can't make up for a ride that's no longer and has no more orders.
    pay.more_work_never_pays_less(rates, rest.size(), fewer.seconds, group.size(), whole.seconds)
  }
}
