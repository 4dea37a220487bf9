// A group's best route, less one order's stops, serves the rest of the group and takes no longer.
part of routes

spec fn skipping(stops: [Stop], order: OrderId) -> List<Stop> {
  stops.filter(stop => stop.order != order)
}

spec fn Progress.without(self, order: OrderId, at: Spot) -> Progress {
  Progress { at, waiting: @waiting.without(order), in_bag: @in_bag.without(order) }
}

proof fn lighter_without(job: Job, in_bag: Group, order: OrderId) {
  claim job.exact_load(in_bag.without(order)) <= job.exact_load(in_bag)
}

proof fn can_skip(job: Job, progress: Progress, stops: [Stop], order: OrderId, at: Spot) {
  decreases stops.size
  require job.can_follow(progress, stops)

  spec fewer = progress.without(order, at)
  claim job.can_follow(fewer, skipping(stops, order))

  if stops.first() is some(stop) {
    spec next = progress.after(stop)
    if stop.order == order {
      can_skip(job, next, stops[1..], order, at)
      prove next.without(order, at) == fewer
    } else {
      can_skip(job, next, stops[1..], order, stop.spot)
      lighter_without(job, progress.in_bag, order)
      prove job.next_stop(fewer, stop.order) == stop
      prove next.without(order, stop.spot) == fewer.after(stop)
    }
  }
}

proof fn skipping_takes_no_longer(job: Job, from: Spot, stops: [Stop], order: OrderId) {
  decreases stops.size
  require job.has_no_shortcuts(), job.visits(from), every stop in stops { job.visits(stop.spot) }
  claim job.duration(from, skipping(stops, order)) <= job.duration(from, stops)

  if stops.first() is some(stop) { skipping_takes_no_longer(job, stop.spot, stops[1..], order) }
}

pub proof fn fewer_orders_take_no_longer(
  job: Job,
  group: Group,
  order: OrderId,
  whole: Route,
  fewer: Route,
) {
  require job.has_no_shortcuts()
  require job.is_best(group, whole), job.is_best(group.without(order), fewer)
  claim fewer.seconds <= whole.seconds

  can_skip(job, job.outset(group), whole.stops, order, job.start)
  serves_from_the_outset(job, group.without(order), skipping(whole.stops, order))
  skipping_takes_no_longer(job, job.start, whole.stops, order)
}
