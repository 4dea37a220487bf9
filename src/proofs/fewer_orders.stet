// A group's best route, less one order's stops, serves the rest of the group and takes no longer.
part of routes

spec fn skipping(stops: [Stop], order: OrderId) -> List<Stop> {
  stops.filter(stop => stop.order != order)
}

spec fn Progress.without(self, order: OrderId, at: Spot) -> Progress {
  Progress { at, waiting: @waiting.without(order), in_bag: @in_bag.without(order) }
}

proof fn lighter_without(job: Job, in_bag: Group, order: OrderId) {
  claim job.exact_load(in_bag.without(order)) <= job.exact_load(in_bag)
}

proof fn can_skip(job: Job, progress: Progress, stops: [Stop], order: OrderId, at: Spot) {
  decreases stops.size
  require job.can_follow(progress, stops)

  spec fewer = progress.without(order, at)
  claim job.can_follow(fewer, skipping(stops, order))

  if stops.first() is some(stop) {
    spec next = progress.after(stop)
    spec rest = skipping(stops[1..], order)
    if stop.order == order {
      can_skip(job, next, stops[1..], order, at)
      prove next.without(order, at) == fewer
      prove skipping(stops, order) == rest
    } else {
      can_skip(job, next, stops[1..], order, stop.spot)
      lighter_without(job, progress.in_bag, order)
      prove job.next_stop(fewer, stop.order) == stop
      prove next.without(order, stop.spot) == fewer.after(stop)
      prove skipping(stops, order) == [stop] + rest
    }
  }
}

proof fn skipping_takes_no_longer(job: Job, from: Spot, stops: [Stop], order: OrderId) {
  decreases stops.size
  require job.has_no_shortcuts(), job.visits(from), every stop in stops { job.visits(stop.spot) }
  claim job.duration(from, skipping(stops, order)) <= job.duration(from, stops)

  if stops.first() is some(stop) {
    spec rest = skipping(stops[1..], order)
    skipping_takes_no_longer(job, stop.spot, stops[1..], order)
    if stop.order == order {
      prove skipping(stops, order) == rest
      prove job.visits(job.start) and job.visits(stop.spot)
      prove if rest.first() is some(next) { job.visits(next.spot) }
      prove job.duration(from, rest) <= job.seconds[from][stop.spot] + job.duration(stop.spot, rest)
    } else {
      prove skipping(stops, order) == [stop] + rest
    }
  }
}

pub proof fn fewer_orders_take_no_longer(
  job: Job,
  group: Group,
  order: OrderId,
  whole: Route,
  fewer: Route,
) {
  require job.has_no_shortcuts()
  require job.is_best(group, whole), job.is_best(group.without(order), fewer)
  claim fewer.seconds <= whole.seconds

  serves_from_the_outset(job, group, whole.stops)
  can_skip(job, job.outset(group), whole.stops, order, job.start)
  serves_from_the_outset(job, group.without(order), skipping(whole.stops, order))
  skipping_takes_no_longer(job, job.start, whole.stops, order)
}
