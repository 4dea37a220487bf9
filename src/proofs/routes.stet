// The search thinks one stop at a time (`can_follow`), while its claim is about a whole route
// (`serves`). These lemmas show that it finds the best of the first kind, and that the two agree.
part of routes

spec fn Job.room_taken(self, in_bag: Group, order: Int) -> Int {
  if 0 <= order < @trips.size and in_bag.has(order) { Int(@trips[order].size) } else { 0 }
}

spec fn Job.exact_load(self, in_bag: Group) -> Int {
  range_list(0, @trips.size).sum(each => @room_taken(in_bag, each))
}

spec fn Job.can_follow(self, progress: Progress, stops: [Stop]) -> Bool {
  decreases stops.size

  next = stops.first() else return progress.is_done()
  @next_stop(progress, next.order) == next and @can_follow(progress.after(next), stops[1..])
}

spec fn Job.is_finish(self, progress: Progress, route: Route) -> Bool {
  @can_follow(progress, route.stops) and route.seconds == @duration(progress.at, route.stops)
}

spec fn Job.is_best_finish(self, progress: Progress, route: Route) -> Bool {
  @is_finish(progress, route) and every other: List<Stop> {
    if @can_follow(progress, other) { route.seconds <= @duration(progress.at, other) }
  }
}

spec fn Job.are_best_finishes(self, known: Map<Progress, Route>) -> Bool {
  every progress, route in known { @is_best_finish(progress, route) }
}

// No way to finish that begins with `next` is quicker than this.
spec fn Job.takes_at_least(self, progress: Progress, next: Stop, seconds: Int) -> Bool {
  every rest: List<Stop> {
    if @can_follow(progress.after(next), rest) {
      seconds <= @seconds[progress.at][next.spot] + @duration(next.spot, rest)
    }
  }
}

proof fn best_of_next_stops(job: Job, progress: Progress, route: Route) {
  require not progress.is_done(), job.is_finish(progress, route)
  require every order in 0..job.trips.size {
    if job.next_stop(progress, order) is some(stop) {
      job.takes_at_least(progress, stop, route.seconds)
    }
  }

  claim job.is_best_finish(progress, route)
}

spec fn Job.has_orders_of(self, progress: Progress) -> Bool {
  every order in @trips.size..max_orders {
    not progress.waiting.has(order) and not progress.in_bag.has(order)
  }
}

spec fn Progress.stops_left(self) -> Int { 2 * @waiting.size() + @in_bag.size() }

proof fn has_a_next_stop(job: Job, progress: Progress) {
  require job.has_orders_of(progress), not progress.is_done()
  claim any order in 0..job.trips.size { job.next_stop(progress, order) is not none }

  // With nothing to deliver, the bag has room for any order that's waiting.
  prove job.exact_load(nobody) == 0
}

proof fn duration_is_bounded(job: Job, progress: Progress, stops: [Stop]) {
  decreases stops.size
  require job.can_follow(progress, stops)
  claim stops.size <= progress.stops_left()
  claim job.duration(progress.at, stops) <= (stops.size + 1) * u32.max_value()

  if stops.first() is some(stop) { duration_is_bounded(job, progress.after(stop), stops[1..]) }
}

spec fn one_if(condition: Bool) -> Int {
  if condition { 1 } else { 0 }
}

spec fn Job.is_possible(self, progress: Progress) -> Bool {
  @exact_load(progress.in_bag) <= @bag_capacity and every order: OrderId {
    not (progress.waiting.has(order) and progress.in_bag.has(order))
  }
}

// The parts of `serves`, for a run that's already under way.
spec fn Progress.is_completed_by(self, stops: [Stop]) -> Bool {
  every order: OrderId {
    times(stops, :collect, order) == one_if(@waiting.has(order))
      and times(stops, :deliver, order) == one_if(@waiting.has(order) or @in_bag.has(order))
  }
}

spec fn Progress.collects_first(self, stops: [Stop]) -> Bool {
  every done in 0..=stops.size { @has_collected_enough(stops[..done]) }
}

spec fn Progress.has_collected_enough(self, stops: [Stop]) -> Bool {
  every order: OrderId {
    times(stops, :deliver, order) <= times(stops, :collect, order) + one_if(@in_bag.has(order))
  }
}

spec fn Job.fits_after(self, progress: Progress, stops: [Stop]) -> Bool {
  @exact_load(progress.in_bag) + stops.sum(stop => @load_change(stop)) <= @bag_capacity
}

spec fn Job.always_fits(self, progress: Progress, stops: [Stop]) -> Bool {
  every done in 0..=stops.size { @fits_after(progress, stops[..done]) }
}

spec fn Job.serves_rest(self, progress: Progress, stops: [Stop]) -> Bool {
  progress.is_completed_by(stops)
    and progress.collects_first(stops)
    and @always_fits(progress, stops)
    and every stop in stops { @is_at_its_spot(stop) }
}

proof fn load_after(job: Job, progress: Progress, stop: Stop) {
  require job.is_possible(progress), job.next_stop(progress, stop.order) == stop
  claim job.exact_load(progress.after(stop).in_bag)
    == job.exact_load(progress.in_bag) + job.load_change(stop)
  claim job.is_possible(progress.after(stop))

  sum_differs_at(
    range_list(0, job.trips.size),
    stop.order,
    each => job.room_taken(progress.in_bag, each),
    each => job.room_taken(progress.after(stop).in_bag, each),
  )
}

proof fn times_of_first(stops: [Stop]) {
  require stops.size > 0
  claim every order: OrderId {
    times(stops, :collect, order)
        == times(stops[1..], :collect, order)
          + one_if(stops[0].order == order and stops[0].action == :collect)
      and times(stops, :deliver, order)
        == times(stops[1..], :deliver, order)
          + one_if(stops[0].order == order and stops[0].action == :deliver)
  }
}

proof fn totals_after_first(job: Job, progress: Progress, stops: [Stop]) {
  require job.is_possible(progress), stops.size > 0
  require job.next_stop(progress, stops[0].order) == stops[0]

  spec next = progress.after(stops[0])
  claim progress.is_completed_by(stops) == next.is_completed_by(stops[1..])
  claim progress.has_collected_enough(stops) == next.has_collected_enough(stops[1..])
  claim job.fits_after(progress, stops) == job.fits_after(next, stops[1..])

  load_after(job, progress, stops[0])
  times_of_first(stops)
}

proof fn serves_after_first(job: Job, progress: Progress, stops: [Stop]) {
  require job.is_possible(progress), stops.size > 0
  require job.next_stop(progress, stops[0].order) == stops[0]

  spec next = progress.after(stops[0])
  spec rest = stops[1..]
  claim job.serves_rest(progress, stops) == job.serves_rest(next, rest)

  totals_after_first(job, progress, stops)
  prove every done in 0..=rest.size {
    next.has_collected_enough(rest[..done]) == progress.has_collected_enough(stops[..done + 1])
      and job.fits_after(next, rest[..done]) == job.fits_after(progress, stops[..done + 1])
  } by {
    totals_after_first(job, progress, stops[..done + 1])
  }

  prove every done in 1..=stops.size {
    progress.has_collected_enough(stops[..done]) == next.has_collected_enough(rest[..done - 1])
      and job.fits_after(progress, stops[..done]) == job.fits_after(next, rest[..done - 1])
  }

  prove progress.collects_first(stops) == next.collects_first(rest)
}

proof fn first_stop_is_tried(job: Job, progress: Progress, stops: [Stop]) {
  require job.is_possible(progress), stops.size > 0, job.serves_rest(progress, stops)
  claim job.next_stop(progress, stops[0].order) == stops[0]

  times_of_first(stops)
  times_of_first(stops[..1])
  prove progress.has_collected_enough(stops[..1]) and job.fits_after(progress, stops[..1])
  prove job.is_at_its_spot(stops[0])
}

proof fn follows_if_serves(job: Job, progress: Progress, stops: [Stop]) {
  decreases stops.size
  require job.is_possible(progress)
  claim job.can_follow(progress, stops) == job.serves_rest(progress, stops)

  if stops.first() is some(stop) {
    if job.next_stop(progress, stop.order) == stop {
      load_after(job, progress, stop)
      serves_after_first(job, progress, stops)
      follows_if_serves(job, progress.after(stop), stops[1..])
    } else if job.serves_rest(progress, stops) {
      first_stop_is_tried(job, progress, stops)
    }
  }
}

proof fn serves_from_the_outset(job: Job, group: Group, stops: [Stop]) {
  claim job.serves(group, stops) == job.can_follow(job.outset(group), stops)

  prove every order: OrderId { not nobody.has(order) }
  prove job.exact_load(nobody) == 0

  follows_if_serves(job, job.outset(group), stops)
}

proof fn best_from_the_outset(job: Job, group: Group, route: Route) {
  claim job.is_best(group, route) == job.is_best_finish(job.outset(group), route)

  serves_from_the_outset(job, group, route.stops)

  // The search misses no rival: it can follow every route that serves the group.
  prove every stops: List<Stop> {
    job.serves(group, stops) == job.can_follow(job.outset(group), stops)
  } by {
    // Counting a whole route's stops comes to the same as checking them one at a time.
    serves_from_the_outset(job, group, stops)
  }
}

// The same stops, with order `b` in place of order `a`.
spec fn renamed(stops: [Stop], a: OrderId, b: OrderId) -> List<Stop> {
  stops.map(stop => if stop.order == a { Stop { ..stop, order: b } } else { stop })
}

proof fn renamed_totals(job: Job, from: Spot, stops: [Stop], a: OrderId, b: OrderId) {
  decreases stops.size
  require job.are_twins(a, b), a != b

  spec moved = renamed(stops, a, b)
  claim every order: OrderId {
    every action: Action {
      times(moved, action, order)
        == if order == a {
          0
        } else if order == b {
          times(stops, action, a) + times(stops, action, b)
        } else {
          times(stops, action, order)
        }
    }
  }

  claim moved.sum(stop => job.load_change(stop)) == stops.sum(stop => job.load_change(stop))
  claim job.duration(from, moved) == job.duration(from, stops)

  if stops.first() is some(stop) {
    renamed_totals(job, stop.spot, stops[1..], a, b)
    times_of_first(stops)
  }
}

proof fn twin_can_stand_in(job: Job, others: Group, stops: [Stop], a: OrderId, b: OrderId) {
  require job.are_twins(a, b), a != b, not others.has(a), not others.has(b)
  require job.serves(others.plus(a), stops)

  spec moved = renamed(stops, a, b)
  claim job.serves(others.plus(b), moved)
  claim job.duration(job.start, moved) == job.duration(job.start, stops)

  renamed_totals(job, job.start, stops, a, b)
  prove every done in 0..=stops.size {
    moved[..done].sum(stop => job.load_change(stop)) <= job.bag_capacity and every order: OrderId {
      times(moved[..done], :deliver, order) <= times(moved[..done], :collect, order)
    }
  } by {
    prove moved[..done] == renamed(stops[..done], a, b)
    renamed_totals(job, job.start, stops[..done], a, b)
  }
}

pub proof fn twins_take_as_long(
  job: Job,
  others: Group,
  a: OrderId,
  b: OrderId,
  with_a: Route,
  with_b: Route,
) {
  require job.are_twins(a, b), not others.has(a), not others.has(b)
  require job.is_best(others.plus(a), with_a), job.is_best(others.plus(b), with_b)
  claim with_a.seconds == with_b.seconds

  if a != b {
    twin_can_stand_in(job, others, with_a.stops, a, b)
    twin_can_stand_in(job, others, with_b.stops, b, a)
  }
}
