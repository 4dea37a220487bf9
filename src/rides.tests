fn Ride.summary(self) -> (u32, List<Int>) { (@seconds, copy @via[..]) }

test "a shortcut can pass through several places, in any order of their rows" {
  direct: List<List<u32>> = [[0, 90, 50, 10], [90, 0, 90, 90], [90, 10, 0, 90], [90, 50, 10, 0]]
  expect quickest_from(direct, 0).map(ride => ride.summary())
    == [(0, []), (30, [3, 2]), (20, [3]), (10, [])]
}

test "places that are no time apart aren't ridden in circles" {
  direct: List<List<u32>> = [[0, 0, 0, 9], [0, 0, 0, 9], [0, 0, 0, 5], [9, 9, 9, 0]]
  expect quickest_from(direct, 1).map(ride => ride.summary())
    == [(0, []), (0, []), (0, []), (5, [2])]
}

test "the longest times don't overflow" {
  far = u32.max_value()
  direct: List<List<u32>> = [[0, far, far], [far, 0, far], [far, far, 0]]
  expect quickest_from(direct, 0).map(ride => ride.summary()) == [(0, []), (far, []), (far, [])]
}
