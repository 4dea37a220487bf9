// The hill is slow to climb directly, and quick to come down.
const town = TravelTimes {
  places: ["Quay", "Bridge", "Hill"],
  seconds: [[0, 100, 900], [100, 0, 200], [250, 150, 0]],
}

test "a shortcut is taken, even through a place where the run doesn't stop" {
  roads = Roads.between(["Hill", "Quay"], town)
  expect roads.seconds[1][0] == 300 and roads.via(1, 0) == ["Bridge"]
}

test "the direct ride is kept in a tie" {
  roads = Roads.between(["Hill", "Quay"], town)
  expect roads.seconds[0][1] == 250 and roads.via(0, 1).is_empty()
}

test "a place that's named twice has one spot" {
  roads = Roads.between(["Hill", "Quay", "Quay"], town)
  expect roads.spot("Quay") == 1
}

test "a place without travel times is refused" {
  expect Roads.between(["Quay", "hill"], town) fails :unknown_place("hill")
}

test "a malformed table is refused" {
  expect Roads.between([], TravelTimes { ..town, places: ["A", "B", "A"] }) fails :repeated_place(
    "A"
  )
  expect Roads.between([], TravelTimes { ..town, places: ["A"] }) fails :wrong_row_count(3, 1)
  expect Roads.between([], TravelTimes { places: ["A"], seconds: [[]] }) fails :wrong_row_size("A")
  expect Roads.between([], TravelTimes { places: ["A"], seconds: [[5]] }) fails :time_to_itself("A")
}
