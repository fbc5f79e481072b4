fn all_gaps(spots: [Spot], length: Int) -> List<(Int, Int)> {
  List
    .filled_by(spots.size, bus => around(spots, bus, length))
    .map(gaps => (gaps.ahead, gaps.behind))
}

fn at(position: Int, reaches_stop_at: Int = 0) -> Spot {
  Spot { position, is_at_stop: true, reaches_stop_at }
}

test "gaps follow the road, whatever order the buses are numbered in" {
  expect all_gaps([at(500), at(20), at(120)], 600) == [(120, 380), (100, 120), (380, 100)]
}

test "a lone bus has a lap either side" { expect all_gaps([at(70)], 600) == [(600, 600)] }

test "of buses at one stop, the first to arrive leads" {
  expect all_gaps([at(100, 9), at(100, 5), at(100, 7)], 600) == [(0, 600), (600, 0), (0, 0)]
}

test "a bus that's pulling away leads those that are still at the stop" {
  spots = [at(100, 5), Spot { position: 100, is_at_stop: false, reaches_stop_at: 99 }]
  expect all_gaps(spots, 600) == [(0, 600), (600, 0)] and leaders_first(spots, 600) == [1, 0]
}

// With so few values, most buses tie with another.
type Small = Int where 0 <= it <= 3

test "the gaps add up to exactly one lap" (first: Small, others: List<(Small, Small)>) {
  gaps = all_gaps(others.map(((position, time)) => at(position, time)) + [at(first)], 4)
  expect gaps.sum(gap => gap.0) == 4 and gaps.sum(gap => gap.1) == 4
}

test "a bunch is found even across the end of the loop" {
  spots = [at(590), at(300), at(5, 9), at(5, 2)]
  expect leaders_first(spots, 600) == [3, 2, 0, 1]
  expect largest_bunch(spots, 600, 15) == 3 and largest_bunch(spots, 600, 14) == 2
}
