// The gaps around a bus. They come from where the buses are now, and not from a timetable or their
// numbers, so they stay right when one overtakes or turns early.

// Where a bus is on the loop.
pub data Spot { position: Int, is_at_stop: Bool, reaches_stop_at: Int }

// Of buses in one place, the lowest is in front. That's one that is just pulling away, and then the
// first to have reached the stop.
fn rank(spots: [Spot], bus: Size) -> (Bool, Int, Size) {
  (spots[bus].is_at_stop, spots[bus].reaches_stop_at, bus)
}

// Both are in seconds of driving.
pub data Gaps { ahead: Int, behind: Int }

// Returns how far it is forward from one bus to another, which is a whole lap if that's just
// behind.
fn distance(spots: [Spot], from: Size, to: Size, length: Int) -> Int {
  // Driving that far from the one reaches the other, in at most a lap.
  claim spots[from].position + result == spots[to].position
    or spots[from].position + result == spots[to].position + length
  claim if 0 <= spots[from].position < length and 0 <= spots[to].position < length {
    0 <= result <= length
  }

  difference = spots[to].position - spots[from].position
  is_in_front = rank(spots, to) < rank(spots, from)
  if difference > 0 or (difference == 0 and is_in_front) { difference } else { difference + length }
}

// A bus that's alone is a lap ahead of itself, and a lap behind.
pub fn around(spots: [Spot], bus: Size, length: Int) -> Gaps {
  require bus < spots.size

  // Each gap ends at a bus, and no bus is nearer.
  claim any other in 0..spots.size { result.ahead == distance(spots, bus, other, length) }
  claim any other in 0..spots.size { result.behind == distance(spots, other, bus, length) }
  claim every other in 0..spots.size { result.ahead <= distance(spots, bus, other, length) }
  claim every other in 0..spots.size { result.behind <= distance(spots, other, bus, length) }

  var ahead = length, behind = length
  for other in 0..spots.size {
    ahead = min(ahead, distance(spots, bus, other, length))
    behind = min(behind, distance(spots, other, bus, length))
  }

  Gaps { ahead, behind }
}

// The seconds until the next bus reaches the stop where this one stands, given the time that each
// needs to get there. At worst that's this one again, in a lap.
pub fn until_next(spots: [Spot], times: [Int], bus: Size, length: Int) -> Int {
  require bus < spots.size, times.size == spots.size

  // It's the time of a bus that's behind, and none is sooner.
  claim result == length or any other, time in times {
    result == time and (time > 0 or rank(spots, other) > rank(spots, bus))
  }

  claim every other, time in times {
    if time > 0 or rank(spots, other) > rank(spots, bus) { result <= time }
  }

  var soonest = length
  for other, time in times {
    if time > 0 or rank(spots, other) > rank(spots, bus) { soonest = min(soonest, time) }
  }

  soonest
}

// The buses in their order on the road, beginning with the one that has the longest gap ahead.
pub fn leaders_first(spots: [Spot], length: Int) -> List<Size> {
  buses: List<Size> = List.filled_by(spots.size, bus => bus)
  leader = buses.max_by(bus => around(spots, bus, length).ahead) else return []
  buses.sorted_by(
    bus => (if bus == leader { 0 } else { distance(spots, bus, leader, length) }, rank(spots, bus))
  )
}

// The most buses in a row that are each within `max_gap` of the one ahead.
pub fn largest_bunch(spots: [Spot], length: Int, max_gap: Int) -> Int {
  var largest = 0, size = 0
  for bus in leaders_first(spots, length) {
    size = if around(spots, bus, length).ahead <= max_gap { size + 1 } else { 1 }
    largest = max(largest, size)
  }

  largest
}
