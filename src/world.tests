import ./helpers { crowd, hexagon }

const no_changes = Policy.unchanged(hexagon(1, 1))

// Returns the world after these people turn up at the start, and nobody else does.
fn run(route: Route, riders: [Rider], seconds: Size, policy: Policy = no_changes) -> World {
  var world = World.new(route)
  world.step(riders, policy)
  world.run_until(seconds, policy)
  world
}

fn World.run_until(edit self, time: Size, policy: Policy) {
  while @now < time { @step([], policy) }
}

// Each rider's waiting and riding time.
fn World.times(self) -> List<(Int, Int)> {
  @trips.map(trip => (trip.waiting_time(@now), trip.riding_time(@now)))
}

test "buses start evenly spaced, even between stops" {
  world = World.new(hexagon(4, 10))
  expect world.buses.map(bus => world.position_of(bus)) == [0, 150, 300, 450]
}

test "people board in turn, and ride past the end of the loop to their stop" {
  world = run(hexagon(1, 10), crowd(2, 4, 1), 1000)
  expect world.times() == [(400, 306), (403, 304)]
  expect world.is_empty()
}

test "getting on and off take the times that the route gives" {
  var slow = hexagon(1, 10)
  slow.service.seconds_to_board = 7
  slow.service.seconds_to_alight = 5
  expect run(slow, crowd(2, 0, 1), 200).times() == [(0, 114), (7, 112)]
}

test "a bus that finds more people falls behind" {
  world = run(hexagon(2, 50), crowd(20, 0, 2) + crowd(2, 3, 5), 90)
  expect world.buses.map(bus => world.position_of(bus)) == [30, 384]
}

test "someone who doesn't fit keeps waiting for the next bus" {
  expect run(hexagon(2, 1), crowd(2, 0, 1), 200).times() == [(0, 103), (200, 0)]
  expect run(hexagon(2, 1), crowd(2, 0, 1), 999).times() == [(0, 103), (300, 103)]
}

fn holding_at(stop: Size, max_hold: route.Seconds) -> Policy {
  var policy = Policy { ..no_changes, max_hold }
  policy.marks[stop].holds = true
  policy
}

fn Activity.held_since(self) -> Size? {
  if self is :holding(hold) { hold.since } else { none }
}

// Bus 0 loses a minute to this crowd. So at time 100, bus 1 is at stop 4, with gaps of 240 ahead
// and 360 behind.
const minute_of_boarding = crowd(20, 0, 5)

test "a bus is held until the gaps are even" {
  policy = holding_at(4, 90)
  var world = run(hexagon(2, 50), minute_of_boarding, 160, policy)
  expect world.buses[1].activity.held_since() == 100
  world.run_until(161, policy)
  expect world.buses[1].activity == :driving
  expect world.gaps_around(1) == Gaps { ahead: 300, behind: 300 }
}

test "a hold ends at the limit, even though the gaps aren't even" {
  world = run(hexagon(2, 50), minute_of_boarding, 150, holding_at(4, 25))
  expect world.gaps_around(1) == Gaps { ahead: 265, behind: 335 }
}

test "a hold grows if the bus behind is delayed in the meantime" {
  riders = crowd(60, 0, 1)
  expect run(hexagon(3, 99), riders, 200, holding_at(5, 600)).buses[2].activity == :driving
  expect run(hexagon(3, 99), riders + crowd(60, 3, 4), 200, holding_at(5, 600)).buses[2].activity
      .held_since()
    == 100
}

test "the late bus isn't held" {
  expect run(hexagon(2, 50), minute_of_boarding, 300, holding_at(1, 90)).buses
    == run(hexagon(2, 50), minute_of_boarding, 300).buses
}

test "someone can board a held bus, and the rest of the hold counts as riding" {
  policy = holding_at(4, 90)
  var world = run(hexagon(2, 50), minute_of_boarding, 120, policy)
  world.step([Rider { origin: 4, destination: 5, appeared: 120 }], policy)
  world.run_until(300, policy)
  expect world.times()[20] == (0, 140) and world.trips[20].seconds_held == 37
}

fn in_steps(hold_step: policy.StepLength, max_hold: route.Seconds = 420) -> Policy {
  Policy { ..holding_at(4, max_hold), hold_step }
}

// Bus 1's hold begins at time 100, and its gaps are even from 160.
fn held_until(time: Size, policy: Policy) -> World {
  run(hexagon(2, 50), minute_of_boarding, time, policy)
}

// Runs a second in which people turn up at the holding point. Each takes 3 seconds to board.
fn World.bring(edit self, count: Size, policy: Policy) {
  @step(List.filled(count, Rider { origin: 4, destination: 5, appeared: @now }), policy)
}

// Runs until bus 1 pulls away from the holding point, and returns when it did.
fn World.departure(edit self, policy: Policy) -> Int {
  while @buses[1].stop == 4 { @step([], policy) }
  @now - 1
}

test "a bus is held for whole steps, until the gaps are even at the end of one" {
  (policy, leaves) = each(
    (in_steps(1), 160),
    (in_steps(20), 160),
    (in_steps(40), 180),
    (in_steps(50), 200),
    (in_steps(300), 400),
  )

  var world = held_until(100, policy)
  expect world.departure(policy) == leaves
}

test "the limit cuts a step short" {
  policy = in_steps(each(50, 90, 300), max_hold: 90)
  var world = held_until(100, policy)
  expect world.departure(policy) == 190
}

test "a step goes on while another bus catches up and passes" {
  // Bus 2 loses 40 seconds, so bus 1 is held from time 300. Bus 0 loses 18, and is crowded enough
  // to skip.
  var world = run(hexagon(6, 10), crowd(6, 0, 5) + crowd(10, 2, 3), 300), policy = in_steps(200)
  policy.marks[4].skips = true
  world.run_until(420, policy)
  expect world.buses[0].stop == 5 and world.buses[1].activity.held_since() == 300
  expect world.departure(policy) == 500
}

test "boarding counts toward a step, and only the rest of it as being held" {
  policy = in_steps(70)
  var world = held_until(120, policy)
  world.bring(5, policy)
  expect world.departure(policy) == 170 and world.trips[20].seconds_held == 35
}

test "after a step, a bus finishes boarding, and only then leaves or begins another" {
  policy = in_steps(40)
  var world = held_until(135, policy)
  (people, leaves) = each((5, 150 + 40), (10, 165))
  world.bring(people, policy)
  expect world.departure(policy) == leaves
}

test "a step follows a change to its length, the limit or the holding point" {
  var world = held_until(165, in_steps(100))
  (changed, leaves) = each(
    (in_steps(120), 220),
    (in_steps(70), 170),
    (in_steps(60), 165),
    (in_steps(100, max_hold: 80), 180),
    (in_steps(100, max_hold: 10), 165),
    (Policy { ..in_steps(100), marks: no_changes.marks }, 165),
  )

  expect world.departure(changed) == leaves
}

test "raising the limit in time lets a step run its length" {
  var world = held_until(165, in_steps(100, max_hold: 70))
  expect world.departure(in_steps(100)) == 200
}

test "a step that ended while someone was boarding isn't brought back" {
  policy = in_steps(100)
  var world = held_until(165, policy)
  world.bring(1, policy)
  world.step([], each(in_steps(60), in_steps(100, max_hold: 60), Policy {
    ..policy,
    marks: no_changes.marks,
  }))

  expect world.departure(policy) == 168
}

test "a step can be lengthened until it has lasted its length" {
  (time, leaves) = each((169, 200), (170, 170))
  var world = held_until(time, in_steps(70))
  expect world.departure(in_steps(100)) == leaves
}

fn skipping_at(stop: Size) -> Policy {
  var policy = Policy { ..no_changes, crowded_at: 50 }
  policy.marks[stop].skips = true
  policy
}

test "a crowded bus drops off but doesn't pick up, and whoever it leaves keeps waiting" {
  riders = crowd(1, 1, 2) + crowd(1, 0, 1) + crowd(5, 0, 2)
  var world = run(hexagon(2, 10), riders, 200, skipping_at(1))
  expect world.times()[..2] == [(200, 0), (0, 118)]
  expect world.trips.map(trip => trip.was_left_behind)[..2] == [true, false]
  world.run_until(999, skipping_at(1))
  expect world.times()[0] == (400, 103)
}

test "a bus that isn't crowded after its drop-offs picks up" {
  riders = crowd(1, 1, 2) + crowd(2, 0, 1) + crowd(4, 0, 2)
  expect run(hexagon(2, 10), riders, 200, skipping_at(1)).times()[0] == (120, 80)
}

test "two buses in a row never skip the same stop" {
  // This crowds bus 0, and then bus 5 behind it.
  var world = run(hexagon(6, 10), crowd(19, 0, 2), 50, skipping_at(1))
  world.step([Rider { origin: 1, destination: 2, appeared: 50 }], skipping_at(1))
  world.run_until(250, skipping_at(1))
  expect world.trips[19].was_left_behind and world.trips[19].place == :on_bus(5)
}

fn turning_at(stop: Size, turn_gap: route.Seconds) -> Policy {
  var policy = Policy { ..no_changes, turn_gap }
  policy.marks[stop].turns = true
  policy
}

// Bus 0 takes 270 seconds to load these, so at stop 1 bus 1 is only 30 seconds behind it.
const late_load = crowd(1, 0, 1) + crowd(89, 0, 2)

test "a bus turns when another is close behind, and those put off wait for that one" {
  policy = turning_at(1, 29)
  var world = run(hexagon(2, 99), late_load, 380, policy)
  expect world.trips[0].place is :arrived and not world.trips[0].was_put_off
  expect world.trips[1].place == :waiting_at(1) and world.times()[1] == (3 + 9, 368)

  world.run_until(480, policy)
  expect world.buses[0].activity is :turning and world.buses[0].stop == 5
  expect world.gaps_around(0) == Gaps { ahead: 225, behind: 375 }

  // Bus 1 gets there at 400, and takes 267 seconds to load them all.
  world.run_until(999, policy)
  expect world.is_empty() and world.times()[1] == (3 + 29, 368 + 267 + 100)
  expect world.trips.count(trip => trip.was_put_off) == 89
}

test "a bus that's putting people off still turns, if its turning point is cleared or tightened" {
  policy = turning_at(1, 29)
  var world = run(hexagon(2, 99), late_load, each(372, 380, 460), policy)
  expect world.buses[0].activity is :emptying
  world.run_until(480, each(no_changes, turning_at(1, 1)))
  expect world.buses[0].activity is :turning
  expect world == run(hexagon(2, 99), late_load, 480, policy)
}

test "a bus doesn't turn if the next is too far behind" {
  expect run(hexagon(2, 99), late_load, 399, turning_at(1, 28))
    == run(hexagon(2, 99), late_load, 399)
}

test "a bus doesn't turn into another bunch" {
  expect run(hexagon(12, 99), [], 999, turning_at(1, 60)) == run(hexagon(12, 99), [], 999)
}

// Stops 1 and 2 are 20 seconds apart, while stops 5 and 4, which face them, are 100 apart. Bus 0
// has just finished its drop-offs at `stop`. Returns what it does next, given what bus 1 is doing.
fn decision(policy: Policy, stop: Size, other_stop: Size, other_activity: Activity) -> Activity {
  var lopsided = hexagon(2, 10)
  lopsided.stops[1].seconds_to_next = 20
  bus = Bus { cabin: Cabin.new(10), activity: :unloading, stop, reaches_stop_at: 0, busy_until: 0 }
  other = Bus { ..bus, activity: other_activity, stop: other_stop, busy_until: 1 }
  var world = World { ..World.new(lopsided), buses: [bus, other] }
  world.step([], policy)
  world.buses[0].activity
}

test "a bus that's putting people off to turn away isn't the one close behind" {
  other_stop = each(1, 2)
  expect decision(turning_at(2, 30), 2, other_stop, :loading) == :turning
  expect decision(turning_at(2, 30), 2, other_stop, :emptying) == :driving
}

test "a bus that's putting people off at the facing stop is the turning time behind" {
  expect decision(turning_at(2, 45), 2, 4, :emptying) == :turning
  expect decision(turning_at(2, 44), 2, 4, :emptying) == :driving
  expect decision(turning_at(2, 45), 2, 4, :loading) == :driving
}

test "a bus that's about to cross to an earlier stop is behind by its crossing and its drive" {
  expect decision(turning_at(2, 45 + 20), 2, 5, :emptying) == :turning
  expect decision(turning_at(2, 45 + 19), 2, 5, :emptying) == :driving
}

test "a bus that's about to cross to the next stop isn't the one close behind" {
  expect decision(turning_at(1, 60), 1, 4, :emptying) == :driving
}

// Bus 0 has just finished its drop-offs at stop 2, and bus 1 is crossing the street, which takes
// more than a lap. Returns whether bus 0 turns, with a turning gap of 120 seconds.
fn turns_for_crossing_bus(rejoins_at: Size, seconds_left: Size) -> Bool {
  var wide = hexagon(2, 10)
  wide.service.seconds_to_turn = 1100
  bus = Bus {
    cabin: Cabin.new(10),
    activity: :unloading,
    stop: 2,
    reaches_stop_at: 0,
    busy_until: 0,
  }

  var other = copy bus
  other.head_for(rejoins_at, seconds_left, :turning)
  var world = World { ..World.new(wide), buses: [bus, other] }
  world.step([], turning_at(2, 120))
  world.buses[0].activity is :turning
}

test "a crossing bus is behind by the seconds that it has left, and its drive from there" {
  expect turns_for_crossing_bus(2, 0)
  expect turns_for_crossing_bus(2, 120) and not turns_for_crossing_bus(2, 121)
  expect turns_for_crossing_bus(1, 20) and not turns_for_crossing_bus(1, 21)
}

test "a bus that's crossing to a later stop isn't the one close behind" {
  expect not turns_for_crossing_bus(4, each(199, 200, 201, 320))
}

test "a bus with more than a lap left to cross isn't the one close behind" {
  expect not turns_for_crossing_bus(2, each(600, 601, 700))
}

// Bus 0 reaches stop 5, where someone is waiting, with bus 1 ten seconds behind it. Returns what it
// does there, given how it came.
fn activity_at_turning_point(came_by: Activity) -> Activity {
  bus = Bus { cabin: Cabin.new(10), activity: came_by, stop: 5, reaches_stop_at: 0, busy_until: 0 }
  other = Bus { ..bus, activity: :driving, reaches_stop_at: 10, busy_until: 10 }
  var world = World { ..World.new(hexagon(2, 10)), buses: [bus, other] }
  world.step(crowd(1, 5, 0), turning_at(5, 60))
  world.buses[0].activity
}

test "a bus that has just crossed picks up, where one that drove there would turn" {
  expect activity_at_turning_point(:turning) == :loading
  expect activity_at_turning_point(:driving) == :turning
}

test "for holding, a bus that's putting people off is where it really is" {
  expect decision(holding_at(0, 90), 0, 1, :emptying).held_since() == 0
  expect decision(holding_at(3, 90), 3, 2, :emptying) == :driving
}

// Both buses are at stop 1, and both are free to move on at time 10. The leader got there first,
// and has nobody left to pick up. Returns what the other does next.
fn follower_activity(leader: Size, activity: Activity, policy: Policy) -> Activity {
  first = Bus {
    cabin: Cabin.new(10),
    activity: :loading,
    stop: 1,
    reaches_stop_at: 0,
    busy_until: 10,
  }

  second = Bus { ..first, activity, reaches_stop_at: 5 }
  buses: List<Bus> = if leader == 0 { [first, second] } else { [second, first] }
  var world = World { ..World.new(hexagon(2, 10)), now: 10, buses }
  world.step([], policy)
  world.buses[1 - leader].activity
}

test "a bus is held when the one in front pulls away in the same second" {
  expect follower_activity(each(0, 1), :loading, holding_at(1, 90)).held_since() == 10
}

test "a bus doesn't turn because the one in front pulls away in the same second" {
  expect follower_activity(each(0, 1), :unloading, turning_at(1, 60)) == :driving
}

test "each full bus leaves behind those who have come since the last one" {
  var world = run(hexagon(2, 1), crowd(2, 0, 1), 100)
  world.step([Rider { origin: 0, destination: 1, appeared: 100 }], no_changes)
  expect world.trips.map(trip => trip.was_left_behind) == [false, true, false]
  world.run_until(400, no_changes)
  expect world.trips.map(trip => trip.was_left_behind) == [false, true, true]
}

// Bus 0 crosses the street from stop 1, where someone is waiting and bus 1 is busy.
fn is_left_behind(other_activity: Activity) -> Bool {
  bus = Bus {
    cabin: Cabin.new(10),
    activity: :emptying,
    stop: 1,
    reaches_stop_at: 0,
    busy_until: 0,
  }

  arrival = if other_activity is :driving | :skipping | :turning { 1 } else { 0 }
  other = Bus { ..bus, activity: other_activity, reaches_stop_at: arrival, busy_until: 1 }
  var world = World { ..World.new(hexagon(2, 10)), buses: [bus, other] }
  world.step(crowd(1, 1, 2), no_changes)
  world.trips[0].was_left_behind
}

test "nobody is left behind while another bus at the stop may pick them up" {
  for activity in [
    Activity.unloading,
    :loading,
    :holding(Hold { since: 0, step_began: 0, step_ends: 1 }),
  ] {
    expect not is_left_behind(activity)
  }

  for activity in [Activity.driving, :skipping, :turning] { expect is_left_behind(activity) }
}

test "nobody is left behind if a bus that picks them up arrives in the same second" {
  full = each(0, 1)
  leaving = Bus {
    cabin: Cabin.new(1),
    activity: :loading,
    stop: 1,
    reaches_stop_at: 0,
    busy_until: 0,
  }

  arriving = Bus { ..leaving, activity: :driving, reaches_stop_at: 3, busy_until: 3 }
  buses: List<Bus> = if full == 0 { [leaving, arriving] } else { [arriving, leaving] }
  var world = World { ..World.new(hexagon(2, 1)), buses }
  world.step(crowd(2, 1, 2), no_changes)
  world.run_until(4, no_changes)
  expect world.buses[full].activity is :driving and world.trips[1].place == :on_bus(1 - full)
  expect not world.trips[1].was_left_behind
}
