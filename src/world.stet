// One copy of the route, which moves a second at a time. There's no chance in here: buses bunch
// only because each passenger takes time to get on and off.
part world_terms

import ./bus { Activity, Bus, Cabin, Hold }
import ./demand { Rider }
import ./gaps { Gaps, Spot }
import ./policy { Policy }
import ./route { Route }
import ./trip { Place, Trip }

pub data Platform {
  // The indexes of the trips that are waiting at a stop, with the next to board first.
  queue: Deque<Size> = Deque(),
  // How many at the front of the queue are already noted as left behind. Without this, each bus on
  // an overloaded route would go through the whole queue.
  noted: Size = 0,
  // Whether the policy took the last bus away. The next one then has to pick up, or a policy could
  // strand people for good.
  was_passed_over: Bool = false,
}

pub type World {
  pub readonly route: Route,
  pub readonly now: Size = 0,
  // Everyone who has turned up, in that order.
  pub readonly trips: List<Trip> = [],
  pub readonly platforms: List<Platform>,
  pub readonly buses: List<Bus>,
  // These follow from the route, and are kept because every gap needs them.
  pub readonly stop_positions: List<Int>,
  pub readonly length: Int,
}
  // Each stop is its driving time on from the one before, and the last one's leads back to the
  // first.
  claim is_laid_out(@route, @stop_positions, @length)
  claim @platforms.size == @route.stops.size
  // Each bus is standing at a stop that it has reached, or is on its way to one.
  claim every bus in @buses { is_on_route(bus, @route, @now) }
  claim every bus in @buses { has_begun_its_step(bus, @now) }
  // No bus carries more people than the route says that it has room for.
  claim every bus in @buses {
    bus.cabin.riders.size <= bus.cabin.capacity and bus.cabin.capacity == @route.service.capacity
  }
  // Nobody vanishes. Everyone is just where their trip says, once, and is nowhere else.
  claim every person, trip in @trips { is_found_once(person, trip.place, @platforms, @buses) }
  claim every stop, platform in @platforms {
    every person in platform.queue.items() {
      person < @trips.size and @trips[person].place == :waiting_at(stop)
    }
  }
  claim every number, bus in @buses {
    every person in bus.cabin.riders {
      person < @trips.size and @trips[person].place == :on_bus(number)
    }
  }
  // Those whom a stop counts as noted really are marked as left behind.
  claim every platform in @platforms { has_true_notes(platform, @trips) }
  // Nobody is put off at their own stop, to queue for a trip that they've finished.
  claim every bus in @buses {
    if bus.activity is :emptying { has_made_drop_offs(bus, @trips) }
  }
  // Two buses are never putting people off to turn at the same stop at once.
  claim every number, bus in @buses {
    every other in 0..number {
      if bus.activity is :emptying and @buses[other].activity is :emptying {
        bus.stop != @buses[other].stop
      }
    }
  }

// The day begins with nobody waiting, and the buses empty and evenly spaced.
pub fn World.new(route: Route) -> World {
  claim result.route == route and result.now == 0 and result.trips.is_empty()
  claim result.buses.size == route.service.buses
  claim every number, bus in result.buses {
    result.true_position(bus) == number * result.length / route.service.buses
  }

  count = route.service.buses
  World {
    route,
    platforms: List.filled(route.stops.size, Platform {}),
    buses: List.filled_by(count, number => bus_at(route, number * route.length() / count)),
    stop_positions: List.filled_by(route.stops.size, stop => route.position_of(stop)),
    length: route.length(),
  }
}

fn bus_at(route: Route, position: Int) -> Bus {
  proved require 0 <= position < route.length()

  claim result.activity is :driving
    and result.cabin.riders.is_empty()
    and is_on_route(result, route, 0)
  claim result.cabin.capacity == route.service.capacity
  claim route.position_of(result.stop) - result.reaches_stop_at == position
    or (result.stop == 0 and route.length() - result.reaches_stop_at == position)

  var stop: Size = 0, stop_position = 0
  while stop_position < position {
    stop_position += route.stops[stop].seconds_to_next
    stop = route.stop_after(stop)
  }

  arrival = stop_position - position
  Bus {
    cabin: Cabin.new(route.service.capacity),
    activity: :driving,
    stop,
    reaches_stop_at: arrival,
    busy_until: arrival,
  }
}

// How far around the loop a bus is, in seconds of driving from the first stop.
pub fn World.position_of(self, bus: Bus) -> Int {
  claim if is_on_route(bus, @route, @now) { result == @true_position(bus) }

  (@stop_positions[bus.stop] - bus.seconds_from_stop(@now)).floor_mod(@length)
}

fn World.spot_of(self, bus: Bus) -> Spot {
  Spot {
    position: @position_of(bus),
    is_at_stop: bus.is_at_stop(@now),
    reaches_stop_at: bus.reaches_stop_at,
  }
}

pub fn World.spots(self) -> List<Spot> { @buses.map(bus => @spot_of(bus)) }

pub fn World.gaps_around(self, number: Size) -> Gaps {
  require number < @buses.size

  claim (result.ahead < result.behind) == @is_nearer_bus_ahead(number)

  spots = @spots()
  prove every other, bus in @buses {
    spots[other].position == @true_position(bus)
      and spots[other].is_at_stop == (bus.reaches_stop_at <= @now)
      and spots[other].reaches_stop_at == bus.reaches_stop_at
  }

  gaps.around(spots, number, @length)
}

pub fn World.waiting_count(self) -> Int { @platforms.sum(platform => Int(platform.queue.size)) }

pub fn World.riding_count(self) -> Int { @buses.sum(bus => Int(bus.cabin.riders.size)) }

pub fn World.is_empty(self) -> Bool {
  claim result == every trip in @trips { trip.place is :arrived }

  @waiting_count() == 0 and @riding_count() == 0
}

// Where a bus would be if it began crossing now: the turning time short of the stop where it will
// rejoin.
fn World.crossing_spot(self, bus: Bus) -> Spot {
  facing = @route.stop_facing(bus.stop)
  seconds = @route.service.seconds_to_turn
  Spot {
    position: (@stop_positions[facing] - seconds).floor_mod(@length),
    is_at_stop: false,
    reaches_stop_at: @now + seconds,
  }
}

// Runs one second, in which these people turn up.
pub fn World.step(edit self, newcomers: [Rider], policy: Policy) {
  proved require every rider in newcomers { rider.appeared == @now }

  // Whatever the policy does, no trip is dropped, made up or given to someone else.
  claim @riders() == (old self).riders() + newcomers
  claim @now == old @now + 1
  claim @route == old @route

  // Each bus acts under the policy that was given.
  claim before World.act(_, _, used) { used == policy }

  // The second counts as waiting for everyone in a queue, and as riding for everyone on a bus.
  claim every person, trip in @trips {
    trip.waiting_time(@now)
        == (old self).waited(person) + (if trip.place is :waiting_at(_) { 1 } else { 0 })
      and trip.riding_time(@now)
        == (old self).rode(person) + (if trip.place is :on_bus(_) { 1 } else { 0 })
  }

  // A step goes on until it has lasted the policy's length, the hold is at its limit or the point
  // is cleared. So no change in the gaps ends one early.
  claim every number, bus in @buses { follows_step((old @buses)[number], bus, old @now, policy) }

  for rider in newcomers {
    @platforms[rider.origin].queue.push_back(@trips.size)
    @trips.push(Trip.new(rider))
  }

  for number in 0..@buses.size {
    // Nobody's time grows until the clock moves.
    invariant @has_times_of(old self)
    invariant every done in 0..number { @buses[done].busy_until > @now }
    invariant every other, bus in @buses {
      was = (old @buses)[other]
      if other < number { follows_step(was, bus, @now, policy) } else { bus == was }
    }

    // A change of policy can end a step even while the bus is busy boarding.
    @buses[number].retime_step(policy, @now)
    spec retimed = @buses
    while @buses[number].busy_until <= @now {
      invariant @buses == retimed.with_item_at(number, @buses[number])
      invariant follows_step((old @buses)[number], @buses[number], @now, policy)

      @act(number, policy)
    }
  }

  @now += 1
}

// Has a bus that's free start on its next job, or go on to its next activity.
fn World.act(edit self, number: Size, policy: Policy) {
  spec before = old @buses[number]
  proved require number < @buses.size and @buses[number].busy_until <= @now
  proved require is_step_timed_by(@buses[number], @now, policy)

  // --- Where the bus goes ---
  // No bus jumps. Only time moves one, except that one which begins crossing the street then counts
  // as being on the other side.
  claim @buses == (old @buses).with_item_at(number, @buses[number])
  claim if before.activity is :emptying and @buses[number].activity is :turning {
    @buses[number].stop == @route.stop_facing(before.stop)
      and @buses[number].reaches_stop_at == @now + @route.service.seconds_to_turn
  } else {
    @true_position(@buses[number]) == (old self).true_position(before)
  }

  // It leaves a stop for the next one, and keeps its time of arrival until it does.
  claim if @buses[number].activity is :driving | :skipping {
    @buses[number].stop == @route.stop_after(before.stop)
  }

  claim if not is_moving(@buses[number]) {
    @buses[number].stop == before.stop and @buses[number].reaches_stop_at == before.reaches_stop_at
  }

  // --- Getting on and off ---
  // People only move between this bus and the stop where it stands, and keep their time so far.
  claim @trips.size == old @trips.size
  claim every person, trip in @trips {
    was = (old @trips)[person]
    trip.rider == was.rider
      and (trip.place == was.place or can_move(was, trip.place, before, number))
      and trip.waiting_time(@now) == was.waiting_time(@now)
      and trip.riding_time(@now) == was.riding_time(@now)
  }

  // No bus carries anyone past their stop: it unloads until all who want this one are off.
  claim if before.activity is :unloading {
    (@buses[number].activity is not :unloading) == (old self).is_deciding(before)
  }

  // A bus that's picking up takes someone whenever it has room and anyone is waiting.
  claim if before.activity is :loading | :holding(_) and not (old self).is_ready(before) {
    @buses[number].cabin.riders.size > before.cabin.riders.size
      and @buses[number].activity == before.activity
  }

  // Each person takes the route's time to get on or off, which is what makes buses bunch.
  claim if @buses[number].cabin.riders.size > before.cabin.riders.size {
    @buses[number].cabin.riders == before.cabin.riders + [(old @platforms)[before.stop].queue[0]]
      and @buses[number].busy_until == @now + @route.service.seconds_to_board
  }

  claim if @buses[number].cabin.riders.size < before.cabin.riders.size {
    @buses[number].cabin.riders.size == before.cabin.riders.size - 1
      and @buses[number].busy_until == @now + @route.service.seconds_to_alight
  }

  // --- Turning ---
  // A bus starts a turn just when it has made its drop-offs, and may turn there.
  claim (has_begun_turn(@buses[number]) and not has_begun_turn(before))
    == ((old self).is_deciding(before) and (old self).may_turn(number, policy))

  // Nobody is put off for a bus that isn't coming.
  claim if has_begun_turn(@buses[number]) and not has_begun_turn(before) {
    (old self).has_bus_coming(number, policy.turn_gap)
  }

  // A turn that has begun is finished, whatever the policy now says and wherever the others are.
  claim if before.activity is :emptying {
    if before.cabin.riders.is_empty() {
      @buses[number].activity is :turning
    } else {
      @buses[number].activity is :emptying
        and @buses[number].cabin.riders.size == before.cabin.riders.size - 1
    }
  }

  // A bus that has crossed picks up where it rejoins. It can't turn again until it has driven to
  // another stop, since a turn is only decided after the drop-offs that follow a drive.
  claim can_follow(before.activity, @buses[number].activity)

  // --- Skipping ---
  // A bus that doesn't turn skips just when it's crowded at a skipping point, and the last bus here
  // picked up.
  claim if (old self).is_deciding(before) and @buses[number].activity is not :emptying {
    (@buses[number].activity is :skipping) == (old self).may_skip(before, policy)
  }

  // --- Passing a stop over, and leaving people behind ---
  // A stop remembers whether its last bus picked up, and only the next bus there changes that.
  claim every stop, platform in @platforms {
    if stop == before.stop and ((old self).is_deciding(before) or before.activity is :turning) {
      platform.was_passed_over == (@buses[number].activity is not :loading)
    } else {
      platform.was_passed_over == (old @platforms)[stop].was_passed_over
    }
  }

  // Someone is only marked as left behind when a bus pulls away from where they wait, and no other
  // that might pick them up has got there.
  claim every person, trip in @trips {
    if trip.was_left_behind and not (old @trips)[person].was_left_behind {
      trip.place == :waiting_at(before.stop)
        and @buses[number].reaches_stop_at > @now
        and @has_no_pickup_at(before.stop)
    }
  }

  // Everyone who is waiting there is then marked, and a mark is never lost.
  claim every person, trip in @trips {
    is_left = is_moving(@buses[number])
      and trip.place == :waiting_at(before.stop)
      and @has_no_pickup_at(before.stop)
    if is_left or (old @trips)[person].was_left_behind { trip.was_left_behind }
  }

  // --- Holding ---
  // A bus that's ready to leave is held just when it's in a step or the rule begins one, and
  // otherwise drives on.
  claim if (old self).is_ready(before) {
    if has_step_left(before, @now)
        or (old self).may_hold(number, hold_start(before, @now), policy) {
      @buses[number].activity is :holding(_) and @buses[number].busy_until == @now + 1
    } else {
      @buses[number].activity is :driving
    }
  }

  // With steps of a second, that's the gaps' decision every time.
  claim if (old self).is_ready(before) and policy.hold_step == 1 {
    (@buses[number].activity is :holding(_))
      == (old self).may_hold(number, hold_start(before, @now), policy)
  }

  // A step begins just when a bus that's ready, and isn't in one, is held. Otherwise it's left
  // alone.
  claim is_step_timed_by(@buses[number], @now, policy)
  claim if @buses[number].activity is :holding(hold) {
    if (old self).is_ready(before) and not has_step_left(before, @now) {
      hold.step_began == @now and hold.step_ends > @now
    } else {
      @buses[number].activity == before.activity
    }
  }

  // A holding point splits a bunch. Short of the limit, its last bus doesn't drive off with the
  // rest.
  claim if (old self).is_ready(before)
      and (old self).is_last_of_bunch(number)
      and policy.marks[before.stop].holds {
    @buses[number].activity is :holding(_) or @now - hold_start(before, @now) >= policy.max_hold
  }

  // A hold is timed from when the bus was first ready to leave, whoever has boarded since.
  claim if @buses[number].activity is :holding(hold) {
    hold.since == hold_start(before, @now)
      and (before.activity is :holding(_) or (old self).is_ready(before))
  }

  // Past the limit, or anywhere but a holding point, a bus stays only because someone is boarding.
  claim if before.activity is :loading | :holding(_) and not is_moving(@buses[number]) {
    @buses[number].cabin.riders.size > before.cabin.riders.size
      or (policy.marks[before.stop].holds
        and @buses[number].busy_until <= hold_start(before, @now) + policy.max_hold)
  }

  match @buses[number].activity {
    :driving | :skipping => @buses[number].activity = :unloading
    :unloading => if not @deliver_one(number) { @serve_or_pass_over(number, policy) }
    :loading => if not @board_one(number) { @hold_or_leave(number, @now, policy) }
    :holding(hold) => if not @board_one(number) { @hold_or_leave(number, hold.since, policy) }
    :emptying => if not @put_off_one(number) { @turn(number) }
    // It came here to pick up, so it doesn't ask whether to turn again.
    :turning => @serve(number)
  }
}

// Returns false if nobody else wants this stop.
fn World.deliver_one(edit self, number: Size) -> Bool {
  proved require @is_standing(number)

  claim result or identical(self, old self)

  edit bus = @buses[number]
  stop = bus.stop
  rider = bus.cabin.remove_first(each => @trips[each].rider.destination == stop) else return false
  @trips[rider].get_off(stop, @now)
  bus.busy_until = @now + @route.service.seconds_to_alight
  true
}

fn World.serve_or_pass_over(edit self, number: Size, policy: Policy) {
  proved require number < @buses.size and @is_deciding(@buses[number])

  claim old @buses[number].stop < policy.marks.size
  claim @buses[number].activity is :emptying | :skipping | :loading
  claim (@buses[number].activity is :emptying) == (old self).may_turn(number, policy)
  claim if @buses[number].activity is :emptying {
    (old self).has_bus_coming(number, policy.turn_gap)
  }

  Bus { stop, cabin, .. } = @buses[number]
  was_passed_over = @platforms[stop].was_passed_over
  if @should_turn(number, policy) {
    @platforms[stop].was_passed_over = true
    @buses[number].activity = :emptying
  } else if policy.should_skip(stop, cabin.riders.size, cabin.capacity, was_passed_over) {
    @platforms[stop].was_passed_over = true
    @drive_on(number, :skipping)
  } else {
    @serve(number)
  }
}

// A bus that's putting people off is sure to cross, so it counts as crossing already, in the gaps
// on both sides of the street. That's only for this decision: holding goes by the real gaps.
fn World.should_turn(self, number: Size, policy: Policy) -> Bool {
  proved require number < @buses.size and @buses[number].activity is :unloading

  claim result == @may_turn(number, policy)
  claim if result { @has_bus_coming(number, policy.turn_gap) } by {
    @bus_behind_is_coming(number, policy.turn_gap)
  }

  stop = @buses[number].stop
  var spots =
    @buses.map(bus => if bus.activity is :emptying { @crossing_spot(bus) } else { @spot_of(bus) })
  prove every other, bus in @buses {
    spots[other].position == @counted_position(bus)
      and spots[other].is_at_stop == (@counted_arrival(bus) <= @now)
      and spots[other].reaches_stop_at == @counted_arrival(bus)
  }

  times = @buses.map(bus => @seconds_to_reach(bus, stop))
  behind = gaps.until_next(spots, times, number, @length)
  prove if policy.turn_gap < @length {
    (behind <= policy.turn_gap) == @has_bus_behind(number, policy.turn_gap)
  }

  spots[number] = @crossing_spot(@buses[number])
  across = gaps.around(spots, number, @length)
  prove spots[number].position == @position_across(stop)
  prove if policy.turn_gap < min(across.ahead, across.behind) {
    policy.turn_gap < @length and @is_clear_across(number, policy.turn_gap)
  }

  prove if @has_bus_behind(number, policy.turn_gap) and @is_clear_across(number, policy.turn_gap) {
    policy.turn_gap < @length and policy.turn_gap < min(across.ahead, across.behind)
  }

  policy.should_turn(stop, behind, across, @platforms[stop].was_passed_over)
}

// How long a bus needs to get to a stop, which may be more than a lap. Its position can't say,
// since one that's crossing calls at no stop before it rejoins.
fn World.seconds_to_reach(self, bus: Bus, stop: Size) -> Int {
  (bound_for, seconds_left): (Size, Int) = if bus.activity is :emptying {
    (@route.stop_facing(bus.stop), @route.service.seconds_to_turn)
  } else {
    (bus.stop, bus.seconds_from_stop(@now))
  }

  seconds_left + (@stop_positions[stop] - @stop_positions[bound_for]).floor_mod(@length)
}

fn World.serve(edit self, number: Size) {
  proved require number < @buses.size and @buses[number].reaches_stop_at <= @now

  @buses[number].activity = :loading
  @platforms[@buses[number].stop].was_passed_over = false
}

// Returns false if the bus is full, or nobody is waiting.
fn World.board_one(edit self, number: Size) -> Bool {
  proved require number < @buses.size and @buses[number].activity is :loading | :holding(_)

  claim result or identical(self, old self)

  edit bus = @buses[number]
  if not bus.cabin.has_room() { return false }
  edit platform = @platforms[bus.stop]
  rider = platform.queue.pop_front() else return false
  if platform.noted > 0 { platform.noted -= 1 }
  bus.cabin.add(rider)
  @trips[rider].board(number, @now)
  bus.busy_until = @now + @route.service.seconds_to_board
  true
}

// The gaps are only measured between steps. A bus waits a second at a time, so that people can
// board.
fn World.hold_or_leave(edit self, number: Size, ready_since: Size, policy: Policy) {
  proved require @is_standing(number)

  claim (@buses[number].activity is :holding(_))
    == (has_step_left(old @buses[number], @now) or (old self).may_hold(number, ready_since, policy))

  if not @buses[number].is_mid_step(@now) {
    if not policy.should_hold(@buses[number].stop, @gaps_around(number), @now - ready_since) {
      return @drive_on(number, :driving)
    }

    step_ends = policy.end_of_step(@now, ready_since)
    @buses[number].activity = :holding(Hold { since: ready_since, step_began: @now, step_ends })
  }

  edit bus = @buses[number]
  bus.busy_until = @now + 1
  for rider in bus.cabin.riders { @trips[rider].seconds_held += 1 }
}

fn World.drive_on(edit self, number: Size, activity: Activity) {
  proved require activity is :driving | :skipping

  stop = @buses[number].stop
  arrival = @now + @route.stops[stop].seconds_to_next
  @buses[number].head_for(@route.stop_after(stop), arrival, activity)
  @note_left_behind(stop)
}

// Returns false if the bus is empty.
fn World.put_off_one(edit self, number: Size) -> Bool {
  proved require number < @buses.size and @buses[number].activity is :emptying

  edit bus = @buses[number]
  rider = bus.cabin.remove_first(_ => true) else return false
  @trips[rider].get_off(bus.stop, @now)
  @platforms[bus.stop].queue.push_back(rider)
  bus.busy_until = @now + @route.service.seconds_to_alight
  true
}

fn World.turn(edit self, number: Size) {
  stop = @buses[number].stop
  arrival = @now + @route.service.seconds_to_turn
  @buses[number].head_for(@route.stop_facing(stop), arrival, :turning)
  @note_left_behind(stop)
}

// Call this when a bus has pulled away from a stop.
fn World.note_left_behind(edit self, stop: Size) {
  claim every person, trip in @trips {
    trip.was_left_behind
      == ((old @trips)[person].was_left_behind
        or (trip.place == :waiting_at(stop) and @has_no_pickup_at(stop)))
  }

  if @buses.any(bus => bus.is_serving(stop, @now)) { return }
  edit platform = @platforms[stop]
  for place in platform.noted..platform.queue.size {
    @trips[platform.queue[place]].was_left_behind = true
  }

  platform.noted = platform.queue.size
}
