// One bus: where it is, what it's doing and who is on it.
import ./policy { Measure, Policy }
import ./route { Capacity }

// A hold is a run of steps, from when the bus was first ready to leave. This has the latest step,
// which may be over.
pub data Hold { since: Size, step_began: Size, step_ends: Size }

pub type Activity =
  | driving
  | unloading
  | loading
  | holding(Hold)
  | skipping  // Driving on from a stop where it picked nobody up.
  | emptying  // Putting everyone off, in order to turn.
  | turning

// The people on a bus, as indexes of their trips.
pub type Cabin { pub readonly capacity: Capacity, pub readonly riders: List<Size> = [] }
  claim @riders.size <= @capacity

pub fn Cabin.new(capacity: Capacity) -> Cabin { Cabin { capacity } }

pub fn Cabin.has_room(self) -> Bool { @riders.size < @capacity }

pub fn Cabin.add(edit self, rider: Size) {
  proved require @has_room()

  @riders.push(rider)
}

pub fn Cabin.remove_first(edit self, is_leaving: fn(Size) -> Bool) -> Size? {
  // Only the person who is returned has left.
  claim every rider: Size {
    @riders.count_of(rider) == (old @riders).count_of(rider) - if result == rider { 1 } else { 0 }
  }

  @riders.remove(try @riders.find_where(rider => is_leaving(rider)))
}

pub data Bus {
  cabin: Cabin,
  activity: Activity,
  // The stop that it's at or heading for, and when it got there or will.
  stop: Size,
  reaches_stop_at: Size,
  // It does nothing more until this time.
  busy_until: Size,
}

pub fn Bus.head_for(edit self, stop: Size, arrival: Size, activity: Activity) {
  @activity = activity
  @stop = stop
  @reaches_stop_at = arrival
  @busy_until = arrival
}

pub fn Bus.is_mid_step(self, now: Size) -> Bool {
  @activity is :holding(hold) and now < hold.step_ends
}

// Has a step that's under way follow the policy as it now stands. One that's over stays over.
pub fn Bus.retime_step(edit self, policy: Policy, now: Size) {
  // Only the step's end changes.
  claim self == Bus { ..old self, activity: @activity }
  claim if (old @activity) is :holding(earlier) {
    @activity is :holding(later) and later == Hold { ..earlier, step_ends: later.step_ends }
  } else {
    @activity == old @activity
  }

  if @activity is :holding(hold) and now < hold.step_ends {
    step_ends = if policy.marks[@stop].holds {
      policy.end_of_step(hold.step_began, hold.since)
    } else {
      now
    }

    @activity = :holding(Hold { ..hold, step_ends })
  }
}

pub fn Bus.seconds_from_stop(self, now: Size) -> Size { max(@reaches_stop_at - now, 0) }

pub fn Bus.is_at_stop(self, now: Size) -> Bool { @reaches_stop_at <= now }

// What the policy is having it do, if anything.
pub fn Bus.measure(self) -> Measure? {
  match @activity {
    :driving | :unloading | :loading => none
    :holding(_) => :hold
    :skipping => :skip
    :emptying | :turning => :turn
  }
}

// Whether it's at this stop, and may yet pick someone up. One that has only just got there counts,
// even if it has yet to act in this second.
pub fn Bus.is_serving(self, stop: Size, now: Size) -> Bool {
  @stop == stop and @is_at_stop(now) and @activity is not :emptying
}
