// One day on two copies of a route: `yours` follows the planner's policy, and `baseline` doesn't.
part experiment_terms

import random { Rng }
import ./comparison { Comparison }
import ./demand
import ./policy { Policy }
import ./route { Route }
import ./trail { Trail }
import ./world { World }

pub type Experiment {
  pub readonly yours: World,
  pub readonly baseline: World,
  pub readonly your_trail: Trail = Trail.new(),
  pub readonly baseline_trail: Trail = Trail.new(),
  rng: Rng,
  day: ProofOnly<Int>,
}
  // Both copies show the same time, and have had exactly the same passengers at the same times.
  claim @yours.now == @baseline.now
  claim @yours.riders() == @baseline.riders()
  claim @yours.route == @baseline.route
  // No policy touches the second copy, or who turns up: they follow from the route, the day and the
  // time.
  claim alone_at(@baseline.route, @day, @baseline.now) is some(alone)
    and identical(alone.world, @baseline)
    and identical(alone.trail, @baseline_trail)
    and identical(alone.rng, @rng)

// The same `day` always brings the same people.
pub fn Experiment.new(route: Route, day: Int) -> Experiment {
  claim result.has_equal_copies() and result.baseline.route == route and result.day == day

  Experiment {
    yours: World.new(route),
    baseline: World.new(route),
    rng: random.new(day),
    day: proof_only(day),
  }
}

pub fn Experiment.now(self) -> Size { @baseline.now }

pub fn Experiment.is_open(self) -> Bool { demand.is_open(@baseline.route, @now()) }

// Buses run on after closing time until both copies have delivered everyone, so that a policy
// can't look good by leaving trips unfinished.
pub fn Experiment.is_over(self) -> Bool {
  claim result
    == (not @is_open()
      and @yours.trips.all(trip => trip.place is :arrived)
      and @baseline.trips.all(trip => trip.place is :arrived))

  not @is_open() and @yours.is_empty() and @baseline.is_empty()
}

fn Experiment.step(edit self, policy: Policy) {
  claim @baseline.route == old @baseline.route
  claim if (old self).has_equal_copies() and policy == Policy.unchanged(old @baseline.route) {
    @has_equal_copies()
  }

  newcomers = demand.newcomers(@baseline.route, @now(), edit @rng)
  @yours.step(newcomers, policy)
  @baseline.step(newcomers, Policy.unchanged(@baseline.route))
  @your_trail.follow(@yours)
  @baseline_trail.follow(@baseline)
}

// Runs for this long, or until the day is over.
pub fn Experiment.advance(edit self, seconds: Size, policy: Policy) {
  // If she changes nothing, the copies never differ.
  claim if (old self).has_equal_copies() and policy == Policy.unchanged(old @baseline.route) {
    @has_equal_copies()
  }

  // It doesn't matter how a day is cut into calls.
  claim every route: Route, day: Int {
    if (old self).is_play_of(route, day, policy) { @is_play_of(route, day, policy) }
  }

  for _ in 0..seconds {
    if @is_over() { return }
    @step(policy)
  }
}

pub fn Experiment.compare(self) -> Comparison {
  claim result.overall.riders == @yours.trips.size
  claim result.overall.left_behind == @yours.trips.count(trip => trip.was_left_behind)
  claim result.overall.left_behind_alone == @baseline.trips.count(trip => trip.was_left_behind)

  comparison.compare(@yours.trips, @baseline.trips, @baseline.platforms.size, @now())
}

pub fn Experiment.worse_off(self, stop: Size) -> List<Size> {
  comparison.worse_off(@yours.trips, @baseline.trips, stop, @now())
}
