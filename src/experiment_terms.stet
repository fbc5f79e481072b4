// The terms that the claims in experiment.stet use. The program never runs any of this.
part of experiment

spec fn Experiment.has_equal_copies(self) -> Bool {
  identical(@yours, @baseline) and identical(@your_trail, @baseline_trail)
}

// A day that has no planner, and no other copy.
data Alone { world: World, trail: Trail, rng: Rng }

// These two are optional because a proof takes a call that doesn't return as none.
fn Alone.start(route: Route, day: Int) -> Alone? {
  Alone { world: World.new(route), trail: Trail.new(), rng: random.new(day) }
}

fn Alone.after_a_second(take self) -> Alone? {
  newcomers = demand.newcomers(@world.route, @world.now, edit @rng)
  @world.step(newcomers, Policy.unchanged(@world.route))
  @trail.follow(@world)
  self
}

spec fn alone_at(route: Route, day: Int, time: Int) -> Alone? {
  if time <= 0 { return Alone.start(route, day) }
  (try alone_at(route, day, time - 1)).after_a_second()
}

fn Experiment.start(route: Route, day: Int) -> Experiment? { Experiment.new(route, day) }

fn Experiment.after_a_second(take self, policy: Policy) -> Experiment? {
  if @is_over() { return none }
  @step(policy)
  self
}

// A day that's played from its start under one policy. It's none if the day has ended before then.
pub spec fn played(route: Route, day: Int, policy: Policy, time: Int) -> Experiment? {
  if time <= 0 { return Experiment.start(route, day) }
  (try played(route, day, policy, time - 1)).after_a_second(policy)
}

pub spec fn Experiment.is_play_of(self, route: Route, day: Int, policy: Policy) -> Bool {
  played(route, day, policy, @baseline.now) is some(same) and identical(same, self)
}
