import ./look
import ./policy { Marks, Percent }
import ./route { Service, Stop, sample }

const week = 7 * 24 * 3600

fn run(policy: Policy, day: Int, seconds: Size = week) -> Experiment {
  var experiment = Experiment.new(sample(), day)
  experiment.advance(seconds, policy)
  experiment
}

fn everywhere(marks: Marks) -> Policy { Policy { marks: List.filled(sample().stops.size, marks) } }

fn World.total_wait(self) -> Int { @trips.sum(trip => trip.waiting_time(@now)) }

fn World.has_three_at_once(self) -> Bool {
  List
    .filled_by(@buses.size, number => @gaps_around(number))
    .any(gaps => gaps.ahead + gaps.behind <= 60)
}

test "with no changes, the copies are the same" {
  experiment = run(Policy.unchanged(sample()), each(1..4))
  expect experiment.is_over() and experiment.yours == experiment.baseline
}

test "the baseline doesn't feel the policy" {
  expect run(everywhere(Marks { holds: true, skips: true, turns: true }), 1, 7200).baseline
    == run(Policy.unchanged(sample()), 1, 7200).baseline
}

test "left alone, three buses come at once, and holding prevents it" {
  policy = everywhere(Marks { holds: true })
  var experiment = Experiment.new(sample(), each(1..=8)), has_bunched = false
  while not experiment.is_over() {
    experiment.advance(10, policy)
    has_bunched = has_bunched or experiment.baseline.has_three_at_once()
    expect not experiment.yours.has_three_at_once()
  }

  expect has_bunched and experiment.yours.total_wait() < experiment.baseline.total_wait()
}

// When a bus began to cross the street, and its gap behind on the other side at that moment.
data Crossing { bus: Size, time: Size, behind: Int? }

fn crossings_at_library(day: Int) -> List<Crossing> {
  var policy = Policy.unchanged(sample())
  policy.toggle(:turn, 4)
  var experiment = Experiment.new(sample(), day), crossings = List<Crossing>()
  while not experiment.is_over() {
    time = experiment.now()
    spots = experiment.yours.spots()
    experiment.advance(1, policy)
    world = experiment.yours
    for number, bus in world.buses {
      if bus.activity is :turning
          and bus.reaches_stop_at == time + world.route.service.seconds_to_turn {
        start = world.position_of(bus) - 1  // It has driven for a second since.
        behind = spots.map(spot => (start - spot.position).floor_mod(world.length)).min()
        crossings.push(Crossing { bus: number, time, behind })
      }
    }
  }

  crossings
}

fn Crossing.label(self) -> Text { "{"ABCDEF".char_list()[@bus]} {look.clock(@time)}" }

test "of the bunch that reaches Library at 1h59, only A turns" {
  expect crossings_at_library(1).map(crossing => crossing.label()).join(", ")
    == "F 0h36, C 0h41, F 0h54, B 1h17, E 1h34, A 1h59, C 2h20, F 2h43, E 3h06, C 3h25"
}

test "a turn is finished even if a bus across the street has come close in the meantime" {
  crossing = crossings_at_library(3).first_where(each => each.label() == "D 1h05")
  expect crossing?.behind == 45
}

test "C doesn't turn at Station at 1h05, when A is crossing to the stop after" {
  var wide = sample()
  wide.service.seconds_to_turn = 180
  var policy = Policy.unchanged(wide)
  policy.toggle(:turn, 2)
  policy.toggle(:turn, 9)
  var experiment = Experiment.new(wide, 1), turns = List<Text>()
  while turns.size < 3 and not experiment.is_over() {
    time = look.clock(experiment.now())
    measures = experiment.yours.buses.map(bus => bus.measure())
    experiment.advance(1, policy)
    for number, bus in experiment.yours.buses {
      if bus.measure() == :turn and measures[number] != :turn {
        turns.push("{"ABCDEF".char_list()[number]} {wide.stops[bus.stop].name} {time}")
      }
    }
  }

  expect turns == ["D Station 0h37", "A Town Hall 1h04", "E Station 1h13"]
}

test "at a holding point, D stays when C pulls away" {
  var policy = Policy.unchanged(sample())
  policy.toggle(:hold, 2)
  buses = run(policy, 1, 2351).yours.buses
  expect (buses[2].stop, buses[2].reaches_stop_at) == (3, 2350 + 80)
  expect buses[3].stop == 2 and buses[3].activity is :holding(_)
}

// Small, crowded routes, on which buses often tie and fill up.
type Few = Int where 1 <= it <= 6
type Brief = Int where 1 <= it <= 60
type Demand = Int where 0 <= it <= 60
data Plan { demand: Demand, drive: Brief, marks: Marks }

data Town {
  plans: [Plan; 7],
  extra_stops: Few,
  buses: Few,
  capacity: Few,
  board: Few,
  alight: Brief,
  turn: Brief,
  max_hold: Brief,
  crowded_at: Percent,
  turn_gap: Brief,
  hold_step: Brief,
}

fn Town.route(self) -> Route {
  Route {
    stops: @plans[..1 + @extra_stops].map(plan => Stop {
      name: "Stop",
      riders_per_hour: plan.demand,
      draw: 1,
      seconds_to_next: plan.drive,
    }),
    service: Service {
      buses: @buses,
      capacity: @capacity,
      seconds_to_board: @board,
      seconds_to_alight: @alight,
      seconds_to_turn: @turn,
      hours: 1,
    },
  }
}

fn Town.policy(self) -> Policy {
  Policy {
    marks: @plans[..1 + @extra_stops].map(plan => plan.marks),
    max_hold: @max_hold,
    crowded_at: @crowded_at,
    turn_gap: @turn_gap,
    hold_step: @hold_step,
  }
}

test "thresholds change nothing until a stop is marked" (town: Town, day: u8) {
  var experiment = Experiment.new(town.route(), day)
  experiment.advance(3600, Policy { ..town.policy(), marks: Policy.unchanged(town.route()).marks })
  expect experiment.yours == experiment.baseline
}

// A rider's times, counted a second at a time from where they're seen.
data Stopwatch { waiting: Int = 0, riding: Int = 0 }

fn count_one_second(world: World, edit watches: List<Stopwatch>) {
  watches.grow_to(world.trips.size, Stopwatch {})
  for platform in world.platforms {
    for rider in platform.queue { watches[rider].waiting += 1 }
  }

  for bus in world.buses {
    for rider in bus.cabin.riders { watches[rider].riding += 1 }
  }
}

// Runs a day to its end, switching to the next policy every ten minutes, and checks it throughout.
fn audited_day(route: Route, policies: [Policy], day: Int) -> Experiment {
  var experiment = Experiment.new(route, day), watches = List<Stopwatch>()
  while not experiment.is_over() {
    expect experiment.now() < week
    policy = policies[experiment.now() / 600 % policies.size]
    experiment.advance(1, policy)
    count_one_second(experiment.yours, edit watches)
    for bus in experiment.yours.buses {
      expect bus.cabin.riders.size <= route.service.capacity
      if bus.activity is :holding(_) { expect policies.any(used => used.marks[bus.stop].holds) }
    }
  }

  trips = experiment.yours.trips
  now = experiment.now()
  expect trips.all(trip => trip.place is :arrived)
  expect trips.map(trip => trip.rider) == experiment.baseline.trips.map(trip => trip.rider)
  expect watches == trips.map(trip => Stopwatch {
    waiting: trip.waiting_time(now),
    riding: trip.riding_time(now),
  })

  experiment
}

test "under any policy, everyone arrives, with the times that a stopwatch gives" (
  town: Town,
  day: u8,
) {
  _ = audited_day(town.route(), [town.policy()], day)
}

test "that holds too if the policy changes while buses are held, skipping and turning" {
  everything = everywhere(Marks { holds: true, skips: true, turns: true })
  harsh = Policy { ..everywhere(Marks { skips: true, turns: true }), crowded_at: 5 }
  experiment = audited_day(sample(), [harsh, Policy.unchanged(sample()), everything], each(1..=3))
  overall = experiment.compare().overall
  expect overall.left_behind > 100 and overall.put_off > 100
}
