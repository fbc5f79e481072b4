import ./comparison { Comparison }
import ./demand { Rider }
import ./experiment { Experiment }
import ./policy { Policy }
import ./route { BusCount, Capacity, PerHour, Route, Service, Stop, new_stop }

// Six stops, 100 seconds apart. It takes 3 seconds to board and 1 to get off.
pub fn hexagon(buses: BusCount, capacity: Capacity) -> Route {
  Route {
    stops: List.filled_by(6, at => Stop {
      name: "Stop {at}",
      riders_per_hour: 60,
      draw: 1,
      seconds_to_next: 100,
    }),
    service: Service { buses, capacity, seconds_to_board: 3, seconds_to_alight: 1, hours: 1 },
  }
}

// Two stops and two buses, where each of the few riders holds a bus up for half a minute.
pub fn quiet_route(riders_per_hour: PerHour) -> Route {
  Route {
    stops: List.filled(2, Stop { name: "Halt", riders_per_hour, draw: 1, seconds_to_next: 300 }),
    service: Service { buses: 2, seconds_to_board: 30, hours: 1 },
  }
}

// Its stops are named from "Street 0" on.
pub fn long_route(stops: Size) -> Route {
  Route { stops: List.filled_by(stops, stop => new_stop("Street {stop}")) }
}

// People who are there when the day begins.
pub fn crowd(count: Size, origin: Size, destination: Size) -> List<Rider> {
  List.filled(count, Rider { origin, destination, appeared: 0 })
}

// Plays a day from its start to its end, as the planner could on the live screens.
pub fn whole_day(route: Route, policy: Policy, day: Int) -> Comparison {
  var live = Experiment.new(route, day)
  while not live.is_over() { live.advance(300, policy) }
  live.compare()
}
