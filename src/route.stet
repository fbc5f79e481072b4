// What the planner enters: the stops, their demand, and the service that runs between them.
//
// The loop runs out along a street and back, with stop 0 at one end.

import json { Json }

pub type Name = Text where not it.is_blank(), "can't be blank"

// At most one person turns up at a stop in each second.
pub type PerHour = Int where 0 <= it <= 3600
pub type Draw = Int where 1 <= it <= 999
pub type Seconds = Int where 1 <= it <= 3600
pub type BusCount = Int where 1 <= it <= 99
pub type Capacity = Int where 1 <= it <= 999
pub type Hours = Int where 1 <= it <= 24

pub data Stop {
  name: Name,
  riders_per_hour: PerHour,
  // How popular it is as a destination. Twice the draw attracts twice as many from any other stop.
  draw: Draw,
  seconds_to_next: Seconds,
}

pub fn new_stop(name: Name) -> Stop {
  Stop { name, riders_per_hour: 60, draw: 1, seconds_to_next: 90 }
}

pub data Service {
  buses: BusCount = 6,
  capacity: Capacity = 70,
  // These two are for each passenger.
  seconds_to_board: Seconds = 3,
  seconds_to_alight: Seconds = 1,
  seconds_to_turn: Seconds = 45,
  // How long people keep turning up.
  hours: Hours = 3,
}

pub const min_stops = 2

pub type Stops = List<Stop> where it.size >= min_stops, "needs at least two stops"

pub data Route { stops: Stops, service: Service = Service {} }

pub Route is Json { is_saved = true }

// An edit that changes which stops there are.
pub type StopChange = added(at: Size) | removed(at: Size) | cleared

pub fn StopChange.undone(self) -> StopChange {
  match self {
    :added(at) => :removed(at)
    :removed(at) => :added(at)
    :cleared => :cleared  // Either way, no stop remains.
  }
}

// The seconds that it takes to drive from the first stop to this one.
pub fn Route.position_of(self, stop: Size) -> Int {
  @stops[..stop].sum(each => Int(each.seconds_to_next))
}

// The seconds that it takes to drive all the way around without stopping.
pub fn Route.length(self) -> Int { @position_of(@stops.size) }

pub fn Route.stop_after(self, stop: Size) -> Size {
  claim if stop < @stops.size {
    result == if stop == @stops.size - 1 { 0 } else { stop + 1 }
  }

  (stop + 1) % @stops.size
}

pub fn Route.stop_before(self, stop: Size) -> Size { (stop + @stops.size - 1) % @stops.size }

// The stop across the street. Each end of the line faces itself.
pub fn Route.stop_facing(self, stop: Size) -> Size {
  // The second faces the last, and so on.
  claim if stop < @stops.size {
    result == if stop == 0 { 0 } else { @stops.size - stop }
  }

  (@stops.size - stop) % @stops.size
}

// Whether crossing the street here would cut anything out of the loop.
pub fn Route.can_turn_at(self, stop: Size) -> Bool {
  @stop_facing(stop) != stop and @stop_facing(stop) != @stop_after(stop)
}

// A route that's busy enough for its buses to bunch within the first hour.
pub fn sample() -> Route {
  Route {
    stops: [
      Stop { name: "Depot", riders_per_hour: 70, draw: 2, seconds_to_next: 100 },
      Stop { name: "Elm Park", riders_per_hour: 130, draw: 1, seconds_to_next: 90 },
      Stop { name: "Station", riders_per_hour: 240, draw: 5, seconds_to_next: 80 },
      Stop { name: "Market", riders_per_hour: 150, draw: 4, seconds_to_next: 80 },
      Stop { name: "Library", riders_per_hour: 70, draw: 2, seconds_to_next: 90 },
      Stop { name: "Mill Lane", riders_per_hour: 40, draw: 1, seconds_to_next: 100 },
      Stop { name: "Harbor", riders_per_hour: 60, draw: 1, seconds_to_next: 100 },
      Stop { name: "Ropewalk", riders_per_hour: 40, draw: 1, seconds_to_next: 90 },
      Stop { name: "College", riders_per_hour: 170, draw: 2, seconds_to_next: 80 },
      Stop { name: "Town Hall", riders_per_hour: 130, draw: 3, seconds_to_next: 80 },
      Stop { name: "Hospital", riders_per_hour: 120, draw: 4, seconds_to_next: 90 },
      Stop { name: "Oak Road", riders_per_hour: 60, draw: 2, seconds_to_next: 100 },
    ],
  }
}
