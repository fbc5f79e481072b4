// Who turns up, where and when. Nothing here can see a bus or a policy.
import random { Rng }
import ./route { Route }

pub const seconds_per_hour = 3600

// `appeared` is in seconds since the day began, as every time in the simulation is.
pub data Rider { origin: Size, destination: Size, appeared: Size }

// Whether people are still turning up.
pub fn is_open(route: Route, now: Size) -> Bool { now < route.service.hours * seconds_per_hour }

// Draws the people who turn up in one second.
pub fn newcomers(route: Route, now: Size, edit rng: Rng) -> List<Rider> {
  claim every rider in result { rider.appeared == now }

  var riders = List<Rider>()
  if not is_open(route, now) { return riders }

  for origin, stop in route.stops {
    if rng.below(seconds_per_hour) < stop.riders_per_hour {
      riders.push(Rider {
        origin,
        destination: destination_from(route, origin, edit rng),
        appeared: now,
      })
    }
  }

  riders
}

fn destination_from(route: Route, origin: Size, edit rng: Rng) -> Size {
  var weights = route.stops.map(stop => F64(stop.draw))
  weights[origin] = 0.0
  rng.weighted(weights) else panic("a route has another stop, and every stop has some draw")
}
