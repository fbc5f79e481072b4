// The parts of a route that the planner can type in, as text.
import ./route { BusCount, Capacity, Draw, Hours, Name, PerHour, Route, Seconds }

pub table StopField | title: Str | prompt: Str {
  label             | "Stop"     | "A name"
  demand            | "riders/h" | "People who turn up in an hour, from 0 to 3600"
  draw              | "draw"     | "Its popularity as a destination, from 1 to 999"
  drive             | "to next"  | "Seconds of driving to the next stop, from 1 to 3600"
}

pub table ServiceField | title: Str           | prompt: Str {
  buses                | "Buses"              | "The number of buses, from 1 to 99"
  capacity             | "Room on each"       | "People who fit on a bus, from 1 to 999"
  board                | "Seconds to board"   | "Seconds for each person, from 1 to 3600"
  alight               | "Seconds to get off" | "Seconds for each person, from 1 to 3600"
  turn                 | "Seconds to turn"    | "Seconds to cross the street, from 1 to 3600"
  hours                | "Hours in the day"   | "How long people keep turning up, from 1 to 24"
}

pub type Field = of_stop(Size, StopField) | of_service(ServiceField)

pub fn shown(route: Route, field: Field) -> Text {
  match field {
    :of_stop(stop, :label) => route.stops[stop].name
    :of_stop(stop, :demand) => "{route.stops[stop].riders_per_hour}"
    :of_stop(stop, :draw) => "{route.stops[stop].draw}"
    :of_stop(stop, :drive) => "{route.stops[stop].seconds_to_next}"
    :of_service(:buses) => "{route.service.buses}"
    :of_service(:capacity) => "{route.service.capacity}"
    :of_service(:board) => "{route.service.seconds_to_board}"
    :of_service(:alight) => "{route.service.seconds_to_alight}"
    :of_service(:turn) => "{route.service.seconds_to_turn}"
    :of_service(:hours) => "{route.service.hours}"
  }
}

// Returns the route with one field changed, or none if the text doesn't suit that field.
pub fn written(take route: Route, field: Field, text: Str) -> Route? {
  number = text.to_int()
  match field {
    :of_stop(stop, :label) => route.stops[stop].name = try Name.of(text)
    :of_stop(stop, :demand) => route.stops[stop].riders_per_hour = try PerHour.of(try number)
    :of_stop(stop, :draw) => route.stops[stop].draw = try Draw.of(try number)
    :of_stop(stop, :drive) => route.stops[stop].seconds_to_next = try Seconds.of(try number)
    :of_service(:buses) => route.service.buses = try BusCount.of(try number)
    :of_service(:capacity) => route.service.capacity = try Capacity.of(try number)
    :of_service(:board) => route.service.seconds_to_board = try Seconds.of(try number)
    :of_service(:alight) => route.service.seconds_to_alight = try Seconds.of(try number)
    :of_service(:turn) => route.service.seconds_to_turn = try Seconds.of(try number)
    :of_service(:hours) => route.service.hours = try Hours.of(try number)
  }

  route
}
