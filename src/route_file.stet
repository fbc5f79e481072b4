// Keeps a route in a JSON file, so that the planner only has to enter it once.
import io
import json
import ./route { Route }

// `saved` is the route that the file holds.
pub type RouteFile { path: Path, pub readonly saved: Route }

// A missing file is created, with the sample route in it. An unknown field is refused, because it's
// probably misspelled, and the next save would drop it.
pub fn RouteFile.open(path: Path) -> RouteFile {
  bytes = io.read(path) catch io.Error { reason: :missing, .. } {
    io.save_new(path, to_json(route.sample()))
    return RouteFile { path, saved: route.sample() }
  }

  RouteFile { path, saved: json.decode_strict<Route>(bytes) }
}

pub fn RouteFile.save_changes(edit self, current: Route) {
  if current == @saved { return }
  io.save(@path, to_json(current))
  @saved = current
}

pub fn to_json(current: Route) -> Text { json.pretty(json.encode(current)) + "\n" }
