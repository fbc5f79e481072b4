// Keeps a route in a JSON file, so that the planner only has to enter it once.
import file_details
import io
import json
import ./route { Route }

// `saved` is the route that the file held when this run last read or wrote it.
pub type RouteFile { path: Path, pub readonly saved: Route }

// A missing file is created, with the sample route in it. An unknown field is refused, because it's
// probably misspelled, and the next save would drop it.
pub fn RouteFile.open(path: Path) -> RouteFile {
  bytes = io.read(path) catch io.Error { reason: :missing, .. } {
    io.save_new(path, to_json(route.sample()))
    return RouteFile { path, saved: route.sample() }
  }

  RouteFile { path, saved: json.decode_strict<Route>(bytes) }
}

pub type ChangedElsewhere {}

pub ChangedElsewhere is Shown {
  fn text(self) -> LogLine { "the file was changed outside this window" }
}

// This doesn't look at the file unless there's something new to save.
pub fn RouteFile.save_changes(edit self, current: Route) {
  if current != @saved { @save(current) }
}

// Fails rather than replace what an editor or another window has put in the file.
pub fn RouteFile.save(edit self, current: Route) {
  // An update needs the right to write, even if it changes nothing.
  if @holds(current) {
    @saved = current
    return
  }

  io.update(@path, contents => {
    if contents is some(bytes) {
      held = json.decode_strict<Route>(bytes) catch _ { fail ChangedElsewhere {} }
      if held != @saved and held != current { fail ChangedElsewhere {} }
    }

    to_json(current).into_bytes()
  })

  @saved = current
}

// If the file can't be read, saving it says why.
fn RouteFile.holds(self, current: Route) -> Bool {
  bytes = file_details.open_regular_file(@path).read_all() catch _ { return false }
  held = json.decode_strict<Route>(bytes) catch _ { return false }
  held == current
}

pub fn to_json(current: Route) -> Text { json.pretty(json.encode(current)) + "\n" }
