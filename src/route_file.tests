import sim
import system { FakeDisk, FakeLog }
import tasks

with Fs, Disk, FileInfo, FileControl = FakeDisk.new(), Log = FakeLog.new()

// There are few of these, so that two people often make the same edit.
type Version = Int where 1 <= it <= 4

fn version(buses: Version) -> Route {
  Route { stops: [route.new_stop("A"), route.new_stop("B")], service: route.Service { buses } }
}

fn route_in_file() -> Route? { json.try_decode<Route>(io.read_text("route.json")) }

fn RouteFile.tries_to_save(edit self, current: Route) -> Bool {
  @save_changes(current) catch _ { return false }
  true
}

type Window = Int where 0 <= it <= 1

// What's done in one of two windows, or to the file by hand.
type Step = save(Window, Version) | reopen(Window) | write(Version) | damage | remove

test "an edit is saved just when that loses nothing which its window hasn't seen" (
  steps: List<Step>,
) {
  io.save("route.json", to_json(version(1)))
  var windows = [RouteFile.open("route.json"), RouteFile.open("route.json")]
  for step in steps {
    match step {
      :save(window, buses) => {
        (seen, edited) = (copy windows[window].saved, version(buses))
        if edited == seen { continue }
        had = if io.exists("route.json") { io.read_text("route.json") } else { to_json(seen) }
        is_safe = json.try_decode<Route>(had) is some(held) and (held == seen or held == edited)
        expect windows[window].tries_to_save(edited) == is_safe
        expect windows[window].saved == if is_safe { edited } else { seen }
        expect if is_safe { route_in_file() == edited } else { io.read_text("route.json") == had }
      }
      :reopen(window) => windows[window] = RouteFile.open("route.json") catch _ { continue }
      // This is laid out differently from what the program writes.
      :write(buses) => io.save("route.json", json.encode(version(buses)))
      :damage => io.save("route.json", `{"stops": [`)
      :remove => io.remove("route.json")
    }
  }
}

// Opens a window, and saves this edit from it a second later.
fn edits_after_a_second(buses: Version) -> Bool {
  var window = RouteFile.open("route.json")
  _ = tasks.sleep(1s)
  window.tries_to_save(version(buses))
}

test "of two windows that save at once, one is saved and the other is told" {
  io.save("route.json", to_json(version(1)))
  sim.set_max_delay(10ms)  // Both have opened the file before either saves.
  saved = simulate(
    only: [],
    () => tasks.all(() => edits_after_a_second(2), () => edits_after_a_second(3)),
  )
  expect saved.0 != saved.1 and route_in_file() == version(if saved.0 { 2 } else { 3 })
}
