import ./desk { Desk, left, right }
import ./helpers { hexagon }
import ./route { Route, Service, Stop, new_stop }

// Bus A loses a minute at stop 0, and bus B is held at stop 4 from time 100.
fn world_with_a_hold(policy: Policy) -> World {
  var world = World.new(hexagon(2, 50))
  world.step(helpers.crowd(20, 0, 5) + helpers.crowd(11, 2, 3) + helpers.crowd(2, 5, 0), policy)
  while world.now < 110 { world.step([], policy) }
  world
}

test "a loop shows its buses and their loads, the queues, and the gaps of a bus that's held" {
  var policy = Policy.unchanged(hexagon(2, 50)), session = ui.Session.new((70, 10))
  policy.toggle(:hold, 4)
  world = world_with_a_hold(policy)
  frame = session.render((edit provider) => with ui.View = edit provider {
    one_copy("Yours", world, policy, none)
  })

  // A is 50 seconds around the loop of 600, and B is 400.
  expect frame.text().lines() == [
    "Yours  13 waiting            B held at Stop 4: 4:10 ahead, 5:50 behind",
    "                    Stop 1                Stop 2",
    "                                           ⣿⡆11",
    "  ╭──────A 20▸─────────●─────────────────────●─────────────────────╮",
    "  │   Stop 0                                              Stop 3   │",
    "  ●                                                                ●",
    "  │                                                                │",
    "  ╰────────────────────●───────────────────‖B  0───────────────────╯",
    "                      ⡄2",
    "                    Stop 5                Stop 4",
  ]
}

// Day 1 of a route with a bus for every four stops, paused after this many minutes.
fn long_loop(stops: Size, minutes: Size) -> Desk {
  var desk = Desk.new()
  desk.app = App.new(Route {
    stops: List.filled(stops, Stop { ..new_stop("Halt"), riders_per_hour: 40 }),
    service: Service { buses: stops / 4 },
  })

  desk.press("+++")
  desk.watch(minutes / 5)
  desk.press(" ")
  expect desk.app.experiment.now() == 60 * minutes
  desk
}

// At 80 by 24, these lines have each loop's queues for the way out, and for the way back.
const outward_lines = [3, 13]
const homeward_lines = [9, 19]

fn Desk.numbers_on(edit self, line: Size) -> Text {
  var text = copy @screen().lines()[line]
  for dot in dots[1..] { text = text.replace(dot, "") }
  " {text.words().list().join(" ")} "
}

test "on 40 stops, the selected stop's queue doesn't run into its neighbor's" {
  var desk = long_loop(40, 60)
  desk.press(right.repeat(8))
  for line in outward_lines { expect desk.numbers_on(line).contains(" 10 16 16 6 ") }
  desk.press(right.repeat(14))
  for line in homeward_lines { expect desk.numbers_on(line).ends_with(" 21 15 ") }
}

test "on 100 stops, queues of one digit stay apart, and both loops show the selected stop's" {
  var desk = long_loop(100, 5)
  for stop in 0..100 {
    for line in outward_lines[..] + homeward_lines {
      expect desk.numbers_on(line).words().all(number => number.size == 1)
    }

    for (at, column, digit) in [(16, 26, '5'), (17, 27, '1')] {
      if stop != at { continue }
      for line in outward_lines {
        expect desk.screen().lines()[line].char_list()[column] == digit
      }
    }

    desk.press(right)
  }
}

// The crowd at the first stop bunches two buses, and bus A turns at the next stop. It has
// just begun to cross, and each tick is a second.
fn crossing_by_a_crowd(stops: Size) -> Desk {
  var route = Route {
    stops: List.filled(stops, Stop {
      name: "Halt",
      riders_per_hour: 0,
      draw: 1,
      seconds_to_next: 400 / stops,
    }),
    service: Service { buses: 2, seconds_to_board: 4 },
  }

  route.stops[0].riders_per_hour = 3600
  route.stops[stops - 1].seconds_to_next = 200
  var desk = Desk.new()
  desk.app = App.new(route)
  desk.press("{right}t{left}--")
  while not desk.is_bus_crossing() and desk.app.is_running() { desk.app.tick() }
  expect desk.is_bus_crossing()
  desk
}

fn Desk.is_bus_crossing(self) -> Bool {
  @app.experiment.yours.buses.any(bus => bus.activity is :turning)
}

test "a bus that's crossing the street and the queue at the end of the line can both be read" {
  var desk = crossing_by_a_crowd(12)
  while desk.is_bus_crossing() {
    queue = desk.app.experiment.yours.platforms[0].queue.size
    expect desk.screen().lines()[6].contains("⣿{queue} ") and desk.screen().contains("A  0↕")
    desk.watch(1)
  }
}
