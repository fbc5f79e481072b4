import ./desk { Desk, left, right, squeezed }
import ./helpers { hexagon, long_route }
import ./loop_signs { dots }
import ./policy { Measure }
import ./route { BusCount, PerHour, Route, Service, Stop, new_stop }
import ./track { Cell, Track }
import ./world { World }

// Bus A loses a minute at stop 0, and bus B is held at stop 4 from time 100.
fn world_with_a_hold(policy: Policy) -> World {
  var world = World.new(hexagon(2, 50))
  world.step(helpers.crowd(20, 0, 5) + helpers.crowd(11, 2, 3) + helpers.crowd(2, 5, 0), policy)
  while world.now < 110 { world.step([], policy) }
  world
}

test "a loop shows its buses and their loads, the queues, and the gaps of a bus that's held" {
  var policy = Policy.unchanged(hexagon(2, 50)), session = ui.Session.new((70, 10))
  policy.toggle(:hold, 4)
  world = world_with_a_hold(policy)
  frame = session.render((edit provider) => with ui.View = edit provider {
    one_copy("Yours", Scene { world, policy, selected: 0 })
  })

  // A is 50 seconds around the loop of 600, and B is 400.
  expect frame.text().lines() == [
    "Yours  13 waiting            B held at Stop 4: 4:10 ahead, 5:50 behind",
    "                    Stop 1                Stop 2",
    "                                           ⣿⡆11",
    "  ╭──────A 20▸─────────●─────────────────────●─────────────────────╮",
    "  │   Stop 0                                              Stop 3   │",
    "  ●                                                                ●",
    "  │                                                                │",
    "  ╰────────────────────●───────────────────‖B  0───────────────────╯",
    "                      ⡄2",
    "                    Stop 5                Stop 4",
  ]
}

// Watches until the policy has a bus do this.
fn Desk.watch_for(edit self, measure: Measure) {
  while not @app.experiment.yours.buses.any(bus => bus.measure() == measure) {
    expect @app.is_running()
    @watch(1)
  }
}

test "the buses bunch while she watches, unless she holds them" {
  var desk = Desk.new()
  expect not desk.screen().contains("at once")
  desk.press("H+++")
  desk.watch(24)
  screen = desk.screen()
  (yours, some(baseline)) = screen.cut_text("Left alone") else panic("both copies are shown")
  expect baseline.contains("buses at once") and not yours.contains("at once")
}

test "a hold is announced" {
  var desk = Desk.new()
  desk.press("H")
  desk.watch_for(:hold)
  expect desk.screen().contains("held at") and desk.screen().contains("‖")
}

test "s lets crowded buses skip the selected stop" {
  var desk = Desk.new()
  desk.press("{right}{right}{right}s++")
  desk.watch_for(:skip)
  expect desk.screen().contains("skipped pickups at Market")
}

test "t turns buses at the selected stop, unless it's the end of the line" {
  var desk = Desk.new()
  desk.press("t")
  expect desk.screen().contains("end of the line") and not desk.app.policy().marks[0].turns
  desk.press("{right.repeat(4)}t+")
  desk.watch_for(:turn)
  expect desk.screen().contains("↕")
  desk.press("T")
  expect desk.app.policy().marks.count(marks => marks.turns) == 10
}

test "a turn is announced over the top loop alone" {
  var desk = Desk.new()
  desk.press("{right.repeat(4)}t--")
  for (time, news) in [
    (2170, "F putting everyone off at Library"),
    (2220, "F turning early, to College"),
  ] {
    while desk.app.experiment.now() < time { desk.app.tick() }
    bottom = desk.line("Left alone")
    expect desk.line("With your policy").ends_with(news)
    expect not bottom.contains("putting") and not bottom.contains("turning")
  }
}

test "the loops need 22 rows" {
  var desk = Desk.new()
  (rows, drawn) = each((22, 2), (21, 0))
  desk.session.resize((80, rows))
  expect desk.screen().count("╭") == drawn
  expect desk.screen().count("The window is too small for the loop.") == 2 - drawn
}

test "only the top loop names the selected stop, and the buses' letters start again after Z" {
  var route = long_route(60)
  for edit stop in route.stops { stop.riders_per_hour = 40 }
  route.service.buses = 28
  var desk = Desk.new(route)
  desk.press(right.repeat(17))
  screen = desk.screen()
  (top, some(rest)) = screen.cut_text("Left alone") else panic("both copies are shown")
  bottom = rest.lines()[1..10].join("\n")
  expect top.contains("Street 17") and not bottom.contains("Street 17")
  expect ui.highlighted_text(desk.frame()).count("Street 17") == 1
  for drawing in [top, bottom[..]] {
    expect drawing.contains("Street 0") and drawing.contains("Street 30")
    for letter in "ABCDEFGHIJKLMNOPQRSTUVWXYZ".chars {
      expect drawing.count("{letter}  0") == if letter is 'A' | 'B' { 2 } else { 1 }
    }
  }
}

test "on a long route, the ends and the selected stop are still named" {
  var desk = Desk.new(long_route(60))
  desk.press(right.repeat(17))
  screen = desk.screen()
  expect screen.contains("Street 0")
    and screen.contains("Street 17")
    and screen.contains("Street 30")
  expect not screen.contains("…")
}

// Day 1 of a route with a bus for every four stops, paused after this many minutes.
fn long_loop(stops: Size, minutes: Size) -> Desk {
  var desk = Desk.new(Route {
    stops: List.filled(stops, Stop { ..new_stop("Halt"), riders_per_hour: 40 }),
    service: Service { buses: stops / 4 },
  })

  desk.press("+++")
  desk.watch(minutes / 5)
  desk.press(" ")
  expect desk.app.experiment.now() == 60 * minutes
  desk
}

// At 80 by 24, these lines have each loop's queues for the way out, and for the way back.
const outward_lines = [3, 13]
const homeward_lines = [9, 19]

fn Desk.numbers_on(edit self, line: Size) -> Text {
  var text = copy @screen().lines()[line]
  for dot in dots[1..] { text = text.replace(dot, "") }
  " {squeezed(text)} "
}

test "on 40 stops, the selected stop's queue doesn't run into its neighbor's" {
  var desk = long_loop(40, 60)
  desk.press(right.repeat(8))
  for line in outward_lines { expect desk.numbers_on(line).contains(" 10 16 16 6 ") }
  desk.press(right.repeat(14))
  for line in homeward_lines { expect desk.numbers_on(line).ends_with(" 21 15 ") }
}

test "on 100 stops, queues of one digit stay apart, and both loops show the selected stop's" {
  var desk = long_loop(100, 5)
  for stop in 0..100 {
    for line in outward_lines[..] + homeward_lines {
      expect desk.numbers_on(line).words().all(number => number.size == 1)
    }

    for (at, column, digit) in [(16, 26, '5'), (17, 27, '1')] {
      if stop != at { continue }
      for line in outward_lines {
        expect desk.screen().lines()[line].char_list()[column] == digit
      }
    }

    desk.press(right)
  }
}

// The crowd at the first stop bunches two buses, and bus A turns at the next stop. It has
// just begun to cross, and each tick is a second.
fn crossing_by_a_crowd(stops: Size) -> Desk {
  var route = Route {
    stops: List.filled(stops, Stop {
      name: "Halt",
      riders_per_hour: 0,
      draw: 1,
      seconds_to_next: 400 / stops,
    }),
    service: Service { buses: 2, seconds_to_board: 4 },
  }

  route.stops[0].riders_per_hour = 3600
  route.stops[stops - 1].seconds_to_next = 200
  var desk = Desk.new(route)
  desk.press("{right}t{left}--")
  while not desk.is_bus_crossing() and desk.app.is_running() { desk.app.tick() }
  expect desk.is_bus_crossing()
  desk
}

fn Desk.is_bus_crossing(self) -> Bool {
  @app.experiment.yours.buses.any(bus => bus.activity is :turning)
}

test "a bus that's crossing the street and the queue at the end of the line can both be read" {
  var desk = crossing_by_a_crowd(12)
  while desk.is_bus_crossing() {
    queue = desk.app.experiment.yours.platforms[0].queue.size
    expect desk.screen().lines()[6].contains("⣿{queue} ") and desk.screen().contains("A  0↕")
    desk.watch(1)
  }
}

// A number that can be read on a loop, and the stops that it could be taken to belong to.
data Reading { count: Int, stops: List<Size> }

// Blanks all but the queues, which are the only yellow text that isn't a bus.
fn queues_in(line: [Run]) -> List<Char> {
  line.flat_map(run => run.text.char_list().map(char => {
    if run.style.color is :yellow and not run.style.reverse { char } else { ' ' }
  }))
}

// Reads one loop's queues as the planner would, and checks them against the people who are there.
fn check_queues(lines: [List<Run>], columns: Size, world: World, selected: Size) -> List<Reading> {
  (top, bottom) = (2, lines.size - 3)
  road = Track.new(
    Cell { column: 2, row: top },
    Cell { column: columns - 3, row: bottom },
    world.platforms.size,
  )

  var readings = List<Reading>()
  for row, line in lines {
    road_row = row.clamp(top, bottom)
    stops = List.filled_by(world.platforms.size, stop => stop).filter(stop => {
      road.stop_cell(stop).row == road_row and row != top and row != bottom
    })

    var start = 0
    for word in queues_in(line).split_where(char => char == ' ') {
      (first, last) = (start, start + word.size - 1)
      start += word.size + 1
      if word.is_empty() { continue }

      // Any dots come first, so two counts with no blank between them can't pass for one.
      first_digit = word.find_where(char => char.is_digit()) else panic("dots have no count")
      count =
        word[first_digit..].map(char => "{char}").join("").to_int() else panic("two counts touch")

      // Along the road, a number belongs to the stop that's nearest to its digits.
      from = if row == road_row { first } else { first + first_digit }
      distances = stops.map(stop => {
        column = road.stop_cell(stop).column
        max(max(from - column, column - last), 0)
      })

      var owners = List<Size>()
      for at, stop in stops {
        if distances[at] == distances.min() and world.platforms[stop].queue.size == count {
          owners.push(stop)
        }
      }

      expect not owners.is_empty()
      readings.push(Reading { count, stops: owners })
    }
  }

  // A count is only left out if another's digits, and not its dots, are in the way.
  shown = readings.flat_map(reading => reading.stops)
  for stop, platform in world.platforms {
    if platform.queue.size == 0 or shown.has(stop) { continue }
    expect stop != selected and shown.any(other => {
      (here, there) = (road.stop_cell(stop), road.stop_cell(other))
      digits = "{platform.queue.size}{world.platforms[other].queue.size}"
      here.row == there.row and 2 * (here.column - there.column).abs() <= digits.size + 1
    })
  }

  readings
}

fn Desk.check_both_loops(edit self) {
  frame = @frame()
  lines = frame.runs()
  height = (frame.rows - 4) / 2
  (experiment, selected) = (@app.experiment, @app.selected_stop)
  top = check_queues(lines[2..1 + height], frame.columns, experiment.yours, selected)
  bottom =
    check_queues(lines[2 + height..1 + 2 * height], frame.columns, experiment.baseline, selected)
  if experiment.yours == experiment.baseline { expect top == bottom }
}

type Demands = List<PerHour> where 1 <= it.size <= 8
type Minutes = Int where 1 <= it <= 30

test "on any loop, each number is its stop's queue, and only a crowd of numbers hides one" (
  demands: Demands,
  minutes: Minutes,
  more_stops: u8,
  more_columns: u8,
  selected: u8,
) {
  set_time_limit(120s)
  stops = 2 + Int(more_stops)
  var desk = Desk.new(Route {
    stops: List.filled_by(stops, stop => Stop {
      ..new_stop("Halt"),
      riders_per_hour: demands[stop % demands.size],
    }),
  })

  desk.press("++")
  for _ in 0..selected { desk.app.select_next() }
  for _ in 0..minutes { desk.app.tick() }
  for (keys, columns, rows) in [("", 80, 24), ("HT", 40 + Int(more_columns), 22 + minutes)] {
    desk.session.resize((columns, rows))
    desk.press(keys)
    desk.check_both_loops()
  }
}

test "wherever a bus crosses the street, it hides no queue and no queue hides it" {
  var desk = crossing_by_a_crowd(each(10, 12, 16, 24, 40, 100))
  desk.session.resize((80, each(22, 24)))
  while desk.is_bus_crossing() {
    desk.check_both_loops()
    expect desk.screen().contains("A  0↕")
    desk.watch(3)
  }
}

// What's left of the buses on the screen, without each letter that's followed by its true load.
fn Desk.scraps_of_buses(edit self) -> Text {
  highlighted = ui.highlighted_text(@frame())
  var scraps = highlighted.lines()[1..].join("\n")  // The first line has the screen's number.
  for number, bus in @app.experiment.baseline.buses {
    scraps = scraps.replace(look.bus_letter(number) + "{bus.cabin.riders.size}".pad_start(3), "")
  }

  scraps
}

test "on a full road, a bus that's partly covered doesn't show part of its load" {
  var desk = long_loop(160, 30)
  expect desk.screen().contains("H 70▸")
  expect not desk.scraps_of_buses().bytes.any(byte => byte.is_digit())
}

test "however many buses there are, every number on one is its whole load" (
  buses: BusCount,
  riders_per_hour: PerHour,
  minutes: Minutes,
  more_columns: u8,
) {
  var desk = Desk.new(Route {
    stops: List.filled(12, Stop { ..new_stop("Halt"), riders_per_hour }),
    service: Service { buses, capacity: 999, seconds_to_board: 1 },
  })

  desk.press("++")
  for _ in 0..minutes { desk.app.tick() }
  desk.session.resize((40 + Int(more_columns), 24))
  expect not desk.scraps_of_buses().bytes.any(byte => byte.is_digit())
}
