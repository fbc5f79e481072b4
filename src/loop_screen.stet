// The two live loops, one above the other.
import extra/term_ui as ui
import extra/tui { Frame, Run, Style }
import ./app { App }
import ./bus { Bus }
import ./comparison { Tally }
import ./gaps
import ./look
import ./policy { Policy }
import ./track { Cell, Strip, Track }
import ./world { World }

// These are in columns. On a long route, only the ends and the selected stop have room for a name.
const bus_width = 5
const shortest_name = 4
const roomy_sign = 12
const widest_sign = 24

// Buses are announced as a bunch when they're this many times closer than an even spacing.
const bunch_ratio = 8

// Each dot is one person.
const dots = ["", "⡀", "⡄", "⡆", "⡇", "⣇", "⣧", "⣷", "⣿"]

pub fn show(app: App) {
  both_copies(app)
  comparison = app.experiment.compare()
  ui.row(gap: 2, () => {
    stop = tui.truncate(app.route().stops[app.selected_stop].name, 12)
    ui.styled_text(summary(stop, comparison.by_stop[app.selected_stop]), wraps: false, width: :fill)
    ui.styled_text(summary("Everyone", comparison.overall), wraps: false)
  })
}

fn summary(group: Str, tally: Tally) -> List<Run> {
  wait = look.average_change(tally.baseline.waiting, tally.yours.waiting, tally.riders)
  ride = look.average_change(tally.baseline.riding, tally.yours.riding, tally.riders)
  [
    Run { text: group, style: look.strong },
    Run { text: " wait " },
    Run { text: look.change(wait), style: look.for_change(wait) },
    Run { text: " ride " },
    Run { text: look.change(ride), style: look.for_change(ride) },
  ]
}

fn both_copies(app: App) {
  // The loops are the same size, so that buses in the same place are drawn in the same place. Both
  // know the selected stop, so that the same queues leave room for the same counts.
  selected = app.selected_stop
  ui.with_size((_, rows) => {
    ui.column(height: :fixed(rows / 2), () => {
      one_copy(look.yours_title, app.experiment.yours, app.policy(), selected, is_yours: true)
    })

    ui.column(height: :fixed(rows / 2), () => {
      one_copy(
        look.baseline_title,
        app.experiment.baseline,
        Policy.unchanged(app.route()),
        selected,
      )
    })
  })
}

fn one_copy(title: Str, world: World, policy: Policy, selected: Size, is_yours: Bool = false) {
  ui.row(gap: 2, () => {
    ui.label(title, style: look.strong)
    ui.label("{world.waiting_count()} waiting", style: look.muted)
    ui.styled_text([news(world)], wraps: false, align: :right, width: :fill)
  })

  ui.canvas((edit frame) => draw(edit frame, world, policy, selected, is_yours))
}

// Says what the policy is doing to a bus, or else how badly the buses have bunched.
fn news(world: World) -> Run {
  for number, bus in world.buses {
    measure = bus.measure() else continue
    stop = world.route.stops[bus.stop].name
    gap = world.gaps_around(number)
    doing = match measure {
      :hold => "held at {stop}: {look.span(gap.ahead)} ahead, {look.span(gap.behind)} behind"
      :skip => "skipped pickups at {world.route.stops[world.route.stop_before(bus.stop)].name}"
      :turn if bus.activity is :emptying => "putting everyone off at {stop}"
      :turn => "turning early, to {stop}"
    }

    return Run {
      text: "{bus_letter(number)} {doing}",
      style: Style { color: look.color_of(measure), bold: true },
    }
  }

  max_gap = world.length / world.buses.size / bunch_ratio
  bunch = gaps.largest_bunch(world.spots(), world.length, max_gap)
  Run { text: if bunch > 1 { "{bunch} buses at once" } else { "" }, style: look.alarm }
}

fn draw(edit frame: Frame, world: World, policy: Policy, selected: Size, is_yours: Bool) {
  if frame.columns < 20 or frame.rows < 8 {
    return frame.put(0, 0, "The window is too small for the loop.", look.muted)
  }

  // Names and crowds take two rows on each side of the road.
  track = Track.new(
    Cell { column: 2, row: 2 },
    Cell { column: frame.columns - 3, row: frame.rows - 3 },
    world.platforms.size,
  )
  for cell in track.cells {
    frame.put(cell.column, cell.row, track.glyph(cell), look.muted)
  }

  for stop, marks in policy.marks {
    if marks.turns {
      draw_crossing(edit frame, track, track.stop_cell(stop).column)
    }
  }

  for stop, marks in policy.marks {
    cell = track.stop_cell(stop)
    initials = look.initials(marks)
    frame.put(cell.column, cell.row, "●", look.plain)
    frame.put_row(cell.column - initials.size / 2, cell.row, initials)
    draw_name(edit frame, track, world, stop, false)
  }

  // This goes last, so that it can be read however closely the stops are packed.
  if is_yours { draw_name(edit frame, track, world, selected, true) }

  queues = queue_signs(track, world, selected, frame.columns)
  for sign in queues { sign.draw(edit frame, Style { color: :yellow }) }
  draw_buses(edit frame, track, world, queues)
}

fn draw_crossing(edit frame: Frame, track: Track, column: Int) {
  for row in track.top_left.row + 1..track.bottom_right.row {
    frame.put(column, row, "┊", Style { color: look.color_of(:turn), dim: true })
  }
}

// One line of text beside a stop.
data Sign { stop: Size, text: Text, strip: Strip }

// `line` counts away from the road. It stays inside a frame that has this many columns.
fn Sign.new(track: Track, stop: Size, line: Size, take text: Text, columns: Size) -> Sign {
  cell = track.stop_cell(stop)
  width = tui.display_width(text)
  (column, row) = if cell.row == track.top_left.row {
    (cell.column - width / 2, cell.row - 1 - line)
  } else if cell.row == track.bottom_right.row {
    (cell.column - width / 2, cell.row + 1 + line)
  } else if stop == 0 {
    (cell.column + 4, cell.row - line)
  } else {
    (cell.column - 3 - width, cell.row - line)
  }

  start = Cell { column: max(min(column, columns - width), 0), row }
  Sign { stop, text, strip: Strip { start, width } }
}

fn Sign.draw(self, edit frame: Frame, style: Style) {
  frame.put(@strip.start.column, @strip.start.row, @text, style)
}

// A stop's share of the road. The ends always have room for a name, as does one that `is_roomy`.
fn sign_width(track: Track, stop: Size, is_roomy: Bool = false) -> Size {
  is_end = track.top_left.row < track.stop_cell(stop).row < track.bottom_right.row
  (track.stop_spacing() - 1).clamp(if is_roomy or is_end { roomy_sign } else { 1 }, widest_sign)
}

fn draw_name(edit frame: Frame, track: Track, world: World, stop: Size, is_selected: Bool) {
  width = sign_width(track, stop, is_roomy: is_selected)
  if width < shortest_name { return }
  name = Sign.new(track, stop, 1, tui.truncate(world.route.stops[stop].name, width), frame.columns)
  name.draw(edit frame, Style { reverse: is_selected, bold: is_selected })
}

// The queues that there's room to show, with a blank between any two.
fn queue_signs(track: Track, world: World, selected: Size, columns: Size) -> List<Sign> {
  counts = world.platforms.map(platform => platform.queue.size)
  stops = List.filled_by(counts.size, stop => stop).filter(stop => counts[stop] > 0)

  // The bare counts take their places first: the selected stop's, and then the longest queues'.
  var signs = List<Sign>()
  for stop in stops.sorted_by(stop => (stop != selected, -counts[stop])) {
    bare = Sign.new(track, stop, 0, "{counts[stop]}", columns)
    if not signs.any(other => other.strip.touches(bare.strip)) { signs.push(bare) }
  }

  // Dots get what's left, within their stop's share, or they'd push its digits over to the next.
  for at in 0..signs.size {
    stop = signs[at].stop
    for width in reverse signs[at].strip.width..sign_width(track, stop) + 1 {
      dotted = Sign.new(track, stop, 0, crowd(counts[stop], width), columns)
      if signs.all(other => other.stop == stop or not other.strip.touches(dotted.strip)) {
        signs[at] = dotted
        break
      }
    }
  }

  signs
}

// A count, after as many of its dots as there's room for.
fn crowd(count: Size, width: Size) -> Text {
  digits = "{count}"
  shown = min(count, 8 * max(width - digits.size, 0))
  "{dots[8].repeat(shown / 8)}{dots[shown % 8]}{digits}"
}

// Buses that would cover each other are drawn nose to tail, with the leader in its true place.
fn draw_buses(edit frame: Frame, track: Track, world: World, queues: [Sign]) {
  order = gaps.leaders_first(world.spots(), world.length)
  var taken = List<Cell>()
  for number in order {
    bus = world.buses[number]
    cell = if bus.activity is :turning {
      crossing_cell(track, world, bus, queues)
    } else {
      free_cell(track, true_place(track, world, bus), taken)
    }

    taken.push(cell)
  }

  for at, cell in taken {
    bus = world.buses[order[at]]

    // Part of a load would read as a smaller one.
    strip = bus_strip(cell)
    is_covered = taken[at + 1..].any(later => bus_strip(later).overlaps(strip))
    load = if is_covered { "" } else { "{bus.cabin.riders.size}" }
    label = bus_letter(order[at]) + load.pad_start(3)
    sign = bus_sign(bus, track.arrow(cell))
    text = if cell.row == track.bottom_right.row { sign + label } else { label + sign }
    frame.put(strip.start.column, strip.start.row, text, Style {
      color: bus_color(bus),
      reverse: true,
    })
  }
}

// A bus is drawn with its middle on its cell.
fn bus_strip(cell: Cell) -> Strip {
  Strip { start: Cell { ..cell, column: cell.column - bus_width / 2 }, width: bus_width }
}

// A bus that would touch the queue at an end of the line is drawn just below it.
fn crossing_cell(track: Track, world: World, bus: Bus, queues: [Sign]) -> Cell {
  cell = track.crossing_to(
    bus.stop,
    bus.seconds_from_stop(world.now),
    world.route.service.seconds_to_turn,
  )
  if queues.any(sign => sign.strip.touches(bus_strip(cell))) {
    Cell { ..cell, row: cell.row + 1 }
  } else {
    cell
  }
}

fn true_place(track: Track, world: World, bus: Bus) -> Int {
  drive = world.route.stops[world.route.stop_before(bus.stop)].seconds_to_next
  track.approaching(bus.stop, bus.seconds_from_stop(world.now), drive)
}

// The nearest cell at or behind `place` where a bus would touch no other. On a full road, they
// overlap.
fn free_cell(track: Track, place: Int, taken: [Cell]) -> Cell {
  for back in 0..track.cells.size {
    cell = track.cells[(place - back).floor_mod(track.cells.size)]
    if not taken.any(other => bus_strip(other).touches(bus_strip(cell))) { return cell }
  }

  track.cells[place]
}

// The letters start again after Z.
fn bus_letter(number: Size) -> Text { "{Char(u8('A' + number % 26))}" }

fn bus_sign(bus: Bus, arrow: Str) -> Text {
  match bus.activity {
    :driving => arrow
    :unloading | :loading => "▪"
    :holding(_) => "‖"
    :skipping => "!"
    :emptying | :turning => "↕"
  }
}

fn bus_color(bus: Bus) -> tui.Color {
  if bus.measure() is some(measure) { return look.color_of(measure) }
  if not bus.cabin.has_room() { return :red }
  if 3 * bus.cabin.riders.size >= 2 * bus.cabin.capacity { :yellow } else { :green }
}

expect crowd(19, 9) == "⣿⣿⡆19" and crowd(500, 5) == "⣿⣿500" and crowd(12, 1) == "12"
