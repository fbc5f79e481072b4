// Where each bus is drawn on a loop, and how it looks.
import extra/tui { Frame, Style }
import ./bus { Bus }
import ./gaps
import ./look
import ./loop_signs { Sign }
import ./track { Cell, Strip, Track }
import ./world { World }

// This is in columns: a letter, a load and a symbol for what it's doing.
const bus_width = 5

// Buses that would cover each other are drawn nose to tail, with the leader in its true place.
pub fn draw(edit frame: Frame, track: Track, world: World, queues: [Sign]) {
  order = gaps.leaders_first(world.spots(), world.length)
  var taken = List<Cell>()
  for number in order {
    bus = world.buses[number]
    cell = if bus.activity is :turning {
      crossing_cell(track, world, bus, queues)
    } else {
      free_cell(track, true_place(track, world, bus), taken)
    }

    taken.push(cell)
  }

  for at, cell in taken {
    bus = world.buses[order[at]]

    // Part of a load would read as a smaller one.
    strip = bus_strip(cell)
    is_covered = taken[at + 1..].any(later => bus_strip(later).overlaps(strip))
    load = if is_covered { "" } else { "{bus.cabin.riders.size}" }
    label = look.bus_letter(order[at]) + load.pad_start(3)
    symbol = bus_symbol(bus, track.arrow(cell))
    text = if cell.row == track.bottom_right.row { symbol + label } else { label + symbol }
    frame.put(strip.start.column, strip.start.row, text, Style {
      color: bus_color(bus),
      reverse: true,
    })
  }
}

// A bus is drawn with its middle on its cell.
fn bus_strip(cell: Cell) -> Strip {
  Strip { start: Cell { ..cell, column: cell.column - bus_width / 2 }, width: bus_width }
}

// A bus that would touch the queue at an end of the line is drawn just below it.
fn crossing_cell(track: Track, world: World, bus: Bus, queues: [Sign]) -> Cell {
  cell = track.crossing_to(
    bus.stop,
    bus.seconds_from_stop(world.now),
    world.route.service.seconds_to_turn,
  )
  if queues.any(sign => sign.strip.touches(bus_strip(cell))) {
    Cell { ..cell, row: cell.row + 1 }
  } else {
    cell
  }
}

fn true_place(track: Track, world: World, bus: Bus) -> Int {
  drive = world.route.stops[world.route.stop_before(bus.stop)].seconds_to_next
  track.approaching(bus.stop, bus.seconds_from_stop(world.now), drive)
}

// The nearest cell at or behind `place` where a bus would touch no other. On a full road, they
// overlap.
fn free_cell(track: Track, place: Int, taken: [Cell]) -> Cell {
  for back in 0..track.cells.size {
    cell = track.cells[(place - back).floor_mod(track.cells.size)]
    if not taken.any(other => bus_strip(other).touches(bus_strip(cell))) { return cell }
  }

  track.cells[place]
}

fn bus_symbol(bus: Bus, arrow: Str) -> Text {
  match bus.activity {
    :driving => arrow
    :unloading | :loading => "▪"
    :holding(_) => "‖"
    :skipping => "!"
    :emptying | :turning => "↕"
  }
}

fn bus_color(bus: Bus) -> tui.Color {
  if bus.measure() is some(measure) { return look.color_of(measure) }
  if not bus.cabin.has_room() { return :red }
  if 3 * bus.cabin.riders.size >= 2 * bus.cabin.capacity { :yellow } else { :green }
}
