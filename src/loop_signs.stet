// Lays out the names and the queues beside a loop's stops.
import extra/tui { Frame, Style }
import ./route { Route }
import ./track { Cell, Strip, Track }
import ./world { World }

// These are in columns. On a long route, only the ends and the selected stop have room for a name.
const shortest_name = 4
const roomy_sign = 12
const widest_sign = 24

// Each dot is one person.
pub const dots = ["", "⡀", "⡄", "⡆", "⡇", "⣇", "⣧", "⣷", "⣿"]

// One line of text beside a stop.
pub data Sign { stop: Size, text: Text, strip: Strip }

// `line` counts away from the road. It stays inside a frame that has this many columns.
fn Sign.new(track: Track, stop: Size, line: Size, take text: Text, columns: Size) -> Sign {
  cell = track.stop_cell(stop)
  width = tui.display_width(text)
  (column, row) = if cell.row == track.top_left.row {
    (cell.column - width / 2, cell.row - 1 - line)
  } else if cell.row == track.bottom_right.row {
    (cell.column - width / 2, cell.row + 1 + line)
  } else if stop == 0 {
    (cell.column + 4, cell.row - line)
  } else {
    (cell.column - 3 - width, cell.row - line)
  }

  start = Cell { column: max(min(column, columns - width), 0), row }
  Sign { stop, text, strip: Strip { start, width } }
}

pub fn Sign.draw(self, edit frame: Frame, style: Style) {
  frame.put(@strip.start.column, @strip.start.row, @text, style)
}

// The columns that a stop's signs can have. The ends always have room for a name.
fn share_of_road(track: Track, stop: Size) -> Size {
  is_end = track.top_left.row < track.stop_cell(stop).row < track.bottom_right.row
  (track.stop_spacing() - 1).clamp(if is_end { roomy_sign } else { 1 }, widest_sign)
}

// Returns none if the stop's share of the road is too narrow for a name.
pub fn name(track: Track, route: Route, stop: Size, columns: Size) -> Sign? {
  width = share_of_road(track, stop)
  if width < shortest_name { return none }
  Sign.new(track, stop, 1, tui.truncate(route.stops[stop].name, width), columns)
}

// A name that can be read however closely the stops are packed. It may cover its neighbors'.
pub fn roomy_name(track: Track, route: Route, stop: Size, columns: Size) -> Sign {
  width = max(share_of_road(track, stop), roomy_sign)
  Sign.new(track, stop, 1, tui.truncate(route.stops[stop].name, width), columns)
}

// The queues that there's room to show, with a blank between any two.
pub fn queues(track: Track, world: World, selected: Size, columns: Size) -> List<Sign> {
  counts = world.platforms.map(platform => platform.queue.size)
  stops = List.filled_by(counts.size, stop => stop).filter(stop => counts[stop] > 0)

  // The bare counts take their places first: the selected stop's, and then the longest queues'.
  var signs = List<Sign>()
  for stop in stops.sorted_by(stop => (stop != selected, -counts[stop])) {
    bare = Sign.new(track, stop, 0, "{counts[stop]}", columns)
    if not signs.any(other => other.strip.touches(bare.strip)) { signs.push(bare) }
  }

  // Dots get what's left, within their stop's share, or they'd push its digits over to the next.
  for at in 0..signs.size {
    stop = signs[at].stop
    for width in reverse signs[at].strip.width..share_of_road(track, stop) + 1 {
      dotted = Sign.new(track, stop, 0, crowd(counts[stop], width), columns)
      if signs.all(other => other.stop == stop or not other.strip.touches(dotted.strip)) {
        signs[at] = dotted
        break
      }
    }
  }

  signs
}

// A count, after as many of its dots as there's room for.
fn crowd(count: Size, width: Size) -> Text {
  digits = "{count}"
  shown = min(count, 8 * max(width - digits.size, 0))
  "{dots[8].repeat(shown / 8)}{dots[shown % 8]}{digits}"
}

expect crowd(19, 9) == "⣿⣿⡆19" and crowd(500, 5) == "⣿⣿500" and crowd(12, 1) == "12"
