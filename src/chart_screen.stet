// A time-distance chart of each copy. Every bus is a line, so even service is a row of parallel
// lines, and bunching is lines that run together.
import extra/term_ui as ui
import extra/tui { Frame, Style }
import ./app { App }
import ./look
import ./trail { Trail }
import ./world { World }

const names_width = 11
const seconds_per_dot = 30

// A braille character has two columns of four dots. These are their bits.
const blank_braille = 0x2800
const dot_bits: [[u8; 4]; 2] = [[0x01, 0x02, 0x04, 0x40], [0x08, 0x10, 0x20, 0x80]]
const seconds_per_column = 2 * seconds_per_dot

pub fn show(app: App) {
  experiment = app.experiment
  ui.with_size((_, rows) => {
    ui.canvas(height: :fixed(rows / 2), (edit frame) => {
      draw(edit frame, look.yours_title, experiment.yours, experiment.your_trail, app.selected_stop)
    })

    ui.canvas(height: :fixed(rows / 2), (edit frame) => {
      draw(
        edit frame,
        look.baseline_title,
        experiment.baseline,
        experiment.baseline_trail,
        app.selected_stop,
      )
    })
  })
}

fn draw(edit frame: Frame, title: Str, world: World, trail: Trail, selected: Size) {
  columns = frame.columns - names_width
  rows = frame.rows - 1
  if columns < 20 or rows < 2 {
    return frame.put(0, 0, "The window is too small for the chart.", look.muted)
  }

  // It scrolls by whole columns, so that the lines don't shimmer.
  start = max(world.now / seconds_per_column + 1 - columns, 0) * seconds_per_column
  period = "{look.clock(start)} → {look.clock(start + columns * seconds_per_column)}"
  frame.put(0, 0, title, look.strong)
  frame.put(frame.columns - tui.display_width(period), 0, period, look.muted)

  for stop in reverse 0..world.platforms.size { draw_name(edit frame, world, stop, look.muted) }
  draw_name(edit frame, world, selected, Style { reverse: true })
  for row, line in plot(trail, world.length, start, columns, rows) {
    frame.put(names_width, 1 + row, line, look.plain)
  }
}

fn draw_name(edit frame: Frame, world: World, stop: Size, style: Style) {
  row = 1 + world.stop_positions[stop] * (frame.rows - 1) / world.length
  name = tui.truncate(world.route.stops[stop].name, names_width - 1)
  frame.put(0, row, name.pad_end(names_width - 1), style)
}

// Time runs to the right from `start`, and the route runs down from its first stop.
fn plot(trail: Trail, length: Int, start: Int, columns: Size, rows: Size) -> List<Text> {
  var cells = List.filled(rows, List.filled(columns, u8(0)))
  for sample in trail.samples {
    if sample.time < start { continue }
    x = (sample.time - start) / seconds_per_dot
    for position in sample.positions {
      y = position * rows * 4 / length
      cells[y / 4][x / 2] |= dot_bits[x % 2][y % 4]
    }
  }

  cells.map(line => line.map(bits => "{braille(bits)}").join(""))
}

fn braille(bits: u8) -> Char {
  if bits == 0 { return ' ' }
  Char.of(blank_braille + u32(bits)) else panic("every pattern of dots is a character")
}
