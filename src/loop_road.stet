// Draws one loop: the road and its stops, then their signs, and then the buses over those.
import extra/tui { Frame, Style }
import ./look
import ./loop_buses
import ./loop_signs
import ./policy { Policy }
import ./track { Cell, Track }
import ./world { World }

// One copy of the route, and how it's to be shown.
pub data Scene {
  world: read World,
  policy: read Policy,
  // This stop's count is never left out.
  selected: Size,
  // This stop's name is drawn over the others.
  highlighted: Size? = none,
}

pub fn draw(edit frame: Frame, scene: Scene) {
  if frame.columns < 20 or frame.rows < 8 {
    return frame.put(0, 0, "The window is too small for the loop.", look.muted)
  }

  // Names and crowds take two rows on each side of the road.
  track = Track.new(
    Cell { column: 2, row: 2 },
    Cell { column: frame.columns - 3, row: frame.rows - 3 },
    scene.world.platforms.size,
  )
  draw_road(edit frame, track, scene.policy)
  draw_stops(edit frame, track, scene)

  queues = loop_signs.queues(track, scene.world, scene.selected, frame.columns)
  for sign in queues { sign.draw(edit frame, Style { color: :yellow }) }
  loop_buses.draw(edit frame, track, scene.world, queues)
}

fn draw_road(edit frame: Frame, track: Track, policy: Policy) {
  for cell in track.cells {
    frame.put(cell.column, cell.row, track.glyph(cell), look.muted)
  }

  for stop, marks in policy.marks {
    if marks.turns {
      draw_crossing(edit frame, track, track.stop_cell(stop).column)
    }
  }
}

fn draw_crossing(edit frame: Frame, track: Track, column: Int) {
  for row in track.top_left.row + 1..track.bottom_right.row {
    frame.put(column, row, "┊", Style { color: look.color_of(:turn), dim: true })
  }
}

fn draw_stops(edit frame: Frame, track: Track, scene: Scene) {
  route = scene.world.route
  for stop, marks in scene.policy.marks {
    cell = track.stop_cell(stop)
    initials = look.initials(marks)
    frame.put(cell.column, cell.row, "●", look.plain)
    frame.put_row(cell.column - initials.size / 2, cell.row, initials)
    if loop_signs.name(track, route, stop, frame.columns) is some(name) {
      name.draw(edit frame, look.plain)
    }
  }

  if scene.highlighted is some(stop) {
    name = loop_signs.roomy_name(track, route, stop, frame.columns)
    name.draw(edit frame, Style { reverse: true, bold: true })
  }
}
