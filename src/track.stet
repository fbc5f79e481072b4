// Lays the loop out on a grid of cells. It runs clockwise from the middle of the left end, and
// stops that face each other across the street share a column.

pub data Cell { column: Int, row: Int }

// The cells that one line of text takes up.
pub data Strip { start: Cell, width: Size }

// Whether drawing one would hide some of the other.
pub fn Strip.overlaps(self, other: Strip) -> Bool { @is_nearer_than(0, other) }

// Whether there would be no blank between them, so that they could be read as one.
pub fn Strip.touches(self, other: Strip) -> Bool { @is_nearer_than(1, other) }

fn Strip.is_nearer_than(self, blanks: Size, other: Strip) -> Bool {
  @start.row == other.start.row
    and other.start.column < @start.column + @width + blanks
    and @start.column < other.start.column + other.width + blanks
}

pub type Track {
  pub readonly top_left: Cell,
  pub readonly bottom_right: Cell,
  // The road, in the order that it's driven.
  pub readonly cells: List<Cell>,
  // Each stop's index in `cells`.
  stops: List<Size>,
}

pub fn Track.new(top_left: Cell, bottom_right: Cell, stop_count: Size) -> Track {
  require bottom_right.column - top_left.column >= 2 and bottom_right.row - top_left.row >= 2

  Cell { column: left, row: top } = top_left
  Cell { column: right, row: bottom } = bottom_right
  middle = (top + bottom) / 2
  var cells = List<Cell>()
  for row in reverse top + 1..middle + 1 { cells.push(Cell { column: left, row }) }
  for column in left..right { cells.push(Cell { column, row: top }) }
  for row in top..bottom { cells.push(Cell { column: right, row }) }
  for column in reverse left + 1..right + 1 { cells.push(Cell { column, row: bottom }) }
  for row in reverse middle + 1..bottom + 1 { cells.push(Cell { column: left, row }) }

  stops: List<Size> = List.filled_by(stop_count, stop => {
    column = left + min(stop, stop_count - stop) * (right - left) / stop_count.ceil_div(2)
    is_end = stop == 0 or 2 * stop == stop_count
    row = if is_end { middle } else if 2 * stop < stop_count { top } else { bottom }
    cells.find(Cell { column, row }) else panic("every stop is on the road")
  })

  Track { top_left, bottom_right, cells, stops }
}

pub fn Track.stop_cell(self, stop: Size) -> Cell { @cells[@stops[stop]] }

// The columns from one stop to the next.
pub fn Track.stop_spacing(self) -> Int {
  (@bottom_right.column - @top_left.column) / @stops.size.ceil_div(2)
}

// The index of the cell that has `remaining` out of `whole` of the way to a stop still ahead of it.
pub fn Track.approaching(self, stop: Size, remaining: Int, whole: Int) -> Int {
  start = @stops[(stop + @stops.size - 1) % @stops.size]
  end = if stop == 0 { @cells.size } else { @stops[stop] }
  (end - ((end - start) * remaining).ceil_div(whole)) % @cells.size
}

// The cell inside the loop that has `remaining` out of `whole` of the way across to a stop.
pub fn Track.crossing_to(self, stop: Size, remaining: Int, whole: Int) -> Cell {
  Cell { column, row } = @stop_cell(stop)
  rows_left = 1 + (@bottom_right.row - @top_left.row - 1) * remaining / (whole + 1)
  Cell { column, row: if row == @top_left.row { row + rows_left } else { row - rows_left } }
}

// The line that draws the road in one of its cells.
pub fn Track.glyph(self, cell: Cell) -> Str {
  is_left = cell.column == @top_left.column
  if not is_left and cell.column != @bottom_right.column { return "─" }
  if cell.row == @top_left.row {
    return if is_left { "╭" } else { "╮" }
  }

  if cell.row == @bottom_right.row {
    return if is_left { "╰" } else { "╯" }
  }

  "│"
}

// The way that traffic moves in one of the road's cells.
pub fn Track.arrow(self, cell: Cell) -> Str {
  if cell.row == @top_left.row { return "▸" }
  if cell.row == @bottom_right.row { return "◂" }
  if cell.column == @top_left.column { "▴" } else { "▾" }
}
