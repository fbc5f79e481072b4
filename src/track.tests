fn track(stop_count: Size) -> Track {
  Track.new(Cell { column: 0, row: 0 }, Cell { column: 30, row: 4 }, stop_count)
}

test "stops go out along the top and back along the bottom" {
  cells = List.filled_by(6, stop => track(6).stop_cell(stop))
  expect cells.map(cell => (cell.column, cell.row))
    == [(0, 2), (10, 0), (20, 0), (30, 2), (20, 4), (10, 4)]
}

test "stops stay in order, even if there are more of them than cells" {
  expect track(each(2..100)).stops.is_sorted()
}

test "a bus moves from one stop's cell to the next one's" {
  road = track(6)
  stop = each(0..6)
  expect road.approaching(stop, 0, 100) == road.stops[stop]
  expect road.approaching(stop, 100, 100) == road.stops[(stop + 5) % 6]
  expect road.cells[road.approaching(2, 50, 100)] == Cell { column: 15, row: 0 }
}

test "a turning bus crosses the inside of the loop" {
  expect track(6).crossing_to(5, 45, 45) == Cell { column: 10, row: 1 }
  expect track(6).crossing_to(5, 0, 45) == Cell { column: 10, row: 3 }
  expect track(6).crossing_to(1, 0, 45) == Cell { column: 10, row: 1 }
}

test "strips overlap if they share a cell, and touch if there's no blank between them" {
  (column, row, overlaps, touches) = each(
    (7, 0, false, false),
    (8, 0, false, true),
    (9, 0, true, true),
    (14, 0, true, true),
    (15, 0, false, true),
    (16, 0, false, false),
    (10, 1, false, false),
  )

  wide = Strip { start: Cell { column: 10, row: 0 }, width: 5 }
  narrow = Strip { start: Cell { column, row }, width: 2 }
  expect wide.overlaps(narrow) == overlaps and narrow.overlaps(wide) == overlaps
  expect wide.touches(narrow) == touches and narrow.touches(wide) == touches
}
