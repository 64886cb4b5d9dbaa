test "every size of screen shows the same stretch of ocean, give or take a cell" (
  columns: u8,
  rows: u8,
) {
  screen = Grid { columns: Size(columns) + 1, rows: Size(rows) + 1 }
  cell = screen.cell_size()
  half_cell = point(-cell.x, cell.y) * 0.5
  northwest = screen.offset_of(0, 0) + half_cell
  southeast = screen.offset_of(Int(columns), Int(rows)) - half_cell
  (width, height) = (southeast.x - northwest.x, northwest.y - southeast.y)
  expect (400.0 - width).abs() < 1.001 * cell.x and (200.0 - height).abs() < 1.001 * cell.y

  // The bird is midway across, with 135 parts in 200 ahead of it, to the nearest cell.
  expect (southeast.x - width / 2.0).abs() < cell.x
  expect (northwest.y - 0.675 * height).abs() < 1.001 * cell.y
}
