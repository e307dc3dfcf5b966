// Why an identity grid changes nothing.
part of whole_frame

proof fn identity_samples_in_place(grid: Grid, color: Color, x: Int, y: Int) {
  require is_identity(grid), 0 <= x < grid.frame.width, 0 <= y < grid.frame.height
  claim source_of(grid, color, x, y) == Position { x: 256 * x, y: 256 * y }

  cell = grid.cell
  prove 0 <= y / cell.height <= (grid.frame.height - 1) / cell.height
  even_steps_are_exact(256 * (x / cell.width) * cell.width, cell, x % cell.width, y % cell.height)
  even_steps_are_exact(256 * (y / cell.height) * cell.height, cell, x % cell.width, y % cell.height)
}

// A value that grows by 256 for each pixel, across or down, is interpolated with no rounding error.
proof fn even_steps_are_exact(start: Int, box: Extent, across: Int, down: Int) {
  spec right = start + 256 * box.width
  spec bottom = start + 256 * box.height
  claim bilinear(start, right, start, right, box, across, down) == start + 256 * across
  claim bilinear(start, start, bottom, bottom, box, across, down) == start + 256 * down
}

proof fn whole_pixel_is_unblended(plane: [List<u8>], x: Int, y: Int) {
  claim value_at(plane, Position { x: 256 * x, y: 256 * y }) == pixel_at(plane, x, y)
}
