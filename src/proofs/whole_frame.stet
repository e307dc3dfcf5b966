// Why an identity grid changes nothing.
part of whole_frame

proof fn identity_samples_in_place(grid: Grid, color: Color, x: Int, y: Int) {
  require is_identity(grid), 0 <= x < grid.frame.width, 0 <= y < grid.frame.height
  claim source_of(grid, color, x, y) == Position { x: 256 * x, y: 256 * y }

  cell = grid.cell
  prove 0 <= y / cell.height <= (grid.frame.height - 1) / cell.height
  even_steps_are_exact(256 * (x / cell.width) * cell.width, cell, x % cell.width, y % cell.height)
  even_steps_are_exact(256 * (y / cell.height) * cell.height, cell, x % cell.width, y % cell.height)
}

// A value that grows by 256 for each pixel, across or down, is interpolated with no rounding error.
proof fn even_steps_are_exact(start: Int, box: Extent, across: Int, down: Int) {
  spec right = start + 256 * box.width
  spec bottom = start + 256 * box.height
  claim bilinear(start, right, start, right, box, across, down) == start + 256 * across
  claim bilinear(start, start, bottom, bottom, box, across, down) == start + 256 * down
}

proof fn whole_pixel_is_unblended(plane: [List<u8>], x: Int, y: Int) {
  claim value_at(plane, Position { x: 256 * x, y: 256 * y }) == pixel_at(plane, x, y)
}

pub proof fn warped_row_is_unique(output: [u8], grid: Grid, frame: [List<u8>], y: Int) {
  require is_warped_row(output, grid, frame, y)
  claim output == warped_row(grid, frame, y)

  prove every at in 0..output.size { output[at] == warped_row(grid, frame, y)[at] } by {
    prove at == 3 * (at / 3) + Int(color_at(at))
  }
}

pub proof fn warped_rows_join(grid: Grid, frame: [List<u8>], middle: Int, end: Int) {
  require 0 <= middle <= end
  claim warped_rows(grid, frame, 0, end)
    == warped_rows(grid, frame, 0, middle) + warped_rows(grid, frame, middle, end)
}

pub proof fn frame_grows_by_a_row(grid: Grid, input: [u8], start: Int, y: Int) {
  require 0 <= y < grid.frame.height

  spec frame = frame_at(grid, input, start)
  claim is_frame(frame, grid)
  claim frame[..y + 1] == frame[..y] + [row_at(grid, input, start + y * 3 * grid.frame.width)]
}
