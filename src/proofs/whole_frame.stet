// Why an identity grid changes nothing, how rows and frames add up to a whole output, and which
// rows a value depends on.
part of whole_frame

proof fn identity_samples_in_place(grid: Grid, color: Color, x: Int, y: Int) {
  require is_identity(grid), 0 <= x < grid.frame.width, 0 <= y < grid.frame.height
  claim source_of(grid, color, x, y) == Position { x: 256 * x, y: 256 * y }

  cell = grid.cell
  prove 0 <= y / cell.height <= (grid.frame.height - 1) / cell.height
  even_steps_are_exact(256 * (x / cell.width) * cell.width, cell, x % cell.width, y % cell.height)
  even_steps_are_exact(256 * (y / cell.height) * cell.height, cell, x % cell.width, y % cell.height)
}

// A value that grows by 256 for each pixel, across or down, is interpolated with no rounding error.
proof fn even_steps_are_exact(start: Int, box: Extent, across: Int, down: Int) {
  spec right = start + 256 * box.width
  spec bottom = start + 256 * box.height
  claim bilinear(start, right, start, right, box, across, down) == start + 256 * across
  claim bilinear(start, start, bottom, bottom, box, across, down) == start + 256 * down
}

proof fn whole_pixel_is_unblended(plane: [List<u8>], x: Int, y: Int) {
  claim value_at(plane, Position { x: 256 * x, y: 256 * y }) == pixel_at(plane, x, y)
}

pub proof fn warped_row_is_unique(output: [u8], grid: Grid, frame: [List<u8>], y: Int) {
  require is_warped_row(output, grid, frame, y)
  claim output == warped_row(grid, frame, y)
}

pub proof fn index_splits(count: Int, size: Int, rest: Int) {
  require count >= 0, 0 <= rest < size
  claim (count * size + rest) / size == count and (count * size + rest) % size == rest
}

pub proof fn rows_belong_to_a_frame(grid: Grid, input: [u8], index: Int, y: Int) {
  require index >= 0, 0 <= y < grid.frame.height

  spec frame = input_frame(grid, input, index)
  claim input_row(grid, input, index * grid.frame.height + y) == frame[y]
  claim output_row(grid, input, index * grid.frame.height + y) == warped_row(grid, frame, y)
}

pub proof fn output_rows_join(grid: Grid, first: Int, middle: Int, end: Int) {
  require first <= middle <= end
  claim every input: List<u8> {
    output_rows(grid, input, first, end)
      == output_rows(grid, input, first, middle) + output_rows(grid, input, middle, end)
  }
}

pub proof fn output_rows_make_frames(grid: Grid, input: [u8], count: Int, rows: Int) {
  require count >= 0, 0 <= rows <= grid.frame.height
  claim output_rows(grid, input, 0, count * grid.frame.height + rows)
    == warped_frames(grid, input, count)
      + warped_rows(grid, input_frame(grid, input, count), 0, rows)
  decreases (count, rows)

  if rows > 0 {
    output_rows_make_frames(grid, input, count, rows - 1)
    rows_belong_to_a_frame(grid, input, count, rows - 1)
  } else if count > 0 {
    output_rows_make_frames(grid, input, count - 1, grid.frame.height)
  }
}

proof fn identity_returns_the_rows(grid: Grid, input: [u8], start: Int, end: Int) {
  require is_identity(grid),
    0 <= start <= input.size - frame_bytes(grid),
    0 <= end <= grid.frame.height

  spec frame = frame_at(grid, input, start)
  claim warped_rows(grid, frame, 0, end) == input[start..start + end * 3 * grid.frame.width]

  if end > 0 {
    identity_returns_the_rows(grid, input, start, end - 1)
    identity_returns_a_row(grid, frame, end - 1)
    row_is_a_slice(grid, input, start, end - 1)
  }
}

proof fn identity_returns_a_row(grid: Grid, frame: [List<u8>], y: Int) {
  require is_identity(grid), is_frame(frame, grid), 0 <= y < grid.frame.height
  claim warped_row(grid, frame, y) == frame[y]

  prove every at in 0..frame[y].size { warped_row(grid, frame, y)[at] == frame[y][at] } by {
    identity_samples_in_place(grid, color_at(at), at / 3, y)
    whole_pixel_is_unblended(plane_of(frame, color_at(at)), at / 3, y)
  }
}

proof fn row_is_a_slice(grid: Grid, input: [u8], start: Int, y: Int) {
  require 0 <= start <= input.size - frame_bytes(grid), 0 <= y < grid.frame.height

  spec size = 3 * grid.frame.width
  claim 0 <= y * size <= frame_bytes(grid) - size
  claim frame_at(grid, input, start)[y] == input[start + y * size..start + y * size + size]
}

proof fn frame_is_its_own_bytes(grid: Grid, input: [u8], start: Int) {
  require 0 <= start <= input.size - frame_bytes(grid)

  spec alone = input[start..start + frame_bytes(grid)]
  claim frame_at(grid, input, start) == frame_at(grid, alone, 0)
}

// Two planes have the same value at a position if they agree on the rows that it touches.
pub proof fn only_touched_rows_matter(
  first: [List<u8>],
  second: [List<u8>],
  width: Int,
  position: Position,
) {
  require first.size == second.size
  require every row in 0..second.size { first[row].size <= width and second[row].size <= width }
  require every row in 0..second.size {
    if touches_row(position, width, row) { first[row] == second[row] }
  }

  claim value_at(first, position) == value_at(second, position)
}
