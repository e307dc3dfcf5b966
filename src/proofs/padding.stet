// Where a padded input's rows come from, and why the rows that were due don't depend on the rest.
part of padding

pub proof fn input_splits(grid: Grid, input: [u8], count: Int, rows: Int) {
  require count >= 0, 0 <= rows < grid.frame.height
  require whole_rows(grid, input) == count * grid.frame.height + rows
  claim input.size / frame_bytes(grid) == count
  claim (input.size - count * frame_bytes(grid)) / (3 * grid.frame.width) == rows
  claim rows_to_add(grid, input) == if rows == 0 { 0 } else { grid.frame.height - rows }
}

pub proof fn padded_rows(grid: Grid, input: [u8]) {
  spec rows = whole_rows(grid, input)
  spec padded = padded_input(grid, input)
  claim padded.size == (rows + rows_to_add(grid, input)) * 3 * grid.frame.width
  claim every index in 0..rows + rows_to_add(grid, input) {
    input_row(grid, padded, index) == input_row(grid, input, min(index, rows - 1))
  }

  end = rows + rows_to_add(grid, input)
  joined_size(grid, input, rows - 1, end)
  prove every index in 0..end {
    input_row(grid, padded, index) == input_row(grid, input, min(index, rows - 1))
  } by {
    joined_row(grid, input, rows - 1, end, index)
  }
}

spec fn joined_rows(grid: Grid, input: [u8], last: Int, end: Int) -> [u8] {
  range_list(0, end).flat_map(index => input_row(grid, input, min(index, last)))
}

proof fn joined_size(grid: Grid, input: [u8], last: Int, end: Int) {
  require end >= 0
  claim joined_rows(grid, input, last, end).size == end * 3 * grid.frame.width

  if end > 0 { joined_size(grid, input, last, end - 1) }
}

proof fn joined_row(grid: Grid, input: [u8], last: Int, end: Int, index: Int) {
  require 0 <= index < end
  claim input_row(grid, joined_rows(grid, input, last, end), index)
    == input_row(grid, input, min(index, last))

  before = joined_rows(grid, input, last, end - 1)
  row = input_row(grid, input, min(end - 1, last))
  joined_size(grid, input, last, end - 1)
  appended_row(grid, before, row, end - 1, index)
  if index < end - 1 { joined_row(grid, input, last, end - 1, index) }
}

proof fn appended_row(grid: Grid, before: [u8], row: [u8], count: Int, index: Int) {
  require row.size == 3 * grid.frame.width,
    before.size == count * 3 * grid.frame.width,
    0 <= index <= count
  claim input_row(grid, before + row, index)
    == if index == count { row } else { input_row(grid, before, index) }
}

proof fn padded_row_is_its_own(grid: Grid, input: [u8], index: Int, y: Int) {
  spec start = index * frame_bytes(grid)

  require rows_to_add(grid, input) > 0, index >= 0, start <= input.size < start + frame_bytes(grid)
  require 0 <= y < grid.frame.height

  claim frame_at(grid, padded_input(grid, input), start)[y]
    == frame_at(grid, padded_input(grid, input[start..]), 0)[y]

  alone = input[start..]
  size = 3 * grid.frame.width
  rows = whole_rows(grid, alone)
  index_splits(index * grid.frame.height + rows, size, alone.size % size)
  padded_rows(grid, input)
  padded_rows(grid, alone)
  row_is_its_own(grid, input, index, min(y, rows - 1))
  row_of_frame(grid, padded_input(grid, input), index, y)
  row_of_frame(grid, padded_input(grid, alone), 0, y)
}

proof fn row_of_frame(grid: Grid, input: [u8], index: Int, y: Int) {
  require 0 <= y < grid.frame.height
  claim frame_at(grid, input, index * frame_bytes(grid))[y]
    == input_row(grid, input, index * grid.frame.height + y)
}

proof fn row_is_its_own(grid: Grid, input: [u8], index: Int, y: Int) {
  require 0 <= index * frame_bytes(grid) <= input.size, y >= 0
  claim input_row(grid, input, index * grid.frame.height + y)
    == input_row(grid, input[index * frame_bytes(grid)..], y)
}

pub spec fn share_rows(grid: Grid, first: [u8], second: [u8], end: Int) -> Bool {
  every index in 0..end {
    input_row(grid, first, index) == input_row(grid, second, index)
  }
}

proof fn ready_rows_are_final(plan: Plan, input: [u8], longer: [u8], count: Int, rows: Int) {
  spec grid = plan.grid

  require count >= 0, 0 <= rows < grid.frame.height, longer.size == (count + 1) * frame_bytes(grid)
  require whole_rows(grid, input) == count * grid.frame.height + rows
  require share_rows(grid, input, longer, count * grid.frame.height + rows)

  claim ready_output(plan, input)
    .is_prefix_of(warped_frames(grid, longer, longer.size / frame_bytes(grid)))

  input_splits(grid, input, count, rows)
  index_splits(count + 1, frame_bytes(grid), 0)
  shared_frames_warp_alike(grid, input, longer, count)
  short = frame_at(grid, input, count * frame_bytes(grid))
  whole = frame_at(grid, longer, count * frame_bytes(grid))
  due = plan.rows_due(rows)
  frames_share_rows(grid, input, longer, count, rows)
  due_rows_warp_alike(plan, short, whole, rows, due)
  warped_rows_join(grid, whole, due, grid.frame.height)
}

proof fn warped_rows_join(grid: Grid, frame: [List<u8>], middle: Int, end: Int) {
  require 0 <= middle <= end
  claim warped_rows(grid, frame, 0, end)
    == warped_rows(grid, frame, 0, middle) + warped_rows(grid, frame, middle, end)
}

proof fn frames_share_rows(grid: Grid, first: [u8], second: [u8], index: Int, rows: Int) {
  spec start = index * frame_bytes(grid)

  require index >= 0, 0 <= rows <= grid.frame.height
  require share_rows(grid, first, second, index * grid.frame.height + rows)

  claim every y in 0..rows {
    frame_at(grid, first, start)[y] == frame_at(grid, second, start)[y]
  } by {
    // In both inputs, the frame's row y is one of those that they share.
    row_of_frame(grid, first, index, y)
    row_of_frame(grid, second, index, y)  // Likewise.
  }
}

proof fn shared_frames_warp_alike(grid: Grid, first: [u8], second: [u8], count: Int) {
  require count >= 0, share_rows(grid, first, second, count * grid.frame.height)
  claim warped_frames(grid, first, count) == warped_frames(grid, second, count)

  if count > 0 {
    shared_frames_warp_alike(grid, first, second, count - 1)
    frames_share_rows(grid, first, second, count - 1, grid.frame.height)
  }
}

proof fn due_rows_warp_alike(
  plan: Plan,
  first: [List<u8>],
  second: [List<u8>],
  rows: Int,
  end: Int,
) {
  require is_frame(first, plan.grid), is_frame(second, plan.grid), 0 <= end <= plan.rows_due(rows)
  require 0 <= rows <= first.size, every row in 0..rows { first[row] == second[row] }
  claim warped_rows(plan.grid, first, 0, end) == warped_rows(plan.grid, second, 0, end)

  if end > 0 {
    due_rows_warp_alike(plan, first, second, rows, end - 1)
    due_rows_come_first(plan, rows)
    row_warps_alike(plan.grid, first, second, plan.ready_after[end - 1], end - 1)
  }
}

proof fn row_warps_alike(grid: Grid, first: [List<u8>], second: [List<u8>], deepest: Int, y: Int) {
  require is_frame(first, grid), is_frame(second, grid), 0 <= y < grid.frame.height
  require deepest < first.size, every row in 0..=deepest { first[row] == second[row] }
  require every color: Color { samples_nothing_past(deepest, grid, color, y) }
  claim warped_row(grid, first, y) == warped_row(grid, second, y)

  prove every color: Color {
    every x in 0..grid.frame.width {
      value_at(plane_of(first, color), source_of(grid, color, x, y))
        == value_at(plane_of(second, color), source_of(grid, color, x, y))
    }
  } by {
    prove every row in 0..grid.frame.height {
      if touches_row(source_of(grid, color, x, y), grid.frame.width, row) {
        samples_row(grid, color, y, row)
      }
    }

    whole_frame.only_touched_rows_matter(
      plane_of(first, color),
      plane_of(second, color),
      grid.frame.width,
      source_of(grid, color, x, y),
    )
  }
}
