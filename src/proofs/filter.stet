// Why the loop's output is just the rows that are due, wherever its input ends.
part of filter

proof fn output_ends_with_the_input(stream: Stream, contents: [u8], rest: Int) {
  spec grid = stream.plan.grid
  spec size = 3 * grid.frame.width
  spec rows = stream.current.rows_read

  require stream.is_waiting(), stream.is_closed
  require 0 <= rest < size, contents.size == stream.rows_in() * size + rest

  spec output = output_rows(grid, contents, 0, stream.rows_out())
  claim if rows * size + rest > 0 {
    contents.size % frame_bytes(grid) != 0 and output == ready_output(stream.plan, contents)
  } else {
    output == warped_frames(grid, contents, stream.frames_read)
  }

  due_rows_are_out(stream)
  whole_frame.index_splits(stream.frames_read, frame_bytes(grid), rows * size + rest)
  whole_frame.index_splits(rows, size, rest)
  whole_frame.output_rows_make_frames(
    grid,
    contents,
    stream.frames_read,
    stream.plan.rows_due(rows),
  )
}

proof fn missing_rows_are_counted(ended: Stream, contents: [u8], rest: Int) {
  spec grid = ended.plan.grid
  spec size = 3 * grid.frame.width
  spec rows = ended.current.rows_read

  require ended.is_waiting(), 0 <= rest < size, contents.size == ended.rows_in() * size + rest

  claim rows_to_add(grid, contents) == if rows == 0 { 0 } else { grid.frame.height - rows }

  padding.input_splits(grid, contents, ended.frames_read, rows)
}

proof fn padding_repeats_the_last_row(grid: Grid, contents: [u8], taken: [List<u8>], rest: Int) {
  spec size = 3 * grid.frame.width
  spec padded = padded_input(grid, contents)
  spec end = taken.size + rows_to_add(grid, contents)

  require taken.size > 0, has_rows(grid, contents, taken)
  require 0 <= rest < size, contents.size == taken.size * size + rest

  claim padded.size == end * size and has_rows(grid, padded, taken)
  claim repeats_row(grid, padded, taken[taken.size - 1], taken.size, end)

  padding.padded_rows(grid, contents)
}

proof fn output_ends_with_the_padding(stream: Stream, padded: [u8], count: Int) {
  spec grid = stream.plan.grid

  require stream.is_waiting(), stream.is_closed
  require count >= 0, stream.rows_in() == count * grid.frame.height
  require padded.size == stream.rows_in() * 3 * grid.frame.width

  claim padded.size == stream.frames_read * frame_bytes(grid)
  claim output_rows(grid, padded, 0, stream.rows_out())
    == warped_frames(grid, padded, stream.frames_read)

  output_ends_with_the_input(stream, padded, 0)
}
