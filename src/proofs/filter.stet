// Why the loop's output is just the rows that are due, wherever its input ends.
part of filter

proof fn output_ends_with_the_input(stream: Stream, contents: [u8], rest: Int) {
  spec grid = stream.plan.grid
  spec size = 3 * grid.frame.width
  spec rows = stream.current.rows_read

  require stream.is_waiting(), stream.is_closed
  require 0 <= rest < size, contents.size == stream.rows_in() * size + rest

  spec output = output_rows(grid, contents, 0, stream.rows_out())
  claim if rows * size + rest > 0 {
    contents.size % frame_bytes(grid) != 0 and output == ready_output(stream.plan, contents)
  } else {
    output == warped_frames(grid, contents, stream.frames_read)
  }

  due_rows_are_out(stream)
  whole_frame.index_splits(stream.frames_read, frame_bytes(grid), rows * size + rest)
  whole_frame.index_splits(rows, size, rest)
  whole_frame.output_rows_make_frames(
    grid,
    contents,
    stream.frames_read,
    stream.plan.rows_due(rows),
  )
}
