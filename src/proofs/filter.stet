// Why the loop's output is just the rows that are due, wherever its input ends.
part of filter

// The rows that the stream gave out are all that this input calls for, whether or not it's short.
spec fn is_all_out(stream: Stream, contents: [u8], left_over: Int) -> Bool {
  grid = stream.plan.grid
  output = output_rows(grid, contents, 0, stream.rows_out())
  if stream.current.rows_read > 0 or left_over > 0 {
    contents.size % frame_bytes(grid) != 0 and output == ready_output(stream.plan, contents)
  } else {
    contents.size == stream.frames_read * frame_bytes(grid)
      and output == warped_frames(grid, contents, stream.frames_read)
  }
}

proof fn output_ends_with_the_input(stream: Stream, contents: [u8], left_over: Int) {
  spec grid = stream.plan.grid
  spec size = 3 * grid.frame.width
  spec rows = stream.current.rows_read

  require stream.is_waiting(), stream.is_closed
  require has_taken(stream, contents, left_over)

  claim is_all_out(stream, contents, left_over)

  due_rows_are_out(stream)
  index_splits(stream.frames_read, frame_bytes(grid), rows * size + left_over)
  index_splits(rows, size, left_over)
  whole_frame.output_rows_make_frames(
    grid,
    contents,
    stream.frames_read,
    stream.plan.rows_due(rows),
  )
}

proof fn missing_rows_are_counted(ended: Stream, contents: [u8], left_over: Int) {
  spec grid = ended.plan.grid
  spec rows = ended.current.rows_read

  require ended.is_waiting(), has_taken(ended, contents, left_over)

  claim rows_to_add(grid, contents) == if rows == 0 { 0 } else { grid.frame.height - rows }

  padding.input_splits(grid, contents, ended.frames_read, rows)
}

proof fn padding_repeats_the_last_row(ended: Stream, contents: [u8], left_over: Int) {
  spec grid = ended.plan.grid
  spec rows = ended.rows_in()
  spec padded = padded_input(grid, contents)
  spec end = rows + rows_to_add(grid, contents)

  require rows > 0, has_taken(ended, contents, left_over)

  claim padded.size == end * 3 * grid.frame.width and share_rows(grid, contents, padded, rows)
  claim repeats_row(grid, padded, input_row(grid, contents, rows - 1), rows, end)

  padding.padded_rows(grid, contents)
}

proof fn output_ends_with_the_padding(stream: Stream, padded: [u8]) {
  spec grid = stream.plan.grid

  require stream.is_waiting(), stream.is_closed, stream.current.rows_read == 0
  require padded.size == stream.rows_in() * 3 * grid.frame.width

  claim padded.size == stream.frames_read * frame_bytes(grid)
  claim output_rows(grid, padded, 0, stream.rows_out())
    == warped_frames(grid, padded, stream.frames_read)

  output_ends_with_the_input(stream, padded, 0)
}

proof fn rows_in_splits(stream: Stream) {
  require stream.is_waiting()
  claim stream.rows_in() / stream.frame().height == stream.frames_read
  claim stream.rows_in() % stream.frame().height == stream.current.rows_read
}
