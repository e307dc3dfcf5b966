// Why the loop's output is just the rows that are ready, wherever its input ends.
part of filter

proof fn ready_rows_are_written(stream: Stream) {
  require not stream.has_ready_row()
  claim stream.current.rows_written == stream.plan.rows_ready(stream.current.rows_read)

  ready_after = stream.plan.ready_after

  count_is_the_boundary(ready_after, stream.current.rows_read, stream.current.rows_written)
}

proof fn count_is_the_boundary(ready_after: [Int], rows_read: Int, end: Int) {
  require end >= 0, every y, newest in ready_after { (newest < rows_read) == (y < end) }
  claim ready_after.count(newest => newest < rows_read) == min(end, ready_after.size)

  if ready_after.size > 0 {
    count_is_the_boundary(ready_after[..ready_after.size - 1], rows_read, end)
  }
}

proof fn ready_rows_grow(plan: Plan, frame: [List<u8>], y: Int) {
  claim ready_rows(plan, frame, y + 1)
    == ready_rows(plan, frame, y)
      + warped_rows(plan.grid, frame, plan.rows_ready(y), plan.rows_ready(y + 1))

  whole_frame.warped_rows_join(plan.grid, frame, plan.rows_ready(y), plan.rows_ready(y + 1))
}

proof fn short_row_is_the_last(size: Int, start: Int, y: Int) {
  require size > 0, y >= 0
  claim every contents: List<u8> {
    if 0 <= contents.size - (start + y * size) < size { (contents.size - start) / size == y }
  }
}

proof fn short_frame_is_the_last(plan: Plan, count: Int) {
  require count >= 0

  spec grid = plan.grid
  spec start = count * frame_bytes(grid)
  claim every contents: List<u8> {
    if start < contents.size < start + frame_bytes(grid) {
      rows_read = (contents.size - start) / (3 * grid.frame.width)
      contents.size % frame_bytes(grid) != 0
        and ready_output(plan, contents)
          == warped_frames(grid, contents, count)
            + ready_rows(plan, frame_at(grid, contents, start), rows_read)
    }
  }
}
