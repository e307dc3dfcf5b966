// The loop that passes rows from the input through the stream to standard output.
import io
import system
import ./grid { Grid }
import ./picture { bytes_per_pixel }
import ./stream { Stream }
import ./whole_frame { frame_at, frame_bytes, row_at, warped_frames, warped_row, warped_rows }

// Why the output stops short of the input's end.
pub type Stopped =
  | unreadable(io.Error)
  | cut_short(received: Int, frame_bytes: Int)
  | unwritable(io.Error)

// Whether every read so far has agreed with these being all of the input's bytes.
pub spec fn is_reading(input: io.Reader, contents: [u8]) -> Bool {
  input.end == system.no_limit and io.holds(input.name, contents)
}

// Warps the whole input, and returns how many frames it had.
pub fn warp_frames(edit stream: Stream, edit input: io.Reader) -> Int fails Stopped {
  spec grid = old stream.plan.grid
  proved require stream.is_between_frames(), input.position() == 0
  claim never uses files except [files.read]
  claim identical(stream.plan, old stream.plan)
  claim input.name == old input.name and input.end == old input.end
  claim if succeeds and result > 0 { stream.has_reached_peak() }
  claim every contents: List<u8> {
    if succeeds and is_reading(input, contents) {
      contents.size == result * frame_bytes(grid)
        and io.printed() == warped_frames(grid, contents, result)
    }
  }

  var count = 0
  while wait_for(edit input, 1) > 0 {
    invariant identical(stream.plan, old stream.plan) and stream.is_between_frames()
    invariant input.name == old input.name and input.end == old input.end
    invariant count >= 0 and input.position() == count * frame_bytes(grid)
    invariant if count > 0 { stream.has_reached_peak() }
    invariant every contents: List<u8> {
      if is_reading(input, contents) {
        input.position() <= contents.size and io.printed() == warped_frames(grid, contents, count)
      }
    }

    warp_frame(edit stream, edit input)
    count += 1
  }

  count
}

fn warp_frame(edit stream: Stream, edit input: io.Reader) fails Stopped {
  spec grid = old stream.plan.grid
  spec start = (old input).position()
  proved require stream.is_between_frames()
  claim identical(stream.plan, old stream.plan)
  claim input.name == old input.name and input.end == old input.end
  claim if succeeds {
    stream.is_between_frames()
      and stream.has_reached_peak()
      and input.position() == start + frame_bytes(grid)
  }

  claim every contents: List<u8> {
    if succeeds and is_reading(input, contents) {
      input.position() <= contents.size
        and io.printed() == warped_rows(grid, frame_at(grid, contents, start), 0, grid.frame.height)
    }
  }

  for y in 0..stream.frame().height {
    invariant identical(stream.plan, old stream.plan)
    invariant input.name == old input.name and input.end == old input.end
    invariant input.position() == start + y * 3 * grid.frame.width
    invariant not stream.has_ready_row()
    invariant if y == 0 { stream.is_between_frames() } else { stream.rows_read == y }
    invariant if y == grid.frame.height { stream.has_reached_peak() }
    invariant if y == 0 { io.printed() == [] }
    invariant every contents: List<u8> {
      if y > 0 and is_reading(input, contents) {
        input.position() <= contents.size
          and stream.received == frame_at(grid, contents, start)[..y]
      }
    }

    invariant every frame: List<List<u8>> {
      if y > 0 and stream.may_be_reading(frame) {
        io.printed() == warped_rows(grid, frame, 0, stream.rows_written)
      }
    }

    row = read_row(edit input, stream.plan.grid, y)
    prove every contents: List<u8> {
      if is_reading(input, contents) {
        row == row_at(grid, contents, start + y * 3 * grid.frame.width)
      }
    }

    stream.push(row)
    prove every contents: List<u8> {
      if is_reading(input, contents) { stream.received == frame_at(grid, contents, start)[..y + 1] }
    } by {
      whole_frame.frame_grows_by_a_row(grid, contents, start, y)
    }

    spec first = stream.rows_written
    prove every frame: List<List<u8>> {
      if stream.may_be_reading(frame) { io.printed() == warped_rows(grid, frame, 0, first) }
    }

    write_ready_rows(edit stream)
    prove every frame: List<List<u8>> {
      if stream.may_be_reading(frame) {
        io.printed() == warped_rows(grid, frame, 0, stream.rows_written)
      }
    } by {
      whole_frame.warped_rows_join(grid, frame, first, stream.rows_written)
    }
  }

  prove every contents: List<u8> {
    if is_reading(input, contents) { stream.may_be_reading(frame_at(grid, contents, start)) }
  }
}

fn write_ready_rows(edit stream: Stream) {
  claim identical(stream.plan, old stream.plan) and stream.received == old stream.received
  claim not stream.has_ready_row() and stream.rows_written >= old stream.rows_written
  claim if stream.rows_read == stream.frame().height or (old stream).has_reached_peak() {
    stream.has_reached_peak()
  }

  claim every frame: List<List<u8>> {
    if stream.may_be_reading(frame) {
      io.printed()
        == warped_rows(stream.plan.grid, frame, old stream.rows_written, stream.rows_written)
    }
  }

  while stream.pull() is some(warped) {
    invariant identical(stream.plan, old stream.plan) and stream.received == old stream.received
    invariant stream.rows_written >= old stream.rows_written
    invariant if (old stream).has_reached_peak() { stream.has_reached_peak() }
    invariant every frame: List<List<u8>> {
      if stream.may_be_reading(frame) {
        io.printed()
          == warped_rows(stream.plan.grid, frame, old stream.rows_written, stream.rows_written)
      }
    }

    prove every frame: List<List<u8>> {
      if stream.may_be_reading(frame) {
        warped == warped_row(stream.plan.grid, frame, stream.rows_written - 1)
      }
    } by {
      whole_frame.warped_row_is_unique(warped, stream.plan.grid, frame, stream.rows_written - 1)
    }

    Stdout.write(warped)
  }
}

fn read_row(edit input: io.Reader, grid: Grid, y: Int) -> List<u8> fails Stopped {
  claim input.name == old input.name and input.end == old input.end
  claim if succeeds {
    result.size == 3 * grid.frame.width and input.position() == (old input).position() + result.size
  }

  claim every contents: List<u8> {
    if succeeds and is_reading(input, contents) {
      input.position() <= contents.size and result == row_at(grid, contents, (old input).position())
    }
  }

  size = grid.frame.width * bytes_per_pixel
  available = wait_for(edit input, size)
  if available < size {
    fail :cut_short(y * size + available, grid.frame.height * size)
  }

  row = copy input.buffered()[..size]
  input.skip(size)
  row
}

// Returns how many bytes are buffered, which is less than size only at the end of the input. The
// output is flushed before each read, so that the work stops soon after any of it is lost.
fn wait_for(edit input: io.Reader, size: Int) -> Int fails Stopped {
  if input.buffered().size < size and Stdout.flush() is :failed(reason) {
    fail :unwritable(io.Error { path: "standard output", reason })
  }

  input.fill(size) catch e { fail :unreadable(e) }
}
