// The loop that passes rows from the input through the stream to standard output.
part proofs/filter

import io
import system
import ./grid { Grid }
import ./picture { bytes_per_pixel }
import ./plan { Plan }
import ./stream { Stream }
import ./whole_frame { frame_at, frame_bytes, row_at, warped_frames, warped_row, warped_rows }

// Why the output stops short of the input's end.
pub type Stopped =
  | unreadable(io.Error)
  | cut_short(received: Int, frame_bytes: Int)
  | unwritable(io.Error)

// Whether every read so far has agreed with these being all of the input's bytes.
pub spec fn is_reading(input: io.Reader, contents: [u8]) -> Bool {
  input.end == system.no_limit and io.holds(input.name, contents)
}

// Each whole frame of an input, warped, and then the rows of the next one that are ready.
pub spec fn ready_output(plan: Plan, contents: [u8]) -> [u8] {
  opaque

  grid = plan.grid
  count = contents.size / frame_bytes(grid)
  start = count * frame_bytes(grid)
  rows_read = (contents.size - start) / (3 * grid.frame.width)
  warped_frames(grid, contents, count)
    + ready_rows(plan, frame_at(grid, contents, start), rows_read)
}

spec fn ready_rows(plan: Plan, frame: [List<u8>], rows_read: Int) -> [u8] {
  warped_rows(plan.grid, frame, 0, plan.rows_ready(rows_read))
}

// Warps the whole input, and returns how many frames it had.
pub fn warp_frames(edit stream: Stream, edit input: io.Reader) -> Int fails Stopped {
  spec grid = old stream.plan.grid
  proved require stream.is_between_frames(), input.position() == 0
  claim never uses files except [files.read]
  claim identical(stream.plan, old stream.plan)
  claim input.name == old input.name and input.end == old input.end
  claim if succeeds and result > 0 { stream.has_reached_peak() }
  claim every contents: List<u8> {
    if succeeds and is_reading(input, contents) {
      contents.size == result * frame_bytes(grid)
        and io.printed() == warped_frames(grid, contents, result)
    }
  }

  // It stops only if a read or a write fails, or the input ends inside a frame.
  claim (fails :unreadable(_)) == (io.Reader.fill failed _)
  claim (fails :unwritable(_)) == (Stdout.flush returned :failed(_))
  claim every contents: List<u8> {
    if (fails :cut_short(_, _)) and is_reading(input, contents) {
      contents.size % frame_bytes(grid) != 0
        and io.printed() == ready_output(old stream.plan, contents)
    }
  }

  // It never waits for more than one row, even between frames.
  claim never uses Stdin except [io.Reader.fill]
  claim before io.Reader.fill(_, size) { size <= 3 * grid.frame.width }

  // No row is left in standard output's buffer while it waits.
  claim before io.Reader.fill(reader, size) {
    reader.buffered().size >= size or after Stdout.write returned _ { Stdout.flush returned :done }
  }

  // It never succeeds with output that hasn't been checked for loss.
  claim if succeeds {
    after Stdout.write returned _ { Stdout.flush returned :done }
  }

  var count = 0
  while wait_for(edit input, 1) > 0 {
    invariant identical(stream.plan, old stream.plan) and stream.is_between_frames()
    invariant input.name == old input.name and input.end == old input.end
    invariant count >= 0 and input.position() == count * frame_bytes(grid)
    invariant if count > 0 { stream.has_reached_peak() }
    invariant every contents: List<u8> {
      if is_reading(input, contents) {
        input.position() <= contents.size and io.printed() == warped_frames(grid, contents, count)
      }
    }

    prove every contents: List<u8> {
      if is_reading(input, contents) { count * frame_bytes(grid) < contents.size }
    }

    proof short_frame_is_the_last(stream.plan, count)
    warp_frame(edit stream, edit input)
    count += 1
  }

  count
}

fn warp_frame(edit stream: Stream, edit input: io.Reader) fails Stopped {
  spec grid = old stream.plan.grid
  spec start = (old input).position()
  proved require stream.is_between_frames()
  claim identical(stream.plan, old stream.plan)
  claim input.name == old input.name and input.end == old input.end
  claim if succeeds {
    stream.is_between_frames()
      and stream.has_reached_peak()
      and input.position() == start + frame_bytes(grid)
  }

  claim every contents: List<u8> {
    if succeeds and is_reading(input, contents) {
      input.position() <= contents.size
        and io.printed() == warped_rows(grid, frame_at(grid, contents, start), 0, grid.frame.height)
    }
  }

  claim (fails :unreadable(_)) == (io.Reader.fill failed _)
  claim (fails :unwritable(_)) == (Stdout.flush returned :failed(_))
  claim every contents: List<u8> {
    if (fails :cut_short(_, _)) and is_reading(input, contents) and start <= contents.size {
      rows_read = (contents.size - start) / (3 * grid.frame.width)
      contents.size < start + frame_bytes(grid)
        and io.printed() == ready_rows(old stream.plan, frame_at(grid, contents, start), rows_read)
    }
  }

  // It waits for a row only once every row that's ready has been written.
  claim never uses io.Reader.fill except [read_row]
  claim before read_row(reader, _, y) {
    reader.position() == start + y * 3 * grid.frame.width and every contents: List<u8> {
      not is_reading(reader, contents)
        or io.printed() == ready_rows(old stream.plan, frame_at(grid, contents, start), y)
    }
  }

  for y in 0..stream.frame().height {
    invariant identical(stream.plan, old stream.plan)
    invariant input.name == old input.name and input.end == old input.end
    invariant input.position() == start + y * 3 * grid.frame.width
    invariant not stream.has_ready_row()
    invariant if y == 0 { stream.is_between_frames() } else { stream.current.rows_read == y }
    invariant if y == grid.frame.height { stream.has_reached_peak() }
    invariant every contents: List<u8> {
      if y > 0 and is_reading(input, contents) {
        input.position() <= contents.size
          and stream.current.received == frame_at(grid, contents, start)[..y]
      }
    }

    invariant every contents: List<u8> {
      if is_reading(input, contents) {
        io.printed() == ready_rows(old stream.plan, frame_at(grid, contents, start), y)
      }
    }

    proof short_row_is_the_last(3 * grid.frame.width, start, y)
    row = read_row(edit input, stream.plan.grid, y)
    prove every contents: List<u8> {
      if is_reading(input, contents) {
        row == row_at(grid, contents, start + y * 3 * grid.frame.width)
      }
    }

    warp_row(edit stream, row)
    prove stream.current.rows_read == y + 1
    prove every contents: List<u8> {
      if is_reading(input, contents) {
        frame = frame_at(grid, contents, start)
        stream.current.received == frame[..y + 1]
          and io.printed() == ready_rows(old stream.plan, frame, y + 1)
      }
    } by {
      whole_frame.frame_grows_by_a_row(grid, contents, start, y)
      prove stream.current.received == frame_at(grid, contents, start)[..y + 1]
      prove stream.may_be_reading(frame_at(grid, contents, start))
      ready_rows_grow(old stream.plan, frame_at(grid, contents, start), y)
    }
  }
}

// Takes one source row, and writes the output rows that were waiting for it.
fn warp_row(edit stream: Stream, row: [u8]) {
  spec plan = old stream.plan
  proved require row.size == stream.row_bytes(), not stream.has_ready_row()
  claim identical(stream.plan, plan) and not stream.has_ready_row()
  claim stream.current.received
    == if (old stream).is_between_frames() { [row] } else { old stream.current.received + [row] }
  claim if stream.current.rows_read == stream.frame().height { stream.has_reached_peak() }
  claim every frame: List<List<u8>> {
    if stream.may_be_reading(frame) {
      io.printed() == warped_rows(
        plan.grid,
        frame,
        plan.rows_ready(stream.current.rows_read - 1),
        plan.rows_ready(stream.current.rows_read),
      )
    }
  }

  proof ready_rows_are_written(stream)
  stream.push(row)
  write_ready_rows(edit stream)
  proof ready_rows_are_written(stream)
}

fn write_ready_rows(edit stream: Stream) {
  claim identical(stream.plan, old stream.plan)
    and stream.current.received == old stream.current.received
  claim not stream.has_ready_row()
    and stream.current.rows_written >= old stream.current.rows_written
  claim if stream.current.rows_read == stream.frame().height or (old stream).has_reached_peak() {
    stream.has_reached_peak()
  }

  claim every frame: List<List<u8>> {
    if stream.may_be_reading(frame) {
      io.printed() == warped_rows(
        stream.plan.grid,
        frame,
        old stream.current.rows_written,
        stream.current.rows_written,
      )
    }
  }

  while stream.pull() is some(warped) {
    invariant identical(stream.plan, old stream.plan)
      and stream.current.received == old stream.current.received
    invariant stream.current.rows_written >= old stream.current.rows_written
    invariant if (old stream).has_reached_peak() { stream.has_reached_peak() }
    invariant every frame: List<List<u8>> {
      if stream.may_be_reading(frame) {
        io.printed() == warped_rows(
          stream.plan.grid,
          frame,
          old stream.current.rows_written,
          stream.current.rows_written,
        )
      }
    }

    prove every frame: List<List<u8>> {
      if stream.may_be_reading(frame) {
        warped == warped_row(stream.plan.grid, frame, stream.current.rows_written - 1)
      }
    } by {
      whole_frame.warped_row_is_unique(
        warped,
        stream.plan.grid,
        frame,
        stream.current.rows_written - 1,
      )
    }

    Stdout.write(warped)
  }
}

fn read_row(edit input: io.Reader, grid: Grid, y: Int) -> List<u8> fails Stopped {
  proved require 0 <= y < grid.frame.height
  claim input.name == old input.name and input.end == old input.end
  claim if succeeds {
    result.size == 3 * grid.frame.width and input.position() == (old input).position() + result.size
  }

  claim every contents: List<u8> {
    if succeeds and is_reading(input, contents) {
      input.position() <= contents.size and result == row_at(grid, contents, (old input).position())
    }
  }

  claim every contents: List<u8> {
    if (fails :cut_short(_, _)) and is_reading(input, contents) {
      contents.size < (old input).position() + 3 * grid.frame.width
    }
  }

  // It doesn't wait for anything past its own row.
  claim before io.Reader.fill(reader, wanted) {
    reader.position() + wanted <= (old input).position() + 3 * grid.frame.width
  }

  size = grid.frame.width * bytes_per_pixel
  available = wait_for(edit input, size)
  if available < size {
    fail :cut_short(y * size + available, grid.frame.height * size)
  }

  row = copy input.buffered()[..size]
  input.skip(size)
  row
}

// Returns how many bytes are buffered, which is less than size only at the end of the input. The
// output is flushed before each read, so that the work stops soon after any of it is lost.
fn wait_for(edit input: io.Reader, size: Int) -> Int fails Stopped {
  if input.buffered().size < size and Stdout.flush() is :failed(reason) {
    fail :unwritable(io.Error { path: "standard output", reason })
  }

  input.fill(size) catch e { fail :unreadable(e) }
}
