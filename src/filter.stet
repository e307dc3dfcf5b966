// The loop that passes rows from the input through the stream to standard output.
part proofs/filter

import io
import system
import ./grid { Grid }
import ./padding { is_padded, padded_input, rows_to_add, share_rows }
import ./picture { Color }
import ./plan { Plan }
import ./stream { Stream, due_rows_are_out, peaks_go_by_the_frames }
import ./whole_frame {
  frame_at, frame_bytes, index_splits, input_row, output_rows, output_rows_join, warped_frames,
  warped_rows,
}

// Why the output stops short of the input's end.
pub type Stopped =
  | unreadable(io.Error)
  | cut_short(received: Int, frame_bytes: Int)
  | unwritable(io.Error)

pub data Totals {
  frames: Int,  // including one that was padded
  added_rows: Int,
}

// Whether every read so far has agreed with these being all of the input's bytes.
pub spec fn is_reading(input: io.Reader, contents: [u8]) -> Bool {
  input.end == system.no_limit and io.holds(input.name, contents)
}

// Each whole frame of an input, warped, and then the rows of the next one that were already due.
pub spec fn ready_output(plan: Plan, contents: [u8]) -> [u8] {
  opaque

  grid = plan.grid
  count = contents.size / frame_bytes(grid)
  start = count * frame_bytes(grid)
  rows_read = (contents.size - start) / (3 * grid.frame.width)
  warped_frames(grid, contents, count)
    + warped_rows(grid, frame_at(grid, contents, start), 0, plan.rows_due(rows_read))
}

// Warps the whole input. With pad, a short last frame is completed from its own last whole row.
pub fn warp_frames(edit stream: Stream, edit input: io.Reader, pad: Bool) -> Totals fails Stopped {
  spec grid = old stream.plan.grid
  proved require stream.is_new(), input.position() == 0
  claim never uses files except [files.read]
  claim identical(stream.plan, old stream.plan)
  claim input.name == old input.name and input.end == old input.end
  claim if succeeds and result.frames >= stream.plan.frames_to_peak() {
    stream.peaks == stream.plan.peaks()
  }

  // The peaks go by the count of frames alone, so added rows count just as if they had been read.
  claim every color: Color {
    if succeeds {
      stream.peaks[Int(color)] == stream.plan.peak_after(color, result.frames)
    }
  }

  claim every contents: List<u8> {
    if succeeds and is_reading(input, contents) {
      result.added_rows == if pad { rows_to_add(grid, contents) } else { 0 }
    }
  }

  claim every contents: List<u8> {
    if succeeds and is_reading(input, contents) and result.added_rows == 0 {
      contents.size == result.frames * frame_bytes(grid)
        and io.printed() == warped_frames(grid, contents, result.frames)
    }
  }

  // Added rows come out just as if they had been in the input.
  claim every contents: List<u8> {
    every padded: List<u8> {
      if succeeds and is_reading(input, contents) and pad and is_padded(grid, contents, padded) {
        padded.size == result.frames * frame_bytes(grid)
          and io.printed() == warped_frames(grid, padded, result.frames)
      }
    }
  }

  // It stops only if a read or a write fails, or the input ends inside a frame that it can't pad.
  claim (fails :unreadable(_)) == (io.Reader.fill failed _)
  claim (fails :unwritable(_)) == (Stdout.flush returned :failed(_))
  claim every contents: List<u8> {
    if (fails :cut_short(_, _)) and is_reading(input, contents) {
      contents.size % frame_bytes(grid) != 0
        and not (pad and rows_to_add(grid, contents) > 0)
        and io.printed() == ready_output(old stream.plan, contents)
    }
  }

  // It never waits for more than one row, even between frames.
  claim never uses Stdin except [io.Reader.fill]
  claim before io.Reader.fill(reader, size) {
    size <= 3 * grid.frame.width and reader.position() % (3 * grid.frame.width) == 0
  }

  // Before it waits for a source row, it has written just the rows that are due before its tick.
  claim before io.Reader.fill(reader, _) {
    every contents: List<u8> {
      rows = (old stream.plan).rows_due_in_run(reader.position() / (3 * grid.frame.width))
      not is_reading(reader, contents) or io.printed() == output_rows(grid, contents, 0, rows)
    }
  }

  // No row is left in standard output's buffer while it waits.
  claim before io.Reader.fill(reader, size) {
    reader.buffered().size >= size or after Stdout.write returned _ { Stdout.flush returned :done }
  }

  // It never succeeds with output that hasn't been checked for loss.
  claim if succeeds {
    after Stdout.write returned _ { Stdout.flush returned :done }
  }

  last_row = warp_whole_rows(edit stream, edit input, keeps_last: pad)
  spec ended = stream
  added_rows = if pad { pad_frame(edit stream, last_row) } else { 0 }
  spec filled = stream
  drain(edit stream)
  left_over = input.buffered().size

  // The rows that those three steps wrote join up, for any input that has the rows that they took.
  prove every contents: List<u8> {
    every source: List<u8> {
      if is_reading(input, contents)
          and share_rows(grid, contents, source, ended.rows_in())
          and repeats_row(grid, source, last_row, ended.rows_in(), stream.rows_in()) {
        io.printed() == output_rows(grid, source, 0, stream.rows_out())
      }
    }
  } by {
    output_rows_join(grid, 0, ended.rows_out(), filled.rows_out())
    output_rows_join(grid, 0, filled.rows_out(), stream.rows_out())
  }

  // If no row was added, the input itself is one of those.
  prove every contents: List<u8> {
    if is_reading(input, contents) and added_rows == 0 {
      io.printed() == output_rows(grid, contents, 0, stream.rows_out())
        and is_all_out(stream, contents, left_over)
    }
  } by {
    output_ends_with_the_input(stream, contents, left_over)
  }

  // Otherwise, the padded input is.
  prove every contents: List<u8> {
    every padded: List<u8> {
      if is_reading(input, contents) and added_rows > 0 and padded == padded_input(grid, contents) {
        padded.size == stream.frames_read * frame_bytes(grid)
          and io.printed() == warped_frames(grid, padded, stream.frames_read)
      }
    }
  } by {
    padding_repeats_the_last_row(ended, contents, left_over)
    output_ends_with_the_padding(stream, padded)
  }

  proof peaks_go_by_the_frames(stream)  // This is for the claims on the peaks.

  if added_rows == 0 { refuse_short_frame(stream, left_over) }
  Totals { frames: stream.frames_read, added_rows }
}

// Warps rows as they arrive, until less than one is left. With keeps_last, returns the last one.
fn warp_whole_rows(edit stream: Stream, edit input: io.Reader, keeps_last: Bool) -> List<u8>
    fails Stopped {
  spec grid = old stream.plan.grid
  proved require stream.is_new(), input.position() == 0
  claim identical(stream.plan, old stream.plan)
  claim (fails :unreadable(_)) == (io.Reader.fill failed _)
  claim if succeeds {
    stream.is_waiting() and not stream.is_closed and input.buffered().size < 3 * grid.frame.width
  }

  claim if succeeds and keeps_last and stream.rows_in() > 0 { result.size == stream.row_bytes() }
  claim every contents: List<u8> {
    if succeeds and is_reading(input, contents) {
      has_taken(stream, contents, input.buffered().size)
        and missing_rows(stream) == rows_to_add(grid, contents)
        and has_warped_start_of(contents, stream)
        and if keeps_last and stream.rows_in() > 0 {
          result == input_row(grid, contents, stream.rows_in() - 1)
        }
    }
  } by {
    missing_rows_are_counted(stream, contents, input.buffered().size)
  }

  size = stream.row_bytes()
  var last_row = List<u8>()
  proof due_rows_are_out(stream)
  while wait_for(edit input, size) >= size {
    invariant identical(stream.plan, old stream.plan)
      and stream.is_waiting()
      and not stream.is_closed
    invariant input.name == old input.name and input.end == old input.end
    invariant input.position() == stream.rows_in() * size
    invariant input.position() % size == 0
      and stream.rows_out() == stream.plan.rows_due_in_run(input.position() / size)
    invariant if keeps_last and stream.rows_in() > 0 { last_row.size == size }
    invariant every contents: List<u8> {
      if is_reading(input, contents) {
        input.position() <= contents.size
          and has_warped_start_of(contents, stream)
          and if keeps_last and stream.rows_in() > 0 {
            last_row == input_row(grid, contents, stream.rows_in() - 1)
          }
      }
    }

    spec written = stream.rows_out()
    prove every contents: List<u8> {
      if is_reading(input, contents) {
        input.buffered()[..size] == input_row(grid, contents, stream.rows_in())
      }
    }

    stream.push(input.buffered()[..size])
    if keeps_last { last_row = input.buffered()[..size] }
    input.skip(size)
    write_due_rows(edit stream)
    proof due_rows_are_out(stream)
    proof index_splits(stream.rows_in(), size, 0)
    proof output_rows_join(grid, 0, written, stream.rows_out())
  }

  last_row
}

// The stream has taken all of an input but the bytes that are left over, which aren't a whole row.
spec fn has_taken(stream: Stream, contents: [u8], left_over: Int) -> Bool {
  size = 3 * stream.plan.grid.frame.width
  0 <= left_over < size and contents.size == stream.rows_in() * size + left_over
}

// The output so far is right for any input that starts with the same rows, such as a padded one.
spec fn has_warped_start_of(contents: [u8], stream: Stream) -> Bool {
  grid = stream.plan.grid
  every source: List<u8> {
    if share_rows(grid, contents, source, stream.rows_in()) {
      stream.may_be_reading(source)
        and io.printed() == output_rows(grid, source, 0, stream.rows_out())
    }
  }
}

// Completes the current frame with copies of its last whole row, and returns how many that took.
fn pad_frame(edit stream: Stream, last_row: [u8]) -> Int fails Stopped {
  spec start = old stream
  spec height = old stream.frame().height
  proved require stream.is_waiting(), not stream.is_closed
  proved require if stream.current.rows_read > 0 { last_row.size == stream.row_bytes() }
  claim identical(stream.plan, start.plan)
  claim if succeeds {
    result == missing_rows(start) and has_repeated(last_row, result, start, stream)
  }

  claim if succeeds { stream.current.rows_read == 0 }

  // Until a frame has a whole row of its own, last_row is the previous frame's, and would bleed.
  if stream.current.rows_read == 0 { return 0 }

  copies = stream.frame().height - stream.current.rows_read
  for added in 0..copies {
    invariant has_repeated(last_row, added, start, stream)

    spec written = stream.rows_out()
    proof index_splits(start.frames_read, height, start.current.rows_read + added)
    proof rows_in_splits(stream)
    flush()  // As before a read, so that no row waits, and lost output stops the work.
    stream.push(last_row)
    write_due_rows(edit stream)
    proof output_rows_join(start.plan.grid, start.rows_out(), written, stream.rows_out())
  }

  proof index_splits(start.frames_read + 1, height, 0)
  proof rows_in_splits(stream)
  copies
}

spec fn missing_rows(stream: Stream) -> Int {
  if stream.current.rows_read == 0 { 0 } else { stream.frame().height - stream.current.rows_read }
}

// The stream has taken just these copies of a row, and what it gave out is all that was printed.
spec fn has_repeated(row: [u8], copies: Int, before: Stream, now: Stream) -> Bool {
  grid = before.plan.grid
  identical(now.plan, before.plan)
    and now.is_waiting()
    and not now.is_closed
    and now.rows_in() == before.rows_in() + copies
    and now.rows_out() >= before.rows_out()
    and every source: List<u8> {
      if before.may_be_reading(source)
          and repeats_row(grid, source, row, before.rows_in(), now.rows_in()) {
        now.may_be_reading(source)
          and io.printed() == output_rows(grid, source, before.rows_out(), now.rows_out())
      }
    }
}

spec fn repeats_row(grid: Grid, source: [u8], row: [u8], first: Int, end: Int) -> Bool {
  every index in first..end { input_row(grid, source, index) == row }
}

// Writes the rest of the last whole frame, now that no more rows will come.
fn drain(edit stream: Stream) fails Stopped {
  proved require stream.is_waiting()
  claim stream.is_closed and stream.is_waiting() and has_written_since(old stream, stream)
  claim stream.current.rows_read == old stream.current.rows_read by { rows_in_splits(stream) }

  stream.close()
  write_due_rows(edit stream)
  flush()
}

// Fails if the input ended inside a frame, with some bytes left over after its last whole row.
fn refuse_short_frame(stream: Stream, left_over: Size) fails Stopped {
  size = stream.row_bytes()
  received = stream.current.rows_read * size + left_over
  if received > 0 { fail :cut_short(received, stream.frame().height * size) }
}

fn write_due_rows(edit stream: Stream) {
  claim stream.is_waiting() and has_written_since(old stream, stream)
  claim stream.is_closed == old stream.is_closed

  while stream.pull() is some(warped) {
    invariant has_written_since(old stream, stream)

    Stdout.write(warped)
  }
}

// The stream has taken nothing in, and the rows that it gave out are all that has been printed.
spec fn has_written_since(before: Stream, now: Stream) -> Bool {
  identical(now.plan, before.plan)
    and now.rows_in() == before.rows_in()
    and now.rows_out() >= before.rows_out()
    and every contents: List<u8> {
      if before.may_be_reading(contents) {
        now.may_be_reading(contents)
          and io.printed()
            == output_rows(now.plan.grid, contents, before.rows_out(), now.rows_out())
      }
    }
}

// Returns how many bytes are buffered, which is less than size only at the end of the input. The
// output is flushed before each read, so that the work stops soon after any of it is lost.
fn wait_for(edit input: io.Reader, size: Int) -> Int fails Stopped {
  claim (fails :unreadable(_)) == (io.Reader.fill failed _)

  if input.buffered().size < size { flush() }
  input.fill(size) catch e { fail :unreadable(e) }
}

fn flush() fails Stopped {
  if Stdout.flush() is :failed(reason) {
    fail :unwritable(io.Error { path: "standard output", reason })
  }
}
