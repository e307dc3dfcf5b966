// The loop that passes rows from the input through the stream to standard output.
part proofs/filter

import io
import system
import ./grid { Grid }
import ./padding { is_padded, padded_input, rows_to_add }
import ./picture { Color }
import ./plan { Plan }
import ./stream { Stream, due_rows_are_out, peaks_go_by_the_frames }
import ./whole_frame { frame_at, frame_bytes, input_row, output_rows, warped_frames, warped_rows }

// Why the output stops short of the input's end.
pub type Stopped =
  | unreadable(io.Error)
  | cut_short(received: Int, frame_bytes: Int)
  | unwritable(io.Error)

pub data Totals {
  frames: Int,  // including one that was padded
  added_rows: Int,
}

// Whether every read so far has agreed with these being all of the input's bytes.
pub spec fn is_reading(input: io.Reader, contents: [u8]) -> Bool {
  input.end == system.no_limit and io.holds(input.name, contents)
}

// Each whole frame of an input, warped, and then the rows of the next one that were already due.
pub spec fn ready_output(plan: Plan, contents: [u8]) -> [u8] {
  opaque

  grid = plan.grid
  count = contents.size / frame_bytes(grid)
  start = count * frame_bytes(grid)
  rows_read = (contents.size - start) / (3 * grid.frame.width)
  warped_frames(grid, contents, count)
    + warped_rows(grid, frame_at(grid, contents, start), 0, plan.rows_due(rows_read))
}

// Warps the whole input. With pad, a short last frame is completed from its own last whole row.
pub fn warp_frames(edit stream: Stream, edit input: io.Reader, pad: Bool) -> Totals fails Stopped {
  spec grid = old stream.plan.grid
  proved require stream.is_new(), input.position() == 0
  claim never uses files except [files.read]
  claim identical(stream.plan, old stream.plan)
  claim input.name == old input.name and input.end == old input.end
  claim if succeeds and result.frames >= stream.plan.frames_to_peak() {
    stream.peaks == stream.plan.peaks()
  }

  // The peaks go by the count of frames alone, so added rows count just as if they had been read.
  claim every color: Color {
    if succeeds {
      stream.peaks[Int(color)] == stream.plan.peak_after(color, result.frames)
    }
  }

  claim every contents: List<u8> {
    if succeeds and is_reading(input, contents) {
      result.added_rows == if pad { rows_to_add(grid, contents) } else { 0 }
    }
  }

  claim every contents: List<u8> {
    if succeeds and is_reading(input, contents) and result.added_rows == 0 {
      contents.size == result.frames * frame_bytes(grid)
        and io.printed() == warped_frames(grid, contents, result.frames)
    }
  }

  // Added rows come out just as if they had been in the input.
  claim every contents: List<u8> {
    every padded: List<u8> {
      if succeeds and is_reading(input, contents) and pad and is_padded(grid, contents, padded) {
        padded.size == result.frames * frame_bytes(grid)
          and io.printed() == warped_frames(grid, padded, result.frames)
      }
    }
  }

  // It stops only if a read or a write fails, or the input ends inside a frame that it can't pad.
  claim (fails :unreadable(_)) == (io.Reader.fill failed _)
  claim (fails :unwritable(_)) == (Stdout.flush returned :failed(_))
  claim every contents: List<u8> {
    if (fails :cut_short(_, _)) and is_reading(input, contents) {
      contents.size % frame_bytes(grid) != 0
        and not (pad and rows_to_add(grid, contents) > 0)
        and io.printed() == ready_output(old stream.plan, contents)
    }
  }

  // It never waits for more than one row, even between frames.
  claim never uses Stdin except [io.Reader.fill]
  claim before io.Reader.fill(reader, size) {
    size <= 3 * grid.frame.width and reader.position() % (3 * grid.frame.width) == 0
  }

  // Before it waits for a source row, it has written just the rows that are due before its tick.
  claim before io.Reader.fill(reader, _) {
    every contents: List<u8> {
      rows = (old stream.plan).rows_due_in_run(reader.position() / (3 * grid.frame.width))
      not is_reading(reader, contents) or io.printed() == output_rows(grid, contents, 0, rows)
    }
  }

  // No row is left in standard output's buffer while it waits.
  claim before io.Reader.fill(reader, size) {
    reader.buffered().size >= size or after Stdout.write returned _ { Stdout.flush returned :done }
  }

  // It never succeeds with output that hasn't been checked for loss.
  claim if succeeds {
    after Stdout.write returned _ { Stdout.flush returned :done }
  }

  size = stream.row_bytes()
  var last_row = List<u8>()
  spec var taken: [List<u8>] = []
  proof due_rows_are_out(stream)
  while wait_for(edit input, size) >= size {
    invariant identical(stream.plan, old stream.plan)
      and stream.is_waiting()
      and not stream.is_closed
    invariant input.name == old input.name and input.end == old input.end
    invariant input.position() == stream.rows_in() * size
    invariant input.position() % size == 0
      and stream.rows_out() == stream.plan.rows_due_in_run(input.position() / size)
    invariant every contents: List<u8> {
      if is_reading(input, contents) {
        input.position() <= contents.size and has_rows(grid, contents, taken)
      }
    }

    // The output is right for any input that starts with these rows, and so for a padded one.
    invariant taken.size == stream.rows_in()
    invariant every source: List<u8> {
      if has_rows(grid, source, taken) {
        stream.may_be_reading(source)
          and io.printed() == output_rows(grid, source, 0, stream.rows_out())
      }
    }

    invariant if pad and taken.size > 0 {
      last_row.size == size and last_row == taken[taken.size - 1]
    }

    spec written = stream.rows_out()
    prove every contents: List<u8> {
      if is_reading(input, contents) {
        input.buffered()[..size] == input_row(grid, contents, stream.rows_in())
      }
    }

    stream.push(input.buffered()[..size])
    spec taken = taken + [input.buffered()[..size]]
    if pad { last_row = input.buffered()[..size] }
    input.skip(size)
    write_due_rows(edit stream)
    proof due_rows_are_out(stream)
    proof whole_frame.index_splits(stream.rows_in(), size, 0)
    proof whole_frame.output_rows_join(grid, 0, written, stream.rows_out())
  }

  spec ended = stream
  spec rest = input.buffered().size
  prove every contents: List<u8> {
    if is_reading(input, contents) {
      contents.size == taken.size * size + rest and has_rows(grid, contents, taken)
    }
  }

  // Until a frame has a whole row of its own, last_row is the previous frame's, and would bleed.
  can_pad = pad and stream.current.rows_read > 0
  added_rows = if can_pad { stream.frame().height - stream.current.rows_read } else { 0 }
  repeat_row(edit stream, last_row, added_rows)
  proof whole_frame.output_rows_join(grid, 0, ended.rows_out(), stream.rows_out())
  prove every source: List<u8> {
    if has_rows(grid, source, taken)
        and repeats_row(grid, source, last_row, taken.size, stream.rows_in()) {
      stream.may_be_reading(source)
        and io.printed() == output_rows(grid, source, 0, stream.rows_out())
    }
  }

  spec written = stream.rows_out()
  stream.close()
  write_due_rows(edit stream)
  proof whole_frame.output_rows_join(grid, 0, written, stream.rows_out())
  prove every source: List<u8> {
    if has_rows(grid, source, taken)
        and repeats_row(grid, source, last_row, taken.size, stream.rows_in()) {
      io.printed() == output_rows(grid, source, 0, stream.rows_out())
    }
  }

  flush()

  prove every contents: List<u8> {
    if is_reading(input, contents) {
      added_rows == if pad { rows_to_add(grid, contents) } else { 0 }
    }
  } by {
    missing_rows_are_counted(ended, contents, rest)
  }

  received = stream.current.rows_read * size + input.buffered().size
  prove every contents: List<u8> {
    if is_reading(input, contents) and not can_pad {
      contents.size == stream.rows_in() * size + rest
        and io.printed() == output_rows(grid, contents, 0, stream.rows_out())
    }
  }

  prove every contents: List<u8> {
    if contents.size == stream.rows_in() * size + rest {
      output = output_rows(grid, contents, 0, stream.rows_out())
      if received > 0 {
        contents.size % frame_bytes(grid) != 0 and output == ready_output(old stream.plan, contents)
      } else {
        contents.size == stream.frames_read * frame_bytes(grid)
          and output == warped_frames(grid, contents, stream.frames_read)
      }
    }
  } by {
    output_ends_with_the_input(stream, contents, rest)
  }

  prove every contents: List<u8> {
    every padded: List<u8> {
      if is_reading(input, contents) and can_pad and padded == padded_input(grid, contents) {
        padded.size == stream.frames_read * frame_bytes(grid)
          and io.printed() == warped_frames(grid, padded, stream.frames_read)
      }
    }
  } by {
    padding_repeats_the_last_row(grid, contents, taken, rest)
    output_ends_with_the_padding(stream, padded, ended.frames_read + 1)
  }

  prove if can_pad { stream.current.rows_read == 0 } by {
    whole_frame.index_splits(ended.frames_read + 1, grid.frame.height, 0)
    whole_frame.index_splits(stream.frames_read, grid.frame.height, stream.current.rows_read)
  }

  proof peaks_go_by_the_frames(stream)
  if received > 0 and not can_pad { fail :cut_short(received, stream.frame().height * size) }
  Totals { frames: stream.frames_read, added_rows }
}

// Gives the stream some more copies of a row, within its current frame.
fn repeat_row(edit stream: Stream, row: [u8], copies: Size) fails Stopped {
  spec start = old stream
  spec height = old stream.frame().height
  proved require stream.is_waiting(), not stream.is_closed
  proved require if copies > 0 {
    row.size == stream.row_bytes()
      and 0 < stream.current.rows_read <= stream.frame().height - copies
  }

  claim identical(stream.plan, start.plan)
  claim if succeeds { has_repeated(row, copies, start, stream) }

  for added in 0..copies {
    invariant has_repeated(row, added, start, stream)

    spec written = stream.rows_out()
    proof whole_frame.index_splits(start.frames_read, height, start.current.rows_read + added)
    proof whole_frame.index_splits(stream.frames_read, height, stream.current.rows_read)
    flush()  // As before a read, so that no row waits, and lost output stops the work.
    stream.push(row)
    write_due_rows(edit stream)
    proof whole_frame.output_rows_join(
      start.plan.grid,
      start.rows_out(),
      written,
      stream.rows_out(),
    )
  }
}

// The stream has taken just these copies of a row, and what it gave out is all that was printed.
spec fn has_repeated(row: [u8], copies: Int, before: Stream, now: Stream) -> Bool {
  grid = before.plan.grid
  identical(now.plan, before.plan)
    and now.is_waiting()
    and not now.is_closed
    and now.rows_in() == before.rows_in() + copies
    and now.rows_out() >= before.rows_out()
    and every source: List<u8> {
      if before.may_be_reading(source)
          and repeats_row(grid, source, row, before.rows_in(), now.rows_in()) {
        now.may_be_reading(source)
          and io.printed() == output_rows(grid, source, before.rows_out(), now.rows_out())
      }
    }
}

spec fn has_rows(grid: Grid, source: [u8], rows: [List<u8>]) -> Bool {
  every index, row in rows { input_row(grid, source, index) == row }
}

spec fn repeats_row(grid: Grid, source: [u8], row: [u8], first: Int, end: Int) -> Bool {
  every index in first..end { input_row(grid, source, index) == row }
}

fn write_due_rows(edit stream: Stream) {
  claim stream.is_waiting() and has_written_since(old stream, stream)

  while stream.pull() is some(warped) {
    invariant has_written_since(old stream, stream)

    Stdout.write(warped)
  }
}

// The stream has taken nothing in, and the rows that it gave out are all that has been printed.
spec fn has_written_since(before: Stream, now: Stream) -> Bool {
  identical(now.plan, before.plan)
    and now.is_closed == before.is_closed
    and now.rows_in() == before.rows_in()
    and now.rows_out() >= before.rows_out()
    and every contents: List<u8> {
      if before.may_be_reading(contents) {
        now.may_be_reading(contents)
          and io.printed()
            == output_rows(now.plan.grid, contents, before.rows_out(), now.rows_out())
      }
    }
}

// Returns how many bytes are buffered, which is less than size only at the end of the input. The
// output is flushed before each read, so that the work stops soon after any of it is lost.
fn wait_for(edit input: io.Reader, size: Int) -> Int fails Stopped {
  if input.buffered().size < size { flush() }
  input.fill(size) catch e { fail :unreadable(e) }
}

fn flush() fails Stopped {
  if Stdout.flush() is :failed(reason) {
    fail :unwritable(io.Error { path: "standard output", reason })
  }
}
