// The loop that passes rows from the input through the stream to standard output.
import io
import ./picture { Extent, bytes_per_pixel }
import ./stream { Stream }

// Why the output stops short of the input's end.
pub type Stopped =
  | unreadable(io.Error)
  | cut_short(received: Int, frame_bytes: Int)
  | unwritable(io.Error)

// Warps the whole input, and returns how many frames it had.
pub fn warp_frames(edit stream: Stream, edit input: io.Reader) -> Int fails Stopped {
  var count = 0
  while wait_for(edit input, 1) > 0 {
    warp_frame(edit stream, edit input)
    count += 1
  }

  count
}

fn warp_frame(edit stream: Stream, edit input: io.Reader) fails Stopped {
  frame = stream.frame()
  for y in 0..frame.height {
    stream.push(read_row(edit input, frame, y))
    write_ready_rows(edit stream)
  }
}

fn write_ready_rows(edit stream: Stream) {
  while stream.pull() is some(warped) { Stdout.write(warped) }
}

fn read_row(edit input: io.Reader, frame: Extent, y: Int) -> List<u8> fails Stopped {
  size = frame.width * bytes_per_pixel
  available = wait_for(edit input, size)
  if available < size { fail :cut_short(y * size + available, frame.height * size) }

  row = copy input.buffered()[..size]
  input.skip(size)
  row
}

// Returns how many bytes are buffered, which is less than size only at the end of the input. The
// output is flushed before each read, so that the work stops soon after any of it is lost.
fn wait_for(edit input: io.Reader, size: Int) -> Int fails Stopped {
  if input.buffered().size < size and Stdout.flush() is :failed(reason) {
    fail :unwritable(io.Error { path: "standard output", reason })
  }

  input.fill(size) catch e { fail :unreadable(e) }
}
