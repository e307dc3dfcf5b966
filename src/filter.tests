import system { FakeDisk, FakeStdout }
import ./samples { extent, grid_of, pixel }

with Fs, Disk, FileInfo, FileControl = FakeDisk.new(), Stdout, Console = FakeStdout.new()

// An identity grid of 1 by 2 pixels.
fn identity_stream() -> Stream {
  Stream(Plan(grid_of(extent(1, 2), extent(1, 2), (_, x, y) => pixel(x, y))))
}

fn warp_file() -> Int {
  var stream = identity_stream(), input = io.reader("frames")
  warp_frames(edit stream, edit input)
}

test "a read that fails isn't taken for the end of the input" {
  io.save("frames", "rgbRGB".repeat(2))
  expect warp_file() == 2

  Disk.read_at_yielding.answer_next(:failed(:other))
  expect warp_file() fails :unreadable(_)
}

test "a read that fails leaves just the whole rows from before it" {
  frames = List.filled_by(60_000, at => u8(at % 251))
  io.save("frames", frames)
  var stream = identity_stream(), input = io.reader("frames")
  received = input.fill(each(1, 5000, 20_000))

  Disk.read_at_yielding.answer_next(:failed(:other))
  expect warp_frames(edit stream, edit input) fails :unreadable(_)
  expect Stdout.out == frames[..received - received % 3]
}

test "lost output stops the work before the input ends" {
  io.save("frames", "rgbRGB".repeat(20_000))
  Stdout.flush.answer_next(:done)
  Stdout.flush.answer_next(:failed(:full))
  expect warp_file() fails :unwritable(io.Error { reason: :full, .. })
  expect 0 < Stdout.write.calls.size < 40_000
}
