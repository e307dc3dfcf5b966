import system { FakeDisk, FakeStdout }
import ./pace { Pace }
import ./samples { identity_grid }

with Fs, Disk, FileInfo, FileControl = FakeDisk.new(), Stdout, Console = FakeStdout.new()

// A frame that's one pixel wide and this high takes several reads.
const tall = 2000

fn identity_stream(height: Int = 2) -> Stream { Stream(Plan(identity_grid(1, height))) }

// Each frame of this one comes out while the next arrives.
fn delayed_stream() -> Stream { Stream(identity_stream().plan.at_pace(Pace { delay: 2 })) }

fn warp_file(pad: Bool) -> Int {
  var stream = identity_stream(), input = io.reader("frames")
  warp_frames(edit stream, edit input, pad).frames
}

test "a read that fails isn't taken for the end of the input" {
  pad = each(false, true)
  io.save("frames", "rgbRGB".repeat(2))
  expect warp_file(pad) == 2

  Disk.read_at_yielding.answer_next(:failed(:other))
  expect warp_file(pad) fails :unreadable(_)
}

test "a read that fails leaves just the whole rows from before it" {
  frames = List.filled_by(60_000, at => u8(at % 251))
  io.save("frames", frames)
  var stream = identity_stream(), input = io.reader("frames")
  received = input.fill(each(1, 5000, 20_000))

  Disk.read_at_yielding.answer_next(:failed(:other))
  expect warp_frames(edit stream, edit input, pad: each(false, true)) fails :unreadable(_)
  expect Stdout.out == frames[..received - received % 3]
}

test "lost output stops the work before the input ends" {
  io.save("frames", "rgbRGB".repeat(20_000))
  Stdout.flush.answer_next(:done)
  Stdout.flush.answer_next(:failed(:full))
  expect warp_file(pad: each(false, true)) fails :unwritable(io.Error { reason: :full, .. })
  expect 0 < Stdout.write.calls.size < 40_000
}

test "the input's end brings out the rest of the last whole frame" {
  io.save("frames", "rgbRGBxyzXYZ")
  var stream = delayed_stream(), input = io.reader("frames")
  expect warp_frames(edit stream, edit input, pad: each(false, true)).frames == 2
  expect Stdout.out == "rgbRGBxyzXYZ".bytes
}

test "a read that fails brings out no row early" {
  frames = List.filled_by(60_000, at => u8(at % 251))
  io.save("frames", frames)
  var stream = delayed_stream(), input = io.reader("frames")
  received = input.fill(5000)

  Disk.read_at_yielding.answer_next(:failed(:other))
  expect warp_frames(edit stream, edit input, pad: each(false, true)) fails :unreadable(_)
  expect Stdout.out == frames[..received - received % 3 - 6]
}

test "losing the rows that follow the input's end is noticed" {
  io.save("frames", each("rgbRGB", "rgbRGBx"))
  var stream = delayed_stream(), input = io.reader("frames")
  Stdout.flush.answer_next(:done)
  Stdout.flush.answer_next(:done)
  Stdout.flush.answer_next(:failed(:full))
  expect warp_frames(edit stream, edit input, pad: each(false, true)) fails :unwritable(io.Error {
    reason: :full,
    ..,
  })

  expect Stdout.write.calls.size == 2
}

test "nothing is padded after a read that fails in mid-frame" {
  io.save("frames", "rgb".repeat(tall))
  var stream = identity_stream(tall), input = io.reader("frames")
  rows = input.fill(3) / 3

  Disk.read_at_yielding.answer_next(:failed(:other))
  expect warp_frames(edit stream, edit input, pad: true) fails :unreadable(_)
  expect Stdout.out == "rgb".repeat(rows).bytes
}

test "lost output stops the padding" {
  io.save("frames", "rgb")
  var stream = identity_stream(tall), input = io.reader("frames")
  for _ in 0..3 { Stdout.flush.answer_next(:done) }
  Stdout.flush.answer_next(:failed(:full))
  expect warp_frames(edit stream, edit input, pad: true) fails :unwritable(io.Error {
    reason: :full,
    ..,
  })

  expect Stdout.write.calls.size == 2
}
