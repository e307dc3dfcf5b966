import ./grid { Grid }
import ./model
import ./samples { Sample, Slack }

fn stream_of(grid: Grid) -> Stream { Stream(Plan(grid)) }

fn Stream.push_all(edit self, rows: [u8]) -> List<u8> {
  var output = List<u8>()
  for row in rows.chunks(@row_bytes()) {
    @push(row)
    while @pull() is some(warped) { output.extend(warped) }
  }

  output
}

fn Stream.holds_nothing(self) -> Bool {
  [@previous, @current].all(
    warp => warp.buffers.all(buffer => buffer.rows.all(row => row.is_empty()))
  )
}

test "each streamed frame matches whole-frame processing" (sample: Sample) {
  grid = sample.grid()
  var stream = stream_of(grid)
  for frame in sample.frames(3) { expect stream.push_all(frame) == model.warp(grid, frame) }
}

test "an identity grid changes nothing" (sample: Sample) {
  var stream = stream_of(Sample { ..sample, bends: [:identity; 3] }.grid())
  for frame in sample.frames(2) { expect stream.push_all(frame) == frame }
}

test "a black frame stays black after a white one" (sample: Sample) {
  var stream = stream_of(sample.grid())
  size = stream.row_bytes() * sample.height
  _ = stream.push_all(List.filled(size, u8(255)))
  expect stream.holds_nothing()
  expect stream.push_all(List.filled(size, u8(0))) == List.filled(size, u8(0))
}

test "rows come out as early as in the model, and as few are held" (sample: Sample) {
  expected = model.timeline(sample.grid())
  var stream = stream_of(sample.grid()), written_after = List<Int>()
  for row in 0..sample.height {
    stream.push(List.filled(stream.row_bytes(), u8(7)))
    while stream.pull() is not none { written_after.push(row) }
  }

  expect written_after == expected.ready_after
  expect stream.peaks == expected.peak_rows
}

test "the measured peak stays the same after the first frame" (sample: Sample) {
  expected = model.timeline(sample.grid()).peak_rows
  var stream = stream_of(sample.grid())
  for rows in 1..=2 * sample.height {
    _ = stream.push_all(List.filled(stream.row_bytes(), u8(7)))
    if rows >= sample.height { expect stream.peaks == expected }
  }
}

test "at a pace, rows are written and held as in the model" (sample: Sample, slack: Slack) {
  grid = sample.grid()
  pace = slack.pace(grid)
  plan = Plan(grid).at_pace(pace)
  for count in 0..=3 {
    frames = sample.frames(count)
    var stream = Stream(plan), output = List<u8>(), written_before = List<Int>()
    for frame in frames {
      for row in frame.chunks(stream.row_bytes()) {
        written_before.push(output.size / row.size)
        output.extend(stream.push_all(row))
      }
    }

    stream.close()
    while stream.pull() is some(warped) { output.extend(warped) }

    expected = model.paced_run(grid, pace.delay, pace.blanking, count)
    expect output == frames.flat_map(frame => model.warp(grid, frame))
    expect written_before == expected.written_before
    expect stream.peaks == expected.peak_rows
    expect stream.holds_nothing()
    if count >= 2 { expect stream.peaks == plan.peaks() }
  }
}
