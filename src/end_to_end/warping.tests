// What warp writes and when, and what happens if its input ends early or its output is lost.
import tasks
import server/scenarios { CommandResult, becomes_true, run_command, start_command, write_file }
import ../main {
  as_text, failure, frame, pace_options, shift_report, shifted_frame, warp_bytes, with_tool,
  write_grid,
}
import ../model
import ../picture { Point }
import ../samples { Sample, Slack, extent, grid_of }

test "warp reads a file or standard input, and reports its peak" with scenarios {
  with_tool(() => {
    write_file("two", frame + frame)
    expected = CommandResult {
      stdout: as_text(shifted_frame + shifted_frame),
      stderr: "warped 2 frames\n{shift_report}",
    }

    expect run_command("warp shift two") == expected
    expect run_command("warp shift", input: frame + frame) == expected
    expect run_command("warp shift -", input: frame + frame) == expected
    expect run_command("warp shift gone") == failure(2, "gone: no such file or folder")
  })
}

test "each color is blended across a row, and with black past its edges" with scenarios {
  grid = grid_of(extent(3, 3), extent(2, 2), (color, x, y) => {
    Point { x: x * 256 + [-128, 0, 64][color], y: y * 256 }
  })

  with_tool(() => {
    write_grid(grid)
    outcome = run_command("warp grid -", input: "AaKDdNGgQBbLEeOHhRCcMFfPIiS")
    expect outcome.exit_code == 0 and outcome.stdout == `!aLCdOFg=!bMDePGh>"cNEfQHi>`
    expect outcome.stderr.starts_with("warped 1 frame\n")
  })
}

test "warp matches the model" (sample: Sample) with scenarios {
  frames = sample.frames(2)
  with_tool(() => {
    write_grid(sample.grid())
    outcome = warp_bytes(frames.flatten())
    expect outcome.exit_code == 0
    expect outcome.stdout == as_text(frames.flat_map(each => model.warp(sample.grid(), each)))
  })
}

test "no input gives no output, even if the first rows would be black" with scenarios {
  with_tool(() => {
    write_file("black", "frame 1 1\ncell 1 1\n" + "9 9 9 9 9 9\n".repeat(4))
    outcome = run_command("warp black")
    expect outcome.exit_code == 0 and outcome.stdout == ""
    expect outcome.stderr.starts_with("warped 0 frames\n")
  })
}

test "a row comes out while its frame is still arriving" with scenarios {
  with_tool(() => {
    process = start_command("warp shift" + each("", " --pad"))
    process.type_bytes(frame[..20])
    expect becomes_true(1s, () => process.stdout_bytes() == shifted_frame[..6])

    process.type_bytes(frame[20..])
    expect becomes_true(1s, () => process.stdout_bytes() == shifted_frame)
    process.close_input()
    expect process.wait_for_exit(1s) == 0
  })
}

test "while warp waits for a row, just those due before its tick are out" with scenarios {
  (delay, blanking) = (each(2, 4), each(0, 1, 9))
  expected = shifted_frame + shifted_frame
  ticks = List.filled_by(9, index => index / 4 * (4 + blanking) + index % 4)
  with_tool(() => {
    process = start_command("warp shift --delay {delay} --blanking {blanking}" + each("", " --pad"))
    for index in 0..8 {
      process.type_bytes(frame[index % 4 * 6..][..6])
      _ = tasks.sleep(1s)
      due = ticks.count(tick => tick + delay < ticks[index + 1])
      expect process.stdout_bytes() == expected[..due * 6]
    }

    process.close_input()
    expect process.wait_for_exit(1s) == 0
    expect process.stdout_bytes() == expected
  })
}

test "a frame that's cut short is an error, after the rows that were ready" with scenarios {
  (received, written) = each((1, 0), (6, 0), (18, 6), (23, 6))
  with_tool(() => {
    expect run_command("warp shift", input: frame + frame[..received]) == CommandResult {
      ..failure(2, "the last frame has only {received} of its 24 bytes"),
      stdout: as_text(shifted_frame + shifted_frame[..written]),
    }
  })
}

test "a short frame doesn't cost the whole one before it any rows" with scenarios {
  with_tool(() => {
    expect run_command(
      "warp shift --delay 4",
      input: "Aa0Bb1Cc2Dd3Ee4Ff5Gg6Hh7Ss9Tt8Uu7Vv6Ww5Xx4Yy",
    )
      == CommandResult {
        ..failure(2, "the last frame has only 20 of its 24 bytes"),
        stdout: "Ab4Bc5Cd6De7Ef\u{0}Fg\u{0}G4\u{0}H4\u{0}",
      }
  })
}

test "wherever the input ends, just the model's ready rows are out" (sample: Sample, cut: u16)
    with scenarios {
  capture = sample.capture(cut, min_frames: 1)
  ready =
    model.timeline(sample.grid()).ready_after.count(newest => newest < capture.rows_received())
  with_tool(() => {
    write_grid(sample.grid())
    outcome = warp_bytes(capture.input())
    expect outcome.exit_code == if capture.received == 0 { 0 } else { 2 }
    expect outcome.stdout == as_text(capture.model_output(ready))
  })
}

test "wherever paced input ends, its last frame gives just the rows that were due" (
  sample: Sample,
  slack: Slack,
  cut: u16,
) with scenarios {
  pace = slack.pace(sample.grid())
  capture = sample.capture(cut)
  due = max(capture.rows_received() - pace.delay, 0)
  with_tool(() => {
    write_grid(sample.grid())
    outcome = warp_bytes(capture.input(), pace_options(pace))
    expect outcome.exit_code == if capture.received == 0 { 0 } else { 2 }
    expect outcome.stdout == as_text(capture.model_output(due))
  })
}

test "a reader that goes away ends the tool with 141" with scenarios {
  with_tool(() => {
    write_file("one", frame)
    process = start_command("warp shift one")
    process.close_output()
    expect process.wait_for_exit(1m) == 141
  })
}

test "a report that's lost is an error, after all of the frames" with scenarios {
  with_tool(() => {
    Stderr.write.answer_next(:failed(:full))
    expect run_command("warp shift", input: frame) == CommandResult {
      ..failure(101, "the output is incomplete: standard error: the disk is full"),
      stdout: as_text(shifted_frame),
    }
  })
}
