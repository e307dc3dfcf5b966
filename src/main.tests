// These tests run the real main on a simulated machine.
import server/scenarios { CommandResult, becomes_true, run_command, start_command, write_file }
import ./model
import ./samples { Sample, file_text }

// Red stays where it is, green moves up half a row, and blue moves up two rows.
const shift_grid = """
  frame 2 4
  cell 2 4
  0 0  0 0.5  0 2
  2 0  2 0.5  2 2
  0 4  0 4.5  0 6
  2 4  2 4.5  2 6
  """

const shift_report = """
  color  peak rows       bytes
  red            3           6
  green          3           6
  blue           1           2
  total          7          14
  58.33% of a 2x4 frame

  """

const frame: List<u8> = [
  10, 20, 30, 11, 21, 31,
  40, 50, 60, 41, 51, 61,
  70, 80, 90, 71, 81, 91,
  100, 110, 120, 101, 111, 121,
]

const shifted_frame: List<u8> = [
  10, 35, 90, 11, 36, 91,
  40, 65, 120, 41, 66, 121,
  70, 95, 0, 71, 96, 0,
  100, 55, 0, 101, 56, 0,
]

fn with_tool(scene: fn()) {
  scenarios.run(
    main,
    autostart: false,
    files: [("shift", shift_grid), ("bad", "frame 2 4\ncell 0 0")],
    scene,
  )
}

fn failure(exit_code: Int, message: Str) -> CommandResult {
  CommandResult { exit_code, stderr: "prewarp: {message}\n" }
}

test "plan reports each color's peak" with scenarios {
  with_tool(() => {
    expect run_command("plan shift") == CommandResult { stdout: shift_report }
  })
}

test "the schedule says when each row is written and discarded" with scenarios {
  header = "output_row,after_source_row,discard_red,discard_green,discard_blue\n"
  with_tool(() => {
    expect run_command("plan shift --schedule")
      == CommandResult { stdout: header + "0,2,0,0,2\n1,3,1,1,3\n2,3,2,2,\n3,3,3,3,\n" }

    write_file("middle", "frame 1 2\ncell 1 2\n" + "0 0.5  0 0  0 1\n".repeat(4))
    expect run_command("plan middle --schedule").stdout == header + "0,1,,,\n1,1,0 1,0,1\n"
  })
}

test "the schedule matches the model's" (sample: Sample) with scenarios {
  with_tool(() => {
    write_file("grid", file_text(sample.grid()))
    expect run_command("plan grid --schedule").stdout.lines()[1..].join("\n")
      == model.schedule(sample.grid())
  })
}

test "a grid that's missing or malformed is explained" with scenarios {
  with_tool(() => {
    expect run_command("plan gone") == failure(2, "gone: no such file or folder")
    write_file("latin", concat(["# 90", [0xb0], "\n", shift_grid]))
    expect run_command("plan latin") == failure(2, "latin: it isn't UTF-8 text")
    expect run_command("plan bad")
      == failure(2, "bad: line 2: expected 'cell WIDTH HEIGHT', with whole numbers from 1 to 32768")
  })
}

test "a bad grid is explained before any output" with scenarios {
  (text, message) = each(
    (
      "",
      "the file ends too soon: expected 'frame WIDTH HEIGHT', with whole numbers from 1 to 32768",
    ),
    ("frame 3 1\ncell 2 2\n0 0 0 0 0 0", "expected 2 rows of 3 nodes, but found 1 in all"),
    (
      "frame 1 1\ncell 1 1\n0 0 0 0 0 1000000.001",
      "line 3: expected x and y for red, green and blue: six numbers within 1000000 of 0",
    ),
  )

  with_tool(() => {
    write_file("grid", text)
    expect run_command("warp grid", input: frame) == failure(2, "grid: {message}")
  })
}

test "warp reads a file or standard input, and reports its peak" with scenarios {
  with_tool(() => {
    write_file("two", frame + frame)
    expected = CommandResult {
      stdout: (shifted_frame + shifted_frame).utf8_lossy(),
      stderr: "warped 2 frames\n{shift_report}",
    }

    expect run_command("warp shift two") == expected
    expect run_command("warp shift", input: frame + frame) == expected
    expect run_command("warp shift -", input: frame + frame) == expected
    expect run_command("warp shift gone") == failure(2, "gone: no such file or folder")
  })
}

// A long run damages this sample, so it has every part of the format.
test "a grid may be spelled in any of the ways that the format allows" with scenarios {
  lines = [
    "\u{feff}# a 90\u{b0} lens",
    "frame 2 4  # in pixels",
    "cell\t2\t4",
    "",
    "0 -0      0.0 .5       0e9 2.",
    "+2 0      2 5e-1       2 0.2E+1",
    "0 004     0 4.500001   0 5.99999999999999999999#",
    "2 4       2 4.5        2 6",
  ]

  with_tool(() => {
    write_file("grid", lines.join(each("\n", "\r\n")))
    expect run_command("warp grid --max-rows 3,3,1", input: frame) == CommandResult {
      stdout: shifted_frame.utf8_lossy(),
      stderr: "warped 1 frame\n{shift_report}",
    }
  })
}

test "warp matches the model" (sample: Sample) with scenarios {
  frames = sample.frames(2)
  with_tool(() => {
    write_file("grid", file_text(sample.grid()))
    write_file("frames", frames[0] + frames[1])
    process = start_command("warp grid frames")
    expect process.wait_for_exit(1m) == 0
    expect process.stdout_bytes() == frames.flat_map(each => model.warp(sample.grid(), each))
  })
}

test "both commands report the model's peaks" (sample: Sample) with scenarios {
  peaks = model.timeline(sample.grid()).peak_rows
  expected = [
    ("red", peaks[0]),
    ("green", peaks[1]),
    ("blue", peaks[2]),
    ("total", peaks.sum()),
  ].map(((label, rows)) => "{label} {rows} {rows * sample.width}")

  with_tool(() => {
    write_file("grid", file_text(sample.grid()))
    planned = run_command("plan grid").stdout
    expect planned.lines()[1..5].map(line => line.words().list().join(" ")) == expected
    expect run_command("warp grid", input: sample.frames(1)[0]).stderr
      == "warped 1 frame\n{planned}"
  })
}

test "a row comes out while its frame is still arriving" with scenarios {
  with_tool(() => {
    process = start_command("warp shift")
    process.type_bytes(frame[..20])
    expect becomes_true(1s, () => process.stdout_bytes() == shifted_frame[..6])

    process.type_bytes(frame[20..])
    expect becomes_true(1s, () => process.stdout_bytes() == shifted_frame)
    process.close_input()
    expect process.wait_for_exit(1s) == 0
  })
}

test "no input gives no output, even if the first rows would be black" with scenarios {
  with_tool(() => {
    write_file("black", "frame 1 1\ncell 1 1\n" + "9 9 9 9 9 9\n".repeat(4))
    outcome = run_command("warp black")
    expect outcome.exit_code == 0 and outcome.stdout == ""
    expect outcome.stderr.starts_with("warped 0 frames\n")
  })
}

test "a frame that's cut short is an error, after the rows that were ready" with scenarios {
  (received, written) = each((1, 0), (6, 0), (18, 6), (23, 6))
  with_tool(() => {
    expect run_command("warp shift", input: frame + frame[..received]) == CommandResult {
      ..failure(2, "the last frame has only {received} of its 24 bytes"),
      stdout: (shifted_frame + shifted_frame[..written]).utf8_lossy(),
    }
  })
}

test "wherever the input ends, just the model's ready rows are out" (sample: Sample, cut: u16)
    with scenarios {
  frames = sample.frames(2)
  (frame_size, row_size) = (frames[0].size, 3 * sample.width)
  received = Int(cut) % frame_size
  ready = model.timeline(sample.grid()).ready_after.count(newest => newest < received / row_size)
  expected = frames.flat_map(each => model.warp(sample.grid(), each))
  with_tool(() => {
    write_file("grid", file_text(sample.grid()))
    write_file("frames", frames[0] + frames[1][..received])
    process = start_command("warp grid frames")
    expect process.wait_for_exit(1m) == if received == 0 { 0 } else { 2 }
    expect process.stdout_bytes() == expected[..frame_size + ready * row_size]
  })
}

test "a reader that goes away ends the tool with 141" with scenarios {
  with_tool(() => {
    write_file("one", frame)
    process = start_command("warp shift one")
    process.close_output()
    expect process.wait_for_exit(1m) == 141
  })
}

test "a report that's lost is an error, after all of the frames" with scenarios {
  with_tool(() => {
    Stderr.write.answer_next(:failed(:full))
    expect run_command("warp shift", input: frame) == CommandResult {
      ..failure(101, "the output is incomplete: standard error: the disk is full"),
      stdout: shifted_frame.utf8_lossy(),
    }
  })
}

test "a grid that needs too many rows is refused before any output" with scenarios {
  command = each("plan", "warp")
  (limit, needs) = each(
    ("2", "3 of red (limit 2), 3 of green (limit 2)"),
    ("2,3,1", "3 of red (limit 2)"),
    ("3,2,1", "3 of green (limit 2)"),
    ("3,3,0", "1 of blue (limit 0)"),
  )

  with_tool(() => {
    expect run_command("{command} shift --max-rows {limit}", input: frame)
      == failure(1, "the grid needs more rows than allowed: {needs}")
  })
}

test "a grid that just fits is accepted" with scenarios {
  limit = each("3", "3,3,1", "1 --max-rows 3")
  with_tool(() => {
    expect run_command("plan shift --max-rows {limit}") == CommandResult { stdout: shift_report }
    expect run_command("warp shift --max-rows {limit}", input: frame) == CommandResult {
      stdout: shifted_frame.utf8_lossy(),
      stderr: "warped 1 frame\n{shift_report}",
    }
  })
}

test "the model's peaks are the lowest limit that's accepted" (sample: Sample, color: Color)
    with scenarios {
  with_tool(() => {
    var limit = model.timeline(sample.grid()).peak_rows
    write_file("grid", file_text(sample.grid()))
    expect exit_codes_within(limit) == [0, 0]

    limit[Int(color)] -= 1
    if limit[Int(color)] >= 0 { expect exit_codes_within(limit) == [1, 1] }
  })
}

fn exit_codes_within(limit: [Int]) -> List<Int> {
  rows = limit.map(count => "{count}").join(",")
  ["plan", "warp"].map(command => run_command("{command} grid --max-rows {rows}").exit_code)
}

test "a malformed limit is a usage error" with scenarios {
  limit = each("", "-1", "3,3", "3,3,3,3", "3,,3", "many")
  with_tool(() => {
    outcome = run_command("warp shift --max-rows={limit}", input: frame)
    expect outcome.exit_code == 2 and outcome.stdout == ""
    expect outcome.stderr.contains("must be a number of rows")
  })
}
