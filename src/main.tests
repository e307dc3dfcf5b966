// Grids and helpers for the tests in end_to_end/, which run the real main on a simulated machine.
import tasks
import unix { SignalKind }
import server/scenarios { CommandResult, HostProcess, run_command, start_command, write_file }
import ./model
import ./pace { Pace }
import ./samples { Sample, Slack, file_text, identity_grid, one_cell_grid, pixel }

// Red stays where it is, green moves up half a row, and blue moves up two rows.
pub const shift_grid = """
  frame 2 4
  cell 2 4
  0 0  0 0.5  0 2
  2 0  2 0.5  2 2
  0 4  0 4.5  0 6
  2 4  2 4.5  2 6
  """

// Red repeats the top row, green is turned upside down, and blue stays where it is.
const mixed_grid = """
  frame 1 4
  cell 1 4
  0 0  0 3   0 0
  1 0  1 3   1 0
  0 0  0 -1  0 4
  1 0  1 -1  1 4
  """

// Red takes every other row, green always blends rows 1 and 2, and blue lies beside the frame.
const sparse_grid = """
  frame 1 4
  cell 1 4
  0 0  0 1.5  5 0
  1 0  1 1.5  6 0
  0 8  0 1.5  5 4
  1 8  1 1.5  6 4
  """

pub const shift_report = """
  color  peak rows       bytes
  red            3           6
  green          3           6
  blue           1           2
  total          7          14
  58.33% of a 2x4 frame

  """

pub const frame: List<u8> = [
  10, 20, 30, 11, 21, 31,
  40, 50, 60, 41, 51, 61,
  70, 80, 90, 71, 81, 91,
  100, 110, 120, 101, 111, 121,
]

pub const shifted_frame: List<u8> = [
  10, 35, 90, 11, 36, 91,
  40, 65, 120, 41, 66, 121,
  70, 95, 0, 71, 96, 0,
  100, 55, 0, 101, 56, 0,
]

pub fn with_tool(scene: fn()) {
  scenarios.run(
    main,
    autostart: false,
    files: [
      ("shift", shift_grid),
      ("mixed", mixed_grid),
      ("sparse", sparse_grid),
      ("identity", file_text(identity_grid(2, 4))),
      ("upside_down", file_text(one_cell_grid(1, 4, (_, x, y) => pixel(x, 3 - y)))),
      ("bad", "frame 2 4\ncell 0 0"),
    ],
    scene,
  )
}

pub fn write_grid(grid: Grid) { write_file("grid", file_text(grid)) }

// Returns frames as a CommandResult's stdout, with one character for each byte, so that none is
// lost. run_command gives the same for ASCII, and warp_bytes or result_of for any bytes.
pub fn as_text(frames: [u8]) -> Text {
  var text = ""
  for byte in frames { text.push_char(Char(byte)) }
  text
}

fn result_of(process: HostProcess) -> CommandResult {
  CommandResult {
    exit_code: process.wait_for_exit(1m) else panic("the command is still running"),
    stdout: as_text(process.stdout_bytes()),
    stderr: process.stderr(),
  }
}

// Warps a file of these bytes, by the grid that write_grid wrote.
pub fn warp_bytes(input: [u8], options: Str = "") -> CommandResult {
  write_file("frames", input)
  result_of(start_command("warp grid frames {options}"))
}

pub fn pace_options(pace: Pace?) -> Text {
  pace.map(it => "--delay {it.delay} --blanking {it.blanking}") else ""
}

// Checks the four lines of either command's table.
pub fn expect_peaks(text: Str, peaks: [Int; 3], width: Int) {
  expected = [("red", peaks[0]), ("green", peaks[1]), ("blue", peaks[2]), ("total", peaks.sum())]
  first = if text.starts_with("warped") { 2 } else { 1 }
  expect text.lines()[first..first + 4].map(line => line.words().list().join(" "))
    == expected.map(((label, rows)) => "{label} {rows} {rows * width}")
}

pub fn failure(exit_code: Int, message: Str) -> CommandResult {
  CommandResult { exit_code, stderr: "prewarp: {message}\n" }
}

test "--pad completes a frame from its last whole row" with scenarios {
  with_tool(() => {
    peaks = run_command("plan identity").stdout
    expect run_command("warp identity " + each("--pad", "--pad --pad"), input: "abcdef")
      == CommandResult {
        stdout: "abcdefabcdefabcdefabcdef",
        stderr: "warped 1 frame\n{peaks}padded 3 rows\n",
      }

    write_file("capture", "abcdefghijklmnopqrstuvwxABCDEFGHIJKLMNOPQRSTUV")
    expect run_command("warp identity capture --pad") == CommandResult {
      stdout: "abcdefghijklmnopqrstuvwxABCDEFGHIJKLMNOPQRMNOPQR",
      stderr: "warped 2 frames\n{peaks}padded 1 row\n",
    }
  })
}

test "added rows are warped and counted like any others" with scenarios {
  with_tool(() => {
    expect run_command("warp shift --pad --max-rows 3", input: "abcdefqrstuvZZ") == CommandResult {
      stdout: "ajsdmvqrstuvqr\u{0}tu\u{0}q9\u{0}t;\u{0}",
      stderr: "warped 1 frame\n{shift_report}padded 2 rows\n",
    }
  })
}

test "the line on padding comes after the latency" with scenarios {
  with_tool(() => {
    outcome = run_command(
      "warp upside_down --pad --delay least --blanking 1 --refresh 100",
      input: "abcdefghijklABCDEF",
    )
    expect outcome.exit_code == 0 and outcome.stdout == "jklghidefabcDEFDEFDEFABC"
    expect outcome.stderr.ends_with("\nlatency 6000 us at 100 Hz\npadded 2 rows\n")
  })
}

test "a row that's never sampled can still be repeated" with scenarios {
  with_tool(() => {
    write_file("bottom", "frame 1 4\ncell 1 4\n" + "0 3 0 3 0 3\n1 3 1 3 1 3\n".repeat(2))
    outcome = run_command("warp bottom --pad --max-rows 1", input: "abcdefghijklABCDEFG")
    expect outcome.exit_code == 0 and outcome.stdout == "jkljkljkljklDEFDEFDEFDEF"
    expect outcome.stderr.starts_with("warped 2 frames\n")
  })
}

test "--pad changes nothing for empty input or whole frames" with scenarios {
  count = each(0, 1, 2)
  with_tool(() => {
    write_file("frames", "abcdefghijkl".repeat(count))
    outcome = run_command("warp upside_down frames --pad")
    expect outcome.exit_code == 0 and outcome.stdout == "jklghidefabc".repeat(count)
    expect outcome == run_command("warp upside_down frames")
  })
}

test "a frame with no whole row isn't padded, even from the frame before" with scenarios {
  (before, written) = each((frame[..0], shifted_frame[..0]), (frame[..], shifted_frame[..]))
  with_tool(() => {
    expect run_command("warp shift --pad" + each("", " --delay 4"), input: concat([before, "abcd"]))
      == CommandResult {
        ..failure(2, "the last frame has only 4 of its 24 bytes"),
        stdout: as_text(written),
      }
  })
}

test "one byte after a whole frame fails, with or without --pad" with scenarios {
  whole = "abcdefghijklmnopqrstuvwx"
  with_tool(() => {
    expect run_command("warp identity" + each("", " --pad"), input: whole + "A")
      == CommandResult { ..failure(2, "the last frame has only 1 of its 24 bytes"), stdout: whole }
  })
}

test "wherever the input ends, --pad gives what the model's padded input would" (
  sample: Sample,
  slack: Slack?,
  cut: u16,
) with scenarios {
  options = pace_options(slack.map(it => it.pace(sample.grid())))
  capture = sample.capture(cut)
  with_tool(() => {
    write_grid(sample.grid())
    plain = warp_bytes(capture.input(), options)
    padded = warp_bytes(capture.input(), "{options} --pad")
    expect padded.stdout.starts_with(plain.stdout)

    if model.padded_frame(sample.grid(), capture.short_frame()) is some(last_frame) {
      whole = warp_bytes(capture.whole_frames.flatten() + last_frame, options)
      added = sample.height - capture.rows_received()
      expect padded == CommandResult {
        stdout: whole.stdout,
        stderr: "{whole.stderr}padded {added.with_noun("row")}\n",
      }
    } else {
      expect padded == plain
    }
  })
}

// Starts warp on a pipe that stays open, gives it some input, and presses Ctrl-C.
fn interrupted_warp(options: Str, input: [u8]) -> HostProcess {
  process = start_command("warp grid {options}")
  process.type_bytes(input)
  _ = tasks.sleep(1s)
  process.signal(:int)
  process
}

test "after Ctrl-C, --pad takes what the capture still writes, and pads it" with scenarios {
  with_tool(() => {
    write_grid(identity_grid(2, 4))
    process = interrupted_warp("--pad", "abcdefgh")
    process.type_bytes("ijkl")
    process.close_input()
    expect result_of(process) == CommandResult {
      stdout: "abcdefghijklghijklghijkl",
      stderr: "warped 1 frame\n{run_command("plan grid").stdout}padded 2 rows\n",
    }
  })
}

test "after Ctrl-C, a frame with no whole row fails as usual" with scenarios {
  with_tool(() => {
    write_grid(identity_grid(2, 4))
    process = interrupted_warp("--pad", "abcd")
    process.close_input()
    expect result_of(process) == failure(2, "the last frame has only 4 of its 24 bytes")
  })
}

test "the second Ctrl-C stops warp with --pad, and the first does without it" with scenarios {
  pad = each(false, true)
  with_tool(() => {
    write_grid(identity_grid(2, 4))
    process = interrupted_warp(if pad { "--pad" } else { "" }, "abcdef")
    if pad {
      expect process.wait_for_exit(1s) is none
      process.signal(:int)
    }

    expect result_of(process) == CommandResult { exit_code: 130, stdout: "abcdef" }
  })
}

test "wherever it comes, one Ctrl-C changes nothing for --pad on a pipe" (
  sample: Sample,
  slack: Slack?,
  cut: u16,
  press: u16,
  is_slow_to_stop: Bool,
) with scenarios {
  options = pace_options(slack.map(it => it.pace(sample.grid()))) + " --pad"
  input = sample.capture(cut).input()
  pressed_at = Int(press) % (input.size + 1)
  with_tool(() => {
    write_grid(sample.grid())
    process = interrupted_warp(options, input[..pressed_at])
    if is_slow_to_stop { _ = tasks.sleep(24h) }
    process.type_bytes(input[pressed_at..])
    process.close_input()
    expect result_of(process) == warp_bytes(input, options)
  })
}

test "after Ctrl-C, other signals stop warp --pad, with nothing padded or reported" with scenarios {
  (signal, exit_code) = each((SignalKind.hup, 129), (SignalKind.quit, 131), (SignalKind.term, 143))
  with_tool(() => {
    write_grid(identity_grid(2, 4))
    process = interrupted_warp("--pad", "abcdef")
    process.signal(signal)
    expect result_of(process) == CommandResult { exit_code, stdout: "abcdef" }
  })
}

test "with no input, --pad adds nothing and no row is held" with scenarios {
  expected = """
    warped 0 frames
    color  peak rows       bytes
    red            0           0
    green          0           0
    blue           0           0
    total          0           0
    0.00% of a 2x4 frame

    """

  with_tool(() => {
    expect run_command("warp identity --pad") == CommandResult { stderr: expected }
  })
}

test "frames that are missing are explained with --pad too" with scenarios {
  with_tool(() => {
    expect run_command("warp identity gone --pad", input: "abcdef")
      == failure(2, "gone: no such file or folder")
  })
}
