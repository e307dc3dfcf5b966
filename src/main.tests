// Grids and helpers for the tests in end_to_end/, which run the real main on a simulated machine.
import server/scenarios { CommandResult, HostProcess, start_command, write_file }
import ./pace { Pace }
import ./samples { file_text, identity_grid, one_cell_grid, pixel }

// Red stays where it is, green moves up half a row, and blue moves up two rows.
pub const shift_grid = """
  frame 2 4
  cell 2 4
  0 0  0 0.5  0 2
  2 0  2 0.5  2 2
  0 4  0 4.5  0 6
  2 4  2 4.5  2 6
  """

// Red repeats the top row, green is turned upside down, and blue stays where it is.
const mixed_grid = """
  frame 1 4
  cell 1 4
  0 0  0 3   0 0
  1 0  1 3   1 0
  0 0  0 -1  0 4
  1 0  1 -1  1 4
  """

// Red takes every other row, green always blends rows 1 and 2, and blue lies beside the frame.
const sparse_grid = """
  frame 1 4
  cell 1 4
  0 0  0 1.5  5 0
  1 0  1 1.5  6 0
  0 8  0 1.5  5 4
  1 8  1 1.5  6 4
  """

pub const shift_report = """
  color  peak rows       bytes
  red            3           6
  green          3           6
  blue           1           2
  total          7          14
  58.33% of a 2x4 frame

  """

pub const frame: List<u8> = [
  10, 20, 30, 11, 21, 31,
  40, 50, 60, 41, 51, 61,
  70, 80, 90, 71, 81, 91,
  100, 110, 120, 101, 111, 121,
]

pub const shifted_frame: List<u8> = [
  10, 35, 90, 11, 36, 91,
  40, 65, 120, 41, 66, 121,
  70, 95, 0, 71, 96, 0,
  100, 55, 0, 101, 56, 0,
]

pub fn with_tool(scene: fn()) {
  scenarios.run(
    main,
    autostart: false,
    files: [
      ("shift", shift_grid),
      ("mixed", mixed_grid),
      ("sparse", sparse_grid),
      ("identity", file_text(identity_grid(2, 4))),
      ("upside_down", file_text(one_cell_grid(1, 4, (_, x, y) => pixel(x, 3 - y)))),
      ("bad", "frame 2 4\ncell 0 0"),
    ],
    scene,
  )
}

pub fn write_grid(grid: Grid) { write_file("grid", file_text(grid)) }

// Returns frames as a CommandResult's stdout, with one character for each byte, so that none is
// lost. run_command gives the same for ASCII, and warp_bytes or result_of for any bytes.
pub fn as_text(frames: [u8]) -> Text {
  var text = ""
  for byte in frames { text.push_char(Char(byte)) }
  text
}

pub fn result_of(process: HostProcess) -> CommandResult {
  CommandResult {
    exit_code: process.wait_for_exit(1m) else panic("the command is still running"),
    stdout: as_text(process.stdout_bytes()),
    stderr: process.stderr(),
  }
}

// Warps a file of these bytes, by the grid that write_grid wrote.
pub fn warp_bytes(input: [u8], options: Str = "") -> CommandResult {
  write_file("frames", input)
  result_of(start_command("warp grid frames {options}"))
}

pub fn pace_options(pace: Pace?) -> Text {
  pace.map(it => "--delay {it.delay} --blanking {it.blanking}") else ""
}

// Checks the four lines of either command's table.
pub fn expect_peaks(text: Str, peaks: [Int; 3], width: Int) {
  expected = [("red", peaks[0]), ("green", peaks[1]), ("blue", peaks[2]), ("total", peaks.sum())]
  first = if text.starts_with("warped") { 2 } else { 1 }
  expect text.lines()[first..first + 4].map(line => line.words().list().join(" "))
    == expected.map(((label, rows)) => "{label} {rows} {rows * width}")
}

pub fn failure(exit_code: Int, message: Str) -> CommandResult {
  CommandResult { exit_code, stderr: "prewarp: {message}\n" }
}
