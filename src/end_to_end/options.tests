// The help, usage errors and grid files.
import server/scenarios { CommandResult, run_command, write_file }
import ../main { as_text, failure, frame, shift_grid, shift_report, shifted_frame, with_tool }

test "the help lists the commands, and each one's options" with scenarios {
  commands = """
    usage: prewarp COMMAND
    Bends raw RGB frames row by row, to cancel a lens's distortion.
      plan GRID           report how many source rows each color needs
      warp GRID [FRAMES]  write warped frames to standard output, and a report to standard error
      -h, --help

    """

  plan_start = """
    usage: prewarp plan [options] GRID
    report how many source rows each color needs
      --max-rows ROWS  refuse a grid that needs more rows: N of each color, or R,G,B
      --schedule       print instead, as CSV, when each row is written and discarded

    """

  warp_start = """
    usage: prewarp warp [options] GRID [FRAMES]
    write warped frames to standard output, and a report to standard error
      FRAMES           raw 8-bit RGB, from standard input if it's left out
      --pad            complete a short last frame by repeating its last whole row
      --max-rows ROWS  refuse a grid that needs more rows: N of each color, or R,G,B

    """

  ending = """
      --delay D        scan steadily, D line periods behind the source, or the 'least'
      --blanking B     with --delay, leave B idle line periods between frames (0 to 32768)
      --refresh HZ     with --delay, report the latency at HZ frames a second (1 to 1000)
      -h, --help

    """

  with_tool(() => {
    expect run_command("--help") == CommandResult { stdout: commands }
    expect run_command("plan --help") == CommandResult { stdout: plan_start + ending }
    expect run_command("warp --help") == CommandResult { stdout: warp_start + ending }
  })
}

test "a malformed limit is a usage error" with scenarios {
  limit = each("", "-1", "3,3", "3,3,3,3", "3,,3", "many")
  with_tool(() => {
    outcome = run_command("warp shift --max-rows={limit}", input: frame)
    expect outcome.exit_code == 2 and outcome.stdout == ""
    expect outcome.stderr.contains("must be a number of rows")
  })
}

test "a malformed pace is a usage error" with scenarios {
  command = each("plan", "warp")
  (options, blamed) = each(
    ("--delay=", "--delay"),
    ("--delay -1", "--delay"),
    ("--delay 2.0", "--delay"),
    ("--delay most", "--delay"),
    ("--delay 99999999999999999999", "--delay"),
    ("--delay 1 --blanking -1", "--blanking"),
    ("--delay 2 --blanking 32769", "--blanking"),
    ("--blanking 0", "--blanking needs --delay"),
    ("--delay 2 --refresh 0", "--refresh"),
    ("--delay 2 --refresh 1001", "--refresh"),
    ("--delay 2 --refresh 59.94", "--refresh"),
    ("--refresh 90", "--refresh needs --delay"),
  )

  with_tool(() => {
    outcome = run_command("{command} shift {options}", input: frame)
    expect outcome.exit_code == 2 and outcome.stdout == ""
    expect outcome.stderr.contains(blamed)
  })
}

test "--blanking and --refresh need --delay" with scenarios {
  command = each("plan", "warp")
  (option, value) = each(("--blanking", 0), ("--refresh", 90))
  with_tool(() => {
    expect run_command("{command} identity {option} {value}", input: frame)
      == failure(2, "{option} needs --delay (see --help)")
  })
}

test "--pad is only for warp, and takes no value" with scenarios {
  with_tool(() => {
    outcome = run_command(
      each("plan shift --pad", "warp shift --pad=3", "warp shift --pad=true"),
      input: frame,
    )
    expect outcome.exit_code == 2 and outcome.stdout == ""
    expect outcome.stderr.contains("--pad")
  })
}

// A long run damages this sample, so it has every part of the format.
test "a grid may be spelled in any of the ways that the format allows" with scenarios {
  lines = [
    "\u{feff}# a 90\u{b0} lens",
    "frame 2 4  # in pixels",
    "cell\t2\t4",
    "",
    "0 -0      0.0 .5       0e9 2.",
    "+2 0      2 5e-1       2 0.2E+1",
    "0 004     0 4.500001   0 5.99999999999999999999#",
    "2 4       2 4.5        2 6",
  ]

  with_tool(() => {
    write_file("grid", lines.join(each("\n", "\r\n")))
    expect run_command("warp grid --max-rows 3,3,1", input: frame)
      == CommandResult { stdout: as_text(shifted_frame), stderr: "warped 1 frame\n{shift_report}" }
  })
}

test "a grid that's missing or malformed is explained" with scenarios {
  with_tool(() => {
    expect run_command("plan gone") == failure(2, "gone: no such file or folder")
    write_file("latin", concat(["# 90", [0xb0], "\n", shift_grid]))
    expect run_command("plan latin") == failure(2, "latin: it isn't UTF-8 text")
    expect run_command("plan bad")
      == failure(2, "bad: line 2: expected 'cell WIDTH HEIGHT', with whole numbers from 1 to 32768")
  })
}

test "a bad grid is explained before any output" with scenarios {
  (text, message) = each(
    (
      "",
      "the file ends too soon: expected 'frame WIDTH HEIGHT', with whole numbers from 1 to 32768",
    ),
    ("frame 3 1\ncell 2 2\n0 0 0 0 0 0", "expected 2 rows of 3 nodes, but found 1 in all"),
    (
      "frame 1 1\ncell 1 1\n0 0 0 0 0 1000000.001",
      "line 3: expected x and y for red, green and blue: six numbers within 1000000 of 0",
    ),
  )

  with_tool(() => {
    write_file("grid", text)
    expect run_command("warp grid", input: frame) == failure(2, "grid: {message}")
  })
}

test "a bad line's number counts comments and blanks, and comes before a bad delay" with scenarios {
  with_tool(() => {
    write_file("grid", "# a lens\r\nframe 2 4\r\ncell 2 4\r\n\r\n0 0 0 0 0 1000000.001\r\n")
    expect run_command("plan grid --delay 5") == failure(
      2,
      "grid: line 5: expected x and y for red, green and blue: six numbers within 1000000 of 0",
    )
  })
}
