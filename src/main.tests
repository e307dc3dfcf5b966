// These tests run the real main on a simulated machine.
import server/scenarios { CommandResult, run_command }

// Red stays where it is, green moves up half a row, and blue moves up two rows.
const shift_grid = """
  frame 2 4
  cell 2 4
  0 0  0 0.5  0 2
  2 0  2 0.5  2 2
  0 4  0 4.5  0 6
  2 4  2 4.5  2 6
  """

const shift_report = """
  color  peak rows       bytes
  red            3           6
  green          3           6
  blue           1           2
  total          7          14
  58.33% of a 2x4 frame

  """

fn with_tool(scene: fn()) {
  scenarios.run(
    main,
    autostart: false,
    files: [("shift", shift_grid), ("bad", "frame 2 4\ncell 0 0")],
    scene,
  )
}

fn failure(exit_code: Int, message: Str) -> CommandResult {
  CommandResult { exit_code, stderr: "prewarp: {message}\n" }
}

test "plan reports each color's peak" with scenarios {
  with_tool(() => {
    expect run_command("plan shift") == CommandResult { stdout: shift_report }
  })
}

test "a grid that's missing or malformed is explained" with scenarios {
  with_tool(() => {
    expect run_command("plan gone") == failure(2, "gone: no such file or folder")
    expect run_command("plan bad")
      == failure(2, "bad: line 2: expected 'cell WIDTH HEIGHT', with whole numbers from 1 to 32768")
  })
}
