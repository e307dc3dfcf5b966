// Refusing a grid that needs more rows or a longer delay.
import server/scenarios { CommandResult, run_command }
import ../main { as_text, failure, frame, shift_report, shifted_frame, with_tool, write_grid }
import ../model
import ../picture { Color }
import ../samples { Sample }

fn exit_codes_within(limit: [Int]) -> List<Int> {
  rows = limit.map(count => "{count}").join(",")
  ["plan", "warp"].map(command => run_command("{command} grid --max-rows {rows}").exit_code)
}

test "a grid that needs too many rows is refused before any output" with scenarios {
  command = each("plan", "warp")
  (limit, needs) = each(
    ("2", "3 of red (limit 2), 3 of green (limit 2)"),
    ("2,3,1", "3 of red (limit 2)"),
    ("3,2,1", "3 of green (limit 2)"),
    ("3,3,0", "1 of blue (limit 0)"),
  )

  with_tool(() => {
    expect run_command("{command} shift --max-rows {limit}", input: frame)
      == failure(1, "the grid needs more rows than allowed: {needs}")
  })
}

test "a grid that just fits is accepted" with scenarios {
  limit = each("3", "3,3,1", "1 --max-rows 3")
  with_tool(() => {
    expect run_command("plan shift --max-rows {limit}") == CommandResult { stdout: shift_report }
    expect run_command("warp shift --max-rows {limit}", input: frame)
      == CommandResult { stdout: as_text(shifted_frame), stderr: "warped 1 frame\n{shift_report}" }
  })
}

test "a color that samples nothing fits a limit of 0" with scenarios {
  expected = """
    color  peak rows       bytes
    red            2           2
    green          2           2
    blue           0           0
    total          4           4
    33.33% of a 1x4 frame

    """

  with_tool(() => {
    expect run_command("plan sparse --max-rows 0 --max-rows 2,2,0")
      == CommandResult { stdout: expected }
  })
}

test "the model's peaks are the lowest limit that's accepted" (sample: Sample, color: Color)
    with scenarios {
  with_tool(() => {
    var limit = model.timeline(sample.grid()).peak_rows
    write_grid(sample.grid())
    expect exit_codes_within(limit) == [0, 0]

    limit[Int(color)] -= 1
    if limit[Int(color)] >= 0 { expect exit_codes_within(limit) == [1, 1] }
  })
}

test "at a pace, the limit is on the peaks of an endless run" with scenarios {
  with_tool(() => {
    expect run_command(
      "warp mixed --delay least --blanking 2 --max-rows 1,4,4",
      input: "Aa0Bb1Cc2Dd3",
    ) == failure(1, "the grid needs more rows than allowed: 2 of red (limit 1)")

    outcome = run_command(
      "warp mixed --delay least --max-rows 2,4,4",
      input: "Aa0Bb1Cc2Dd3Ww6Xx7Yy8Zz9Kk4Ll5Mm4Nn5",
    )
    expect outcome.exit_code == 0 and outcome.stdout == "Ad0Ac1Ab2Aa3Wz6Wy7Wx8Ww9Kn4Km5Kl4Kk5"
  })
}

test "a delay that's too short or too long is refused before the rows are" with scenarios {
  command = each("plan", "warp")
  with_tool(() => {
    expect run_command("{command} shift --delay 1 --max-rows 0", input: frame)
      == failure(1, "the grid needs a delay of at least 2")
    expect run_command("{command} shift --delay 5 --max-rows 0", input: frame)
      == failure(2, "--delay can't be above the frame's height, which is 4")
  })
}
