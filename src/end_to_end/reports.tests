// Both commands' reports, and the schedule.
import server/scenarios { CommandResult, run_command, write_file }
import ../main {
  as_text, expect_peaks, frame, pace_options, shift_report, shifted_frame, with_tool, write_grid,
}
import ../model
import ../pace { Pace }
import ../samples { Sample, Slack, identity_grid, one_cell_grid, pixel }

test "plan reports each color's peak" with scenarios {
  with_tool(() => {
    expect run_command("plan shift") == CommandResult { stdout: shift_report }
  })
}

test "both commands report the model's peaks" (sample: Sample) with scenarios {
  with_tool(() => {
    write_grid(sample.grid())
    planned = run_command("plan grid").stdout
    expect_peaks(planned, model.timeline(sample.grid()).peak_rows, sample.width)
    expect run_command("warp grid", input: sample.frames(1)[0]).stderr
      == "warped 1 frame\n{planned}"
  })
}

test "a paced plan counts the rows of two frames, and reports its delay" with scenarios {
  expected = """
    color  peak rows       bytes
    red            2           2
    green          5           5
    blue           5           5
    total         12          12
    100.00% of a 1x4 frame
    delay 4 (least 3), blanking 0

    """

  with_tool(() => {
    expect run_command("plan mixed --delay 4") == CommandResult { stdout: expected }
    expect run_command("plan shift --delay least --blanking 32768")
      == CommandResult { stdout: shift_report + "delay 2 (least 2), blanking 32768\n" }
  })
}

test "paced peaks may exceed a frame" with scenarios {
  with_tool(() => {
    write_grid(identity_grid(1, 1))
    expect run_command("plan grid --delay 1").stdout.contains("\n200.00% of a 1x1 frame\n")
  })
}

test "at a pace, both commands report the model's peaks" (sample: Sample, slack: Slack)
    with scenarios {
  grid = sample.grid()
  pace = slack.pace(grid)
  Pace { delay, blanking, .. } = pace
  options = pace_options(pace)
  frames = sample.frames(2)
  with_tool(() => {
    write_grid(grid)
    planned = run_command("plan grid {options}").stdout
    expect_peaks(planned, model.paced_run(grid, delay, blanking, 3).peak_rows, sample.width)
    expect planned.lines()[6..]
      == ["delay {delay} (least {model.least_delay(grid)}), blanking {blanking}"]
    expect run_command("warp grid {options}", input: frames[0] + frames[1]).stderr
      == "warped 2 frames\n{planned}"

    alone = run_command("warp grid {options}", input: frames[0]).stderr
    expect_peaks(alone, model.paced_run(grid, delay, blanking, 1).peak_rows, sample.width)
  })
}

test "a refresh rate adds the latency to both reports" with scenarios {
  options = "shift --delay least --blanking 1 --refresh 90"
  expected = shift_report + "delay 2 (least 2), blanking 1\nlatency 4444 us at 90 Hz\n"
  with_tool(() => {
    expect run_command("plan {options}") == CommandResult { stdout: expected }
    expect run_command("warp {options}", input: frame)
      == CommandResult { stdout: as_text(shifted_frame), stderr: "warped 1 frame\n{expected}" }
  })
}

test "a half goes up in plan's percentage" with scenarios {
  (width, height, blue_shift, options, percent) = each(
    (1, 4000, 0, " --delay 2", "0.08"),
    (1, 4000, 3, "", "0.08"),
    (1, 800, 0, "", "0.13"),
    (1, 4001, 0, " --delay 2", "0.07"),
    (2, 4000, 0, " --delay 40", "1.03"),
    (1, 20_000, 0, " --delay 200", "1.01"),
  )

  with_tool(() => {
    write_grid(
      one_cell_grid(width, height, (color, x, y) => pixel(x, y + [0, 0, blue_shift][color]))
    )
    outcome = run_command("plan grid{options}")
    expect outcome.exit_code == 0
    expect outcome.stdout.lines()[5] == "{percent}% of a {width}x{height} frame"
  })
}

test "a half goes up in warp's percentage" with scenarios {
  with_tool(() => {
    write_grid(identity_grid(1, 4000))
    outcome = run_command("warp grid --pad --delay 2", input: "abc")
    expect outcome.exit_code == 0 and outcome.stdout == "abc".repeat(4000)
    expect outcome.stderr.lines()[6] == "0.08% of a 1x4000 frame"
  })
}

test "the schedule says when each row is written and discarded" with scenarios {
  header = "output_row,after_source_row,discard_red,discard_green,discard_blue\n"
  with_tool(() => {
    expect run_command("plan shift --schedule")
      == CommandResult { stdout: header + "0,2,0,0,2\n1,3,1,1,3\n2,3,2,2,\n3,3,3,3,\n" }

    write_file("middle", "frame 1 2\ncell 1 2\n" + "0 0.5  0 0  0 1\n".repeat(4))
    expect run_command("plan middle --schedule").stdout == header + "0,1,,,\n1,1,0 1,0,1\n"
  })
}

test "the schedule leaves out the rows that a color never samples" with scenarios {
  header = "output_row,after_source_row,discard_red,discard_green,discard_blue\n"
  with_tool(() => {
    expect run_command("plan sparse --schedule")
      == CommandResult { stdout: header + "0,2,0,,\n1,2,2,,\n2,2,,,\n3,2,,1 2,\n" }
  })
}

test "a paced schedule gives each row's tick" with scenarios {
  header = "output_row,tick,discard_red,discard_green,discard_blue\n"
  with_tool(() => {
    expect run_command("plan shift --delay 3 --schedule" + each("", " --blanking 7 --refresh 90"))
      == CommandResult { stdout: header + "0,3,0,0,2\n1,4,1,1,3\n2,5,2,2,\n3,6,3,3,\n" }
  })
}

test "the schedule matches the model's" (sample: Sample) with scenarios {
  with_tool(() => {
    write_grid(sample.grid())
    expect run_command("plan grid --schedule").stdout.lines()[1..].join("\n")
      == model.schedule(sample.grid())
  })
}
