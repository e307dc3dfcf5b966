// Completing a short last frame with --pad.
import server/scenarios { CommandResult, run_command, write_file }
import ../main {
  as_text, failure, frame, pace_options, shift_report, shifted_frame, warp_bytes, with_tool,
  write_grid,
}
import ../model
import ../samples { Sample, Slack }

test "--pad completes a frame from its last whole row" with scenarios {
  with_tool(() => {
    peaks = run_command("plan identity").stdout
    expect run_command("warp identity " + each("--pad", "--pad --pad"), input: "abcdef")
      == CommandResult {
        stdout: "abcdefabcdefabcdefabcdef",
        stderr: "warped 1 frame\n{peaks}padded 3 rows\n",
      }

    write_file("capture", "abcdefghijklmnopqrstuvwxABCDEFGHIJKLMNOPQRSTUV")
    expect run_command("warp identity capture --pad") == CommandResult {
      stdout: "abcdefghijklmnopqrstuvwxABCDEFGHIJKLMNOPQRMNOPQR",
      stderr: "warped 2 frames\n{peaks}padded 1 row\n",
    }
  })
}

test "added rows are warped and counted like any others" with scenarios {
  with_tool(() => {
    expect run_command("warp shift --pad --max-rows 3", input: "abcdefqrstuvZZ") == CommandResult {
      stdout: "ajsdmvqrstuvqr\u{0}tu\u{0}q9\u{0}t;\u{0}",
      stderr: "warped 1 frame\n{shift_report}padded 2 rows\n",
    }
  })
}

test "a row that's never sampled can still be repeated" with scenarios {
  with_tool(() => {
    write_file("bottom", "frame 1 4\ncell 1 4\n" + "0 3 0 3 0 3\n1 3 1 3 1 3\n".repeat(2))
    outcome = run_command("warp bottom --pad --max-rows 1", input: "abcdefghijklABCDEFG")
    expect outcome.exit_code == 0 and outcome.stdout == "jkljkljkljklDEFDEFDEFDEF"
    expect outcome.stderr.starts_with("warped 2 frames\n")
  })
}

test "the line on padding comes after the latency" with scenarios {
  with_tool(() => {
    outcome = run_command(
      "warp upside_down --pad --delay least --blanking 1 --refresh 100",
      input: "abcdefghijklABCDEF",
    )
    expect outcome.exit_code == 0 and outcome.stdout == "jklghidefabcDEFDEFDEFABC"
    expect outcome.stderr.ends_with("\nlatency 6000 us at 100 Hz\npadded 2 rows\n")
  })
}

test "wherever the input ends, --pad gives what the model's padded input would" (
  sample: Sample,
  slack: Slack?,
  cut: u16,
) with scenarios {
  options = pace_options(slack.map(it => it.pace(sample.grid())))
  capture = sample.capture(cut)
  with_tool(() => {
    write_grid(sample.grid())
    plain = warp_bytes(capture.input(), options)
    padded = warp_bytes(capture.input(), "{options} --pad")
    expect padded.stdout.starts_with(plain.stdout)

    if model.padded_frame(sample.grid(), capture.short_frame()) is some(last_frame) {
      whole = warp_bytes(capture.whole_frames.flatten() + last_frame, options)
      added = sample.height - capture.rows_received()
      expect padded == CommandResult {
        stdout: whole.stdout,
        stderr: "{whole.stderr}padded {added.with_noun("row")}\n",
      }
    } else {
      expect padded == plain
    }
  })
}

test "--pad changes nothing for empty input or whole frames" with scenarios {
  count = each(0, 1, 2)
  with_tool(() => {
    write_file("frames", "abcdefghijkl".repeat(count))
    outcome = run_command("warp upside_down frames --pad")
    expect outcome.exit_code == 0 and outcome.stdout == "jklghidefabc".repeat(count)
    expect outcome == run_command("warp upside_down frames")
  })
}

test "with no input, --pad adds nothing and no row is held" with scenarios {
  expected = """
    warped 0 frames
    color  peak rows       bytes
    red            0           0
    green          0           0
    blue           0           0
    total          0           0
    0.00% of a 2x4 frame

    """

  with_tool(() => {
    expect run_command("warp identity --pad") == CommandResult { stderr: expected }
  })
}

test "a frame with no whole row isn't padded, even from the frame before" with scenarios {
  (before, written) = each((frame[..0], shifted_frame[..0]), (frame[..], shifted_frame[..]))
  with_tool(() => {
    expect run_command("warp shift --pad" + each("", " --delay 4"), input: concat([before, "abcd"]))
      == CommandResult {
        ..failure(2, "the last frame has only 4 of its 24 bytes"),
        stdout: as_text(written),
      }
  })
}

test "one byte after a whole frame fails, with or without --pad" with scenarios {
  whole = "abcdefghijklmnopqrstuvwx"
  with_tool(() => {
    expect run_command("warp identity" + each("", " --pad"), input: whole + "A")
      == CommandResult { ..failure(2, "the last frame has only 1 of its 24 bytes"), stdout: whole }
  })
}

test "frames that are missing are explained with --pad too" with scenarios {
  with_tool(() => {
    expect run_command("warp identity gone --pad", input: "abcdef")
      == failure(2, "gone: no such file or folder")
  })
}
