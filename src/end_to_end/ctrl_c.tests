// Ctrl-C and other signals. test/signals.py sends real ones.
import tasks
import unix { SignalKind }
import server/scenarios { CommandResult, HostProcess, run_command, start_command }
import ../main { failure, frame, pace_options, result_of, warp_bytes, with_tool, write_grid }
import ../samples { Sample, Slack, identity_grid }

// Starts warp on a pipe that stays open, gives it some input, and presses Ctrl-C.
fn interrupted_warp(options: Str, input: [u8]) -> HostProcess {
  process = start_command("warp grid {options}")
  process.type_bytes(input)
  _ = tasks.sleep(1s)
  process.signal(:int)
  process
}

test "after Ctrl-C, --pad takes what the capture still writes, and pads it" with scenarios {
  with_tool(() => {
    write_grid(identity_grid(2, 4))
    process = interrupted_warp("--pad", "abcdefgh")
    process.type_bytes("ijkl")
    process.close_input()
    expect result_of(process) == CommandResult {
      stdout: "abcdefghijklghijklghijkl",
      stderr: "warped 1 frame\n{run_command("plan grid").stdout}padded 2 rows\n",
    }
  })
}

test "after Ctrl-C, a frame with no whole row fails as usual" with scenarios {
  with_tool(() => {
    write_grid(identity_grid(2, 4))
    process = interrupted_warp("--pad", "abcd")
    process.close_input()
    expect result_of(process) == failure(2, "the last frame has only 4 of its 24 bytes")
  })
}

test "wherever it comes, one Ctrl-C changes nothing for --pad on a pipe" (
  sample: Sample,
  slack: Slack?,
  cut: u16,
  press: u16,
  is_slow_to_stop: Bool,
) with scenarios {
  options = pace_options(slack.map(it => it.pace(sample.grid()))) + " --pad"
  input = sample.capture(cut).input()
  pressed_at = Int(press) % (input.size + 1)
  with_tool(() => {
    write_grid(sample.grid())
    process = interrupted_warp(options, input[..pressed_at])
    if is_slow_to_stop { _ = tasks.sleep(24h) }
    process.type_bytes(input[pressed_at..])
    process.close_input()
    expect result_of(process) == warp_bytes(input, options)
  })
}

test "the second Ctrl-C stops warp with --pad, and the first does without it" with scenarios {
  pad = each(false, true)
  with_tool(() => {
    write_grid(identity_grid(2, 4))
    process = interrupted_warp(if pad { "--pad" } else { "" }, "abcdef")
    if pad {
      expect process.wait_for_exit(1s) is none
      process.signal(:int)
    }

    expect result_of(process) == CommandResult { exit_code: 130, stdout: "abcdef" }
  })
}

test "after Ctrl-C, other signals stop warp --pad, with nothing padded or reported" with scenarios {
  (signal, exit_code) = each((SignalKind.hup, 129), (SignalKind.quit, 131), (SignalKind.term, 143))
  with_tool(() => {
    write_grid(identity_grid(2, 4))
    process = interrupted_warp("--pad", "abcdef")
    process.signal(signal)
    expect result_of(process) == CommandResult { exit_code, stdout: "abcdef" }
  })
}
