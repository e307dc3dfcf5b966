// The warp command, once its grid is planned: it opens the frames, warps them and reports.
must not panic

import io
import ./failure { Failure, Problem, bad_input }
import ./filter
import ./padding { is_padded, rows_to_add }
import ./picture { Color }
import ./plan { Plan }
import ./report
import ./signals
import ./stream { Stream }
import ./whole_frame { frame_bytes, warped_frames }

pub fn run(take plan: Plan, frames: Path?, pad: Bool) {
  // A closure would copy a plan that it captured, and its whole grid.
  var handed_over = some(plan)
  signals.around_warp(frames, pad, () => {
    if handed_over.take() is some(taken) { warp(taken, frames, pad) }
  })
}

fn warp(take plan: Plan, frames: Path?, pad: Bool) {
  spec grid = old plan.grid
  claim never uses files except [files.read]
  claim io.reader_or_stdin(frames) called and io.reader_or_stdin.calls.size <= 1
  claim never fails Failure { problem: :too_many_rows | :short_delay, .. }

  // The output is every row of every frame, warped, once and in order, and nothing else.
  claim every contents: List<u8> {
    if (succeeds or is_report_lost())
        and is_input(contents)
        and not (pad and rows_to_add(grid, contents) > 0) {
      contents.size % frame_bytes(grid) == 0
        and io.printed() == warped_frames(grid, contents, contents.size / frame_bytes(grid))
    }
  }

  // If rows are added, it's the same as if they had been in the input.
  claim every contents: List<u8> {
    every padded: List<u8> {
      if (succeeds or is_report_lost())
          and is_input(contents)
          and pad
          and is_padded(grid, contents, padded) {
        padded.size % frame_bytes(grid) == 0
          and io.printed() == warped_frames(grid, padded, padded.size / frame_bytes(grid))
      }
    }
  }

  // Only a short frame that isn't padded is refused, and it just costs the rows that weren't due.
  claim if succeeds { not has_io_failed() }
  claim every contents: List<u8> {
    succeeds
      or has_io_failed()
      or not is_input(contents)
      or (contents.size % frame_bytes(grid) != 0
        and not (pad and rows_to_add(grid, contents) > 0)
        and io.printed() == filter.ready_output(old plan, contents))
  }

  // The peaks that are measured and reported are never above the planned ones. They're equal after
  // one frame, or at a steady pace after two.
  claim before report.summary(_, peaks) {
    every color: Color { peaks[Int(color)] <= (old plan).peak_rows(color) }
  }

  claim before report.summary(reported, peaks) {
    reported == old plan
      and (peaks == reported.peaks()
        or any filter.warp_frames returned totals { totals.frames < reported.frames_to_peak() })
  }

  // They're the same for the same number of frames, whether or not the last was padded.
  claim before report.summary(reported, peaks) {
    any filter.warp_frames returned totals {
      every color: Color {
        peaks[Int(color)] == reported.peak_after(color, totals.frames)
      }
    }
  }

  claim before report.after_warp(_, _, totals) { filter.warp_frames returned totals }
  claim after report.after_warp returned text { print_report(text) called }
  claim never uses report.summary except [report.after_warp]
  claim report.summary.calls.size == Int(succeeds or is_report_lost())

  var stream = Stream(plan)
  var input = io.reader_or_stdin(frames) catch e { fail bad_input("{e.unquoted()}") }
  totals = filter.warp_frames(edit stream, edit input, pad) catch e { fail explain(e) }

  print_report(report.after_warp(stream.plan, stream.peaks, totals))
}

// The report is part of the output, so it can't go by io.print_error, which ignores a failure.
fn print_report(text: Str) {
  claim fails == is_report_lost()
  claim any Stderr.write(bytes) returned _ { bytes == "{text}\n".bytes }

  if Stderr.write("{text}\n") is :failed(reason) {
    fail incomplete(:lost_output, io.Error { path: "standard error", reason })
  }
}

// Whether these are the bytes of the file or the standard input that was opened.
spec fn is_input(contents: [u8]) -> Bool {
  any io.reader_or_stdin returned input { io.holds(input.name, contents) }
}

spec fn has_io_failed() -> Bool {
  io.reader_or_stdin failed _
    or io.Reader.fill failed _
    or Stdout.flush returned :failed(_)
    or is_report_lost()
}

spec fn is_report_lost() -> Bool { Stderr.write returned :failed(_) }

fn explain(stopped: filter.Stopped) -> Failure {
  match stopped {
    :unreadable(e) => bad_input(e.unquoted())
    :cut_short(received, size) =>
      bad_input("the last frame has only {received} of its {size} bytes")
    :unwritable(e) => incomplete(if e.reason is :closed { :closed_output } else { :lost_output }, e)
  }
}

fn incomplete(problem: Problem, cause: io.Error) -> Failure {
  Failure { problem, message: "the output is incomplete: {cause.unquoted()}" }
}
