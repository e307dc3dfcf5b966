// All the wording of the reports and the schedule. No text here ends with a line break, which is
// left to the code that prints it.
import ./filter { Totals }
import ./picture { Color, Extent, Length, bytes_per_pixel }
import ./plan { Plan }

// Returns plan's report: the peaks, and then any delay and latency.
pub fn summary(plan: Plan, peaks: [Int; 3]) -> Text {
  proved require every rows in peaks { 0 <= rows <= 2 * plan.grid.frame.height }
  claim result.starts_with(peak_buffering(plan.grid.frame, peaks))

  var text = peak_buffering(plan.grid.frame, peaks)
  if plan.pace is some(pace) {
    text += "\ndelay {pace.delay} (least {plan.least_delay()}), blanking {pace.blanking}"
    if pace.refresh is some(refresh) {
      text += "\nlatency {pace.latency(plan.grid.frame.height, refresh)} us at {refresh} Hz"
    }
  }

  text
}

// Returns warp's report, which is the summary between the counts of frames and of any added rows.
pub fn after_warp(plan: Plan, peaks: [Int; 3], totals: Totals) -> Text {
  proved require every rows in peaks { 0 <= rows <= 2 * plan.grid.frame.height }
  claim summary(plan, peaks) called and summary.calls.size == 1
  claim any summary returned text {
    result.ends_with(
      if totals.added_rows == 0 { text } else { "{text}\n{added_rows_line(totals.added_rows)}" }
    )
  }

  var text = "warped {totals.frames.with_noun("frame", "frames")}\n{summary(plan, peaks)}"
  if totals.added_rows != 0 { text += "\n{added_rows_line(totals.added_rows)}" }
  text
}

// This can't use with_noun, which would put commas in the count.
table added_rows_line(added_rows: Int) -> Text {
  1    => "padded 1 row"
  else => "padded {added_rows} rows"
}

expect added_rows_line(1079) == "padded 1079 rows"

fn peak_buffering(frame: Extent, peaks: [Int; 3]) -> Text {
  proved require every rows in peaks { 0 <= rows <= 2 * frame.height }
  claim result.ends_with(
    "\n{percentage(peaks.sum(), frame.height)}% of a {frame.width}x{frame.height} frame"
  )

  var lines: List<Text> = [table_line("color", "peak rows", "bytes")]
  for color in Color.all {
    rows = peaks[Int(color)]
    lines.push(table_line(color.name, "{rows}", "{rows * frame.width}"))
  }

  total = peaks.sum()
  lines.push(table_line("total", "{total}", "{total * frame.width}"))
  lines.join("\n") + "\n{percentage(total, frame.height)}% of a {frame.width}x{frame.height} frame"
}

// Returns what share of a frame these rows are, where each is a row of one color.
fn percentage(rows: Size, height: Length) -> Text {
  proved require rows <= 2 * bytes_per_pixel * height

  // It's the nearest hundredth to the exact percentage, and a half goes up.
  claim every nearest: Int {
    if (2 * nearest - 1) * 3 * height <= 2 * rows * 10_000 < (2 * nearest + 1) * 3 * height {
      result == "{nearest / 100}.{(nearest % 100).zero_pad(2)}"
    }
  }

  frame_rows = bytes_per_pixel * height
  hundredths = (rows * 10_000 + frame_rows / 2) / frame_rows
  "{hundredths / 100}.{(hundredths % 100).zero_pad(2)}"
}

fn table_line(label: Str, rows: Str, bytes: Str) -> Text {
  "{label.pad_end(5)}  {rows.pad_start(9)}  {bytes.pad_start(10)}"
}

// Returns CSV with a line for each output row. A cell with several rows has spaces between them.
pub fn schedule(plan: Plan) -> Text {
  clock = if plan.pace is none { "after_source_row" } else { "tick" }
  var text = "output_row,{clock},discard_red,discard_green,discard_blue"
  for y, tick in plan.due {
    text += "\n{y},{tick}"
    for color in Color.all {
      text += "," + plan.discards(color, y).map(row => "{row}").join(" ")
    }
  }

  text
}
