// The text that tells a user how much buffering a grid takes.
import ./picture { Color, Extent, bytes_per_pixel }

pub fn peak_buffering(frame: Extent, peak_rows: fn(Color) -> Int) -> Text {
  var lines: List<Text> = [table_line("color", "peak rows", "bytes")], total = 0
  for color in Color.all {
    rows = peak_rows(color)
    lines.push(table_line(color.name, "{rows}", "{rows * frame.width}"))
    total += rows
  }

  percent = F64(100 * total) / F64(bytes_per_pixel * frame.height)
  lines.push(table_line("total", "{total}", "{total * frame.width}"))
  lines.push("{percent.to_fixed(2)}% of a {frame.width}x{frame.height} frame")
  lines.join("\n")
}

fn table_line(label: Str, rows: Str, bytes: Str) -> Text {
  "{label.pad_end(5)}  {rows.pad_start(9)}  {bytes.pad_start(10)}"
}
