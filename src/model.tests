// A slow, plain model of the program. It reads a grid's fields, and calls none of the program's
// code.
import ./grid { Grid }

// Returns where an output pixel samples a color, in 256ths of a pixel.
pub fn source_of(grid: Grid, color: Int, x: Int, y: Int) -> (Int, Int) {
  (cell_width, cell_height) = (grid.cell.width, grid.cell.height)
  columns = grid.frame.width.ceil_div(cell_width) + 1
  var sum_x = 0, sum_y = 0
  for row in y / cell_height..=y / cell_height + 1 {
    for column in x / cell_width..=x / cell_width + 1 {
      weight = (cell_width - (column * cell_width - x).abs())
        * (cell_height - (row * cell_height - y).abs())
      node = grid.nodes[row * columns + column][color]
      sum_x += weight * node.x
      sum_y += weight * node.y
    }
  }

  (nearest(sum_x, cell_width * cell_height), nearest(sum_y, cell_width * cell_height))
}

// Divides, and rounds a half upward.
fn nearest(dividend: Int, divisor: Int) -> Int { (2 * dividend + divisor).floor_div(2 * divisor) }

// A source pixel that has a share in an output pixel. The weights are in 65,536ths.
pub data Tap { column: Int, row: Int, weight: Int }

// A source pixel's weight falls from full, at the point itself, to nothing one pixel away.
pub fn taps(grid: Grid, color: Int, x: Int, y: Int) -> List<Tap> {
  (source_x, source_y) = source_of(grid, color, x, y)
  var found = List<Tap>()
  for row in 0..grid.frame.height {
    row_weight = 256 - (row * 256 - source_y).abs()
    if row_weight <= 0 { continue }
    for column in 0..grid.frame.width {
      weight = row_weight * (256 - (column * 256 - source_x).abs())
      if weight > 0 { found.push(Tap { column, row, weight }) }
    }
  }

  found
}

// Returns the source rows that each output row samples.
pub fn sampled_rows(grid: Grid, color: Int) -> List<Set<Int>> {
  List.filled_by(grid.frame.height, y => {
    var rows = Set<Int>()
    for x in 0..grid.frame.width { rows.extend(taps(grid, color, x, y).map(tap => tap.row)) }
    rows
  })
}

pub data Timeline { ready_after: List<Int>, peak_rows: [Int; 3] }

// Acts out a frame: after each source row, counts the rows that are still wanted, and then writes
// every output row that has all it needs.
pub fn timeline(grid: Grid) -> Timeline {
  wanted = List.filled_by(3, color => sampled_rows(grid, color))
  var ready_after = List<Int>(), peak_rows = [0, 0, 0]
  for newest in 0..grid.frame.height {
    for color in 0..3 {
      var still_wanted = Set<Int>()
      for rows in wanted[color][ready_after.size..] { still_wanted.add_all(rows) }
      peak_rows[color] = max(peak_rows[color], still_wanted.count(row => row <= newest))
    }

    for y in ready_after.size..grid.frame.height {
      if wanted.any(rows => rows[y].any(row => row > newest)) { break }
      ready_after.push(newest)
    }
  }

  Timeline { ready_after, peak_rows }
}

// Tries each delay, until no row is due before a source row that it samples has arrived.
pub fn least_delay(grid: Grid) -> Int {
  var delay = 0
  for color in 0..3 {
    for y, rows in sampled_rows(grid, color) {
      while rows.any(row => row > y + delay) { delay += 1 }
    }
  }

  delay
}

pub data PacedRun {
  written_before: List<Int>,  // for each source row of the run, how many rows were already out
  peak_rows: [Int; 3],
}

// Acts out some frames at a steady pace, a tick at a time.
pub fn paced_run(grid: Grid, delay: Int, blanking: Int, frames: Int) -> PacedRun {
  height = grid.frame.height
  wanted = List.filled_by(3, color => sampled_rows(grid, color))
  var held = List<(Int, Int, Int)>()  // color, frame and row
  var written = 0, written_before = List<Int>(), peak_rows = [0, 0, 0]
  for tick in 0..frames * (height + blanking) + delay {
    if scanned_at(tick, height, blanking, frames) is some((frame, row)) {
      written_before.push(written)
      for color in 0..3 {
        if wanted[color].any(rows => rows.has(row)) { held.push((color, frame, row)) }
      }
    }

    for color in 0..3 {
      peak_rows[color] = max(peak_rows[color], held.count(each => each.0 == color))
    }

    if scanned_at(tick - delay, height, blanking, frames) is some((shown, y)) {
      written += 1
      held.retain(((color, frame, row)) => {
        frame != shown or wanted[color][y + 1..].any(rows => rows.has(row))
      })
    }
  }

  PacedRun { written_before, peak_rows }
}

// Returns the frame and the row that a scan is on, some ticks after it began.
fn scanned_at(tick: Int, height: Int, blanking: Int, frames: Int) -> (Int, Int)? {
  for frame in 0..frames {
    row = tick - frame * (height + blanking)
    if 0 <= row < height { return (frame, row) }
  }

  none
}

// The schedule, without its header. A source row goes once no later output row samples it.
pub fn schedule(grid: Grid) -> Text {
  wanted = List.filled_by(3, color => sampled_rows(grid, color))
  var lines = List<Text>()
  for y, newest in timeline(grid).ready_after {
    discards = wanted.map(rows => {
      finished = rows[y].keys().filter(row => not rows[y + 1..].any(later => later.has(row)))
      finished.sorted().map(row => "{row}").join(" ")
    })

    lines.push("{y},{newest},{discards.join(",")}")
  }

  lines.join("\n")
}

// Warps a frame that's all in memory.
pub fn warp(grid: Grid, frame: [u8]) -> List<u8> {
  width = grid.frame.width
  List.filled_by(frame.size, at => {
    color = at % 3
    weighted = taps(grid, color, at / 3 % width, at / 3 / width)
      .sum(tap => tap.weight * frame[(tap.row * width + tap.column) * 3 + color])
    u8(nearest(weighted, 65_536))
  })
}

// Drops a row that arrived in part, and repeats the one before it until the frame is whole. Returns
// none if the frame has no whole row.
pub fn padded_frame(grid: Grid, arrived: [u8]) -> List<u8>? {
  row_size = 3 * grid.frame.width
  var frame = copy arrived[..arrived.size - arrived.size % row_size]
  if frame.is_empty() { return none }
  while frame.size < row_size * grid.frame.height { frame.extend(copy frame.last_items(row_size)) }
  frame
}
