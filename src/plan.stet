// Works out, from the grid alone, when each output row can be written and each source row
// discarded.
import ./grid { Grid }
import ./picture { Color, Length, Point }

// The last use of a source row that nothing samples. It comes before every output row.
const unused = -1

pub type Plan {
  pub readonly grid: Grid,
  pub readonly ready_after: List<Int>,  // for each output row, the source row that it waits for
  pub readonly colors: [ColorPlan; 3],
}

pub data ColorPlan {
  last_use: List<Int>,        // for each source row, the last output row that samples it
  discards: List<List<Int>>,  // for each output row, the source rows whose last use it is
  peak_rows: Int,             // the most source rows that have to be held at once
}

pub fn Plan.new(take grid: Grid) -> Plan {
  red = scan(grid, :red)
  green = scan(grid, :green)
  blue = scan(grid, :blue)
  ready_after = waits(red.deepest_row, green.deepest_row, blue.deepest_row)
  colors = [
    color_plan(red.last_use, ready_after),
    color_plan(green.last_use, ready_after),
    color_plan(blue.last_use, ready_after),
  ]

  Plan { grid, ready_after, colors }
}

pub fn Plan.peak_rows(self, color: Color) -> Int { @colors[Int(color)].peak_rows }

pub fn Plan.is_used(self, color: Color, row: Int) -> Bool {
  @colors[Int(color)].last_use[row] != unused
}

// Returns the source rows that can go once output row y has been written.
pub fn Plan.discards(self, color: Color, y: Int) -> [Int] { @colors[Int(color)].discards[y] }

// How one color's output rows use its source rows.
data Usage {
  deepest_row: List<Int>,  // for each output row, the last source row that it samples
  last_use: List<Int>,
}

// This visits every pixel. A bound from the cells' corners would be quicker, but it would count
// rows that are skipped, and those of points that lie beside the frame.
fn scan(grid: Grid, color: Color) -> Usage {
  var deepest_row = List<Int>(), last_use = List.filled(grid.frame.height, unused)
  for y in 0..grid.frame.height {
    deepest_row.push(mark_uses(edit last_use, grid.row_points(color, y), grid.frame.width, y))
  }

  Usage { deepest_row, last_use }
}

// Records that output row y uses the source rows that its points sample, and returns the last one.
fn mark_uses(edit last_use: [Int], points: [Point], width: Length, y: Int) -> Int {
  var deepest = unused
  for point in points {
    if point.right() < 0 or point.left() >= width { continue }
    for row in [point.top(), point.bottom()] {
      if 0 <= row < last_use.size {
        last_use[row] = y
        deepest = max(deepest, row)
      }
    }
  }

  deepest
}

// Rows go out whole and in order, so each waits for all of its colors and for the rows above it.
// Even a black row waits for source row 0, since until then there may be no frame at all.
fn waits(red: [Int], green: [Int], blue: [Int]) -> List<Int> {
  require green.size == red.size, blue.size == red.size

  var ready_after = List<Int>(), deepest = 0
  for y in 0..red.size {
    deepest = max(max(deepest, red[y]), max(green[y], blue[y]))
    ready_after.push(deepest)
  }

  ready_after
}

// A buffer is fullest just before a row is written, when it has each row that has arrived and is
// still to be used.
fn color_plan(take last_use: List<Int>, ready_after: [Int]) -> ColorPlan {
  var peak_rows = 0
  for y, newest in ready_after {
    peak_rows = max(peak_rows, last_use[..newest + 1].count(last => last >= y))
  }

  ColorPlan { discards: group_by_last_use(last_use), last_use, peak_rows }
}

fn group_by_last_use(last_use: [Int]) -> List<List<Int>> {
  var discards = List.filled(last_use.size, List<Int>())
  for row, last in last_use {
    if last != unused { discards[last].push(row) }
  }

  discards
}
