// Works out, from the grid alone, when each output row can be written and each source row
// discarded.
import ./grid { Grid }
import ./picture { Color, Length, Point }
import ./whole_frame { position_of, samples_row, touches_row }

// The last use of a source row that nothing samples. It comes before every output row.
const unused = -1

pub type Plan {
  pub readonly grid: Grid,
  pub readonly ready_after: List<Int>,  // for each output row, the source row that it waits for
  pub readonly colors: [ColorPlan; 3],
}
  claim are_earliest_writes(@ready_after, @grid)
  claim every color: Color { are_last_uses(@colors[Int(color)].last_use, @grid, color) }
  claim every color: Color { @colors[Int(color)].is_consistent(@ready_after) }

pub data ColorPlan {
  last_use: List<Int>,        // for each source row, the last output row that samples it
  discards: List<List<Int>>,  // for each output row, the source rows whose last use it is
  peak_rows: Int,             // the most source rows that have to be held at once
}

// Each output row waits for every source row that it samples, and for nothing else but its turn.
pub spec fn are_earliest_writes(ready_after: [Int], grid: Grid) -> Bool {
  ready_after.size == grid.frame.height and every y, newest in ready_after {
    previous = if y == 0 { 0 } else { ready_after[y - 1] }
    0 <= previous <= newest < grid.frame.height
      and (every color: Color { samples_nothing_past(newest, grid, color, y) })
      and (newest == previous or any color: Color { samples_row(grid, color, y, newest) })
  }
}

pub spec fn samples_nothing_past(deepest: Int, grid: Grid, color: Color, y: Int) -> Bool {
  every row in 0..grid.frame.height {
    if samples_row(grid, color, y, row) { row <= deepest }
  }
}

// Each source row is sampled at its last use, and never after it.
pub spec fn are_last_uses(last_use: [Int], grid: Grid, color: Color) -> Bool {
  are_last_uses_before(grid.frame.height, last_use, grid, color)
}

spec fn are_last_uses_before(end: Int, last_use: [Int], grid: Grid, color: Color) -> Bool {
  last_use.size == grid.frame.height and every row, last in last_use {
    unused <= last < end
      and (last == unused or samples_row(grid, color, last, row))
      and every y in 0..end {
        if samples_row(grid, color, y, row) { y <= last }
      }
  }
}

// The discards and the peak are the ones that follow from the last uses.
pub spec fn ColorPlan.is_consistent(self, ready_after: [Int]) -> Bool {
  are_grouped(@discards, @last_use, @last_use.size)
    and (every y, newest in ready_after { rows_wanted(@last_use, newest + 1, y) <= @peak_rows })
    and any y, newest in ready_after { rows_wanted(@last_use, newest + 1, y) == @peak_rows }
}

// How many of the source rows that have been read are still to be used, once some output rows are
// written.
pub spec fn rows_wanted(last_use: [Int], rows_read: Int, rows_written: Int) -> Int {
  last_use[..rows_read.clamp(0, last_use.size)].count(last => last >= rows_written)
}

// Each source row before the end is listed once, under its last use.
pub spec fn are_grouped(discards: [List<Int>], last_use: [Int], end: Int) -> Bool {
  end <= last_use.size and discards.size == last_use.size and every y, rows in discards {
    rows == range_list(0, end).filter(row => last_use.get(row) == y)
  }
}

pub fn Plan.new(take grid: Grid) -> Plan {
  claim result.grid == old grid
  claim terminates

  red = scan(grid, :red)
  green = scan(grid, :green)
  blue = scan(grid, :blue)
  ready_after = waits(red.deepest_row, green.deepest_row, blue.deepest_row)

  colors = [
    color_plan(red.last_use, ready_after),
    color_plan(green.last_use, ready_after),
    color_plan(blue.last_use, ready_after),
  ]

  Plan { grid, ready_after, colors }
}

pub fn Plan.peak_rows(self, color: Color) -> Int {
  // No fewer would do: at some point, this many rows are all still wanted.
  claim any y, newest in @ready_after {
    result == rows_wanted(@colors[Int(color)].last_use, newest + 1, y)
  }

  @colors[Int(color)].peak_rows
}

pub fn Plan.peaks(self) -> [Int; 3] {
  claim every color: Color { result[Int(color)] == @peak_rows(color) }

  [@peak_rows(:red), @peak_rows(:green), @peak_rows(:blue)]
}

// How many output rows can be written once some source rows have been read.
pub spec fn Plan.rows_ready(self, rows_read: Int) -> Int {
  opaque

  claim result >= 0
  claim if rows_read == 0 { result == 0 }
  claim if rows_read == @grid.frame.height { result == rows_read }

  @ready_after.count(newest => newest < rows_read)
}

pub spec fn Plan.last_use(self, color: Color, row: Int) -> Int {
  @colors[Int(color)].last_use.get(row) else unused
}

pub fn Plan.is_used(self, color: Color, row: Int) -> Bool {
  require 0 <= row < @grid.frame.height

  @colors[Int(color)].last_use[row] != unused
}

// Returns the source rows that can go once output row y has been written.
pub fn Plan.discards(self, color: Color, y: Int) -> [Int] {
  require 0 <= y < @grid.frame.height

  @colors[Int(color)].discards[y]
}

// How one color's output rows use its source rows.
data Usage {
  deepest_row: List<Int>,  // for each output row, the last source row that it samples
  last_use: List<Int>,
}

// This visits every pixel. A bound from the cells' corners would be quicker, but it would count
// rows that are skipped, and those of points that lie beside the frame.
fn scan(grid: Grid, color: Color) -> Usage {
  claim are_last_uses(result.last_use, grid, color)
  claim result.deepest_row.size == grid.frame.height
    and are_deepest(result.deepest_row, grid, color)

  var deepest_row = List<Int>(), last_use = List.filled(grid.frame.height, unused)
  for y in 0..grid.frame.height {
    // Output rows are visited in order, so a later use overwrites an earlier one.
    invariant are_last_uses_before(y, last_use, grid, color)

    points = grid.row_points(color, y)
    prove every row in 0..grid.frame.height {
      samples_row(grid, color, y, row) == any_touches(points, grid.frame.width, row)
    }

    deepest_row.push(mark_uses(edit last_use, points, grid.frame.width, y))
  }

  Usage { deepest_row, last_use }
}

spec fn are_deepest(deepest_row: [Int], grid: Grid, color: Color) -> Bool {
  every y, deepest in deepest_row {
    deepest < grid.frame.height
      and (deepest == unused or samples_row(grid, color, y, deepest))
      and samples_nothing_past(deepest, grid, color, y)
  }
}

spec fn any_touches(points: [Point], width: Int, row: Int) -> Bool {
  any point in points { touches_row(position_of(point), width, row) }
}

// Records that output row y uses the source rows that its points sample, and returns the last one.
fn mark_uses(edit last_use: [Int], points: [Point], width: Length, y: Int) -> Int {
  claim every row, last in last_use {
    if any_touches(points, width, row) {
      last == y and row <= result
    } else {
      last == (old last_use)[row]
    }
  }

  claim result == unused or (0 <= result < last_use.size and any_touches(points, width, result))

  var deepest = unused
  for point in points {
    if point.right() < 0 or point.left() >= width { continue }
    for row in [point.top(), point.bottom()] {
      if 0 <= row < last_use.size {
        last_use[row] = y
        deepest = max(deepest, row)
      }
    }
  }

  deepest
}

// Rows go out whole and in order, so each waits for all of its colors and for the rows above it.
// Even a black row waits for source row 0, since until then there may be no frame at all.
fn waits(red: [Int], green: [Int], blue: [Int]) -> List<Int> {
  require green.size == red.size, blue.size == red.size
  claim result.size == red.size
  claim every y, newest in result {
    newest == max(max(if y == 0 { 0 } else { result[y - 1] }, red[y]), max(green[y], blue[y]))
  }

  var ready_after = List<Int>(), deepest = 0
  for y in 0..red.size {
    deepest = max(max(deepest, red[y]), max(green[y], blue[y]))
    ready_after.push(deepest)
  }

  ready_after
}

// A buffer is fullest just before a row is written, when it has each row that has arrived and is
// still to be used.
fn color_plan(take last_use: List<Int>, ready_after: [Int]) -> ColorPlan {
  proved require ready_after.size > 0, every newest in ready_after { 0 <= newest < last_use.size }
  proved require every last in last_use { unused <= last < last_use.size }
  claim result.last_use == old last_use and result.is_consistent(ready_after)

  var peak_rows = 0
  spec var peak_at = 0
  for y, newest in ready_after {
    invariant peak_rows
      == if y == 0 { 0 } else { rows_wanted(last_use, ready_after[peak_at] + 1, peak_at) }

    held = last_use[..newest + 1].count(last => last >= y)
    spec peak_at = if held >= peak_rows { y } else { peak_at }
    peak_rows = max(peak_rows, held)
  }

  ColorPlan { discards: group_by_last_use(last_use), last_use, peak_rows }
}

fn group_by_last_use(last_use: [Int]) -> List<List<Int>> {
  proved require every last in last_use { unused <= last < last_use.size }
  claim are_grouped(result, last_use, last_use.size)

  var discards = List.filled(last_use.size, List<Int>())
  for row, last in last_use {
    invariant are_grouped(discards, last_use, row)  // The rows above this one are done.

    if last != unused { discards[last].push(row) }
  }

  discards
}
