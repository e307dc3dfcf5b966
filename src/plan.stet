// Works out, from the grid and any pace, when each output row is written and each source row
// discarded. Time counts in ticks from a frame's start, and source row r arrives at tick r.
part proofs/plan

import ./grid { Grid }
import ./pace { Pace }
import ./picture { Color, Length, Point }
import ./whole_frame { position_of, samples_row, touches_row }

// Each of these comes before every real row or tick, so it needs no special case in a comparison.
const unused = -1   // the last use of a source row that nothing samples
const no_tick = -1  // the tick of that last use
const no_row = -1   // the deepest source row of an output row that samples none

pub type Plan {
  pub readonly grid: Grid,
  pub readonly ready_after: List<Int>,  // for each output row, the source row that it waits for
  pub readonly pace: Pace?,
  pub readonly due: List<Int>,  // for each output row, the tick at which it's written
  pub readonly colors: [ColorPlan; 3],
}
  claim are_earliest_writes(@ready_after, @grid)
  claim are_due_ticks(@due, @ready_after, @pace)
  claim every color: Color { are_last_uses(@colors[Int(color)].last_use, @grid, color) }
  claim every color: Color { @colors[Int(color)].is_consistent(@due, @period()) }

pub data ColorPlan {
  last_use: List<Int>,        // for each source row, the last output row that samples it
  discards: List<List<Int>>,  // for each output row, the source rows whose last use it is
  peak_rows: Int,             // the most source rows that have to be held at once
}

// Each output row waits for every source row that it samples, and for nothing else but its turn.
pub spec fn are_earliest_writes(ready_after: [Int], grid: Grid) -> Bool {
  ready_after.size == grid.frame.height and every y, newest in ready_after {
    previous = if y == 0 { 0 } else { ready_after[y - 1] }
    0 <= previous <= newest < grid.frame.height
      and (every color: Color { samples_nothing_past(newest, grid, color, y) })
      and (newest == previous or any color: Color { samples_row(grid, color, y, newest) })
  }
}

// A row is due at its turn in the pace, or else as soon as it's ready, but never before that.
pub spec fn are_due_ticks(due: [Int], ready_after: [Int], pace: Pace?) -> Bool {
  due.size == ready_after.size and every y, tick in due {
    ready_after[y] <= tick <= y + due.size
      and tick == if pace is some(steady) { y + steady.delay } else { ready_after[y] }
  }
}

// Whether no output row would be due before a source row that it samples has arrived.
pub spec fn is_enough_delay(delay: Int, grid: Grid) -> Bool {
  every y in 0..grid.frame.height {
    every color: Color { samples_nothing_past(y + delay, grid, color, y) }
  }
}

// Whether this delay and every longer one is enough, and no shorter one is.
pub spec fn is_least_delay(least: Int, grid: Grid) -> Bool {
  least >= 0 and every delay: Size { is_enough_delay(delay, grid) == (delay >= least) }
}

pub spec fn samples_nothing_past(deepest: Int, grid: Grid, color: Color, y: Int) -> Bool {
  every row in 0..grid.frame.height {
    if samples_row(grid, color, y, row) { row <= deepest }
  }
}

// Each source row is sampled at its last use, and never after it.
pub spec fn are_last_uses(last_use: [Int], grid: Grid, color: Color) -> Bool {
  are_last_uses_before(grid.frame.height, last_use, grid, color)
}

spec fn are_last_uses_before(end: Int, last_use: [Int], grid: Grid, color: Color) -> Bool {
  last_use.size == grid.frame.height and every row, last in last_use {
    unused <= last < end
      and (last == unused or samples_row(grid, color, last, row))
      and every y in 0..end {
        if samples_row(grid, color, y, row) { y <= last }
      }
  }
}

// The discards and the peak are the ones that follow from the last uses.
pub spec fn ColorPlan.is_consistent(self, due: [Int], period: Int) -> Bool {
  are_grouped(@discards, @last_use, @last_use.size)
    and is_peak(@peak_rows, ticks_of(@last_use, due), period)
}

// For each source row, the tick of its last use.
pub spec fn ticks_of(last_use: [Int], due: [Int]) -> [Int] {
  last_use.map(y => due.get(y) else no_tick)
}

// The count only rises as a source row arrives, so those are the ticks that matter.
pub spec fn is_peak(peak_rows: Int, last_tick: [Int], period: Int) -> Bool {
  (every tick in 0..last_tick.size { rows_in_run(last_tick, period, tick) <= peak_rows })
    and any tick in 0..last_tick.size { rows_in_run(last_tick, period, tick) == peak_rows }
}

// In a run of frames, the rows of the frame before count too. Any older one is already out.
pub spec fn rows_in_run(last_tick: [Int], period: Int, tick: Int) -> Int {
  rows_in_frame(last_tick, tick) + rows_in_frame(last_tick, period + tick)
}

// How many of a frame's source rows have arrived by a tick, and are used in it or later.
pub spec fn rows_in_frame(last_tick: [Int], tick: Int) -> Int {
  last_tick[..(tick + 1).clamp(0, last_tick.size)].count(last => last >= tick)
}

// Each source row before the end is listed once, under its last use.
pub spec fn are_grouped(discards: [List<Int>], last_use: [Int], end: Int) -> Bool {
  end <= last_use.size and discards.size == last_use.size and every y, rows in discards {
    rows == range_list(0, end).filter(row => last_use.get(row) == y)
  }
}

pub fn Plan.new(take grid: Grid) -> Plan {
  claim result.grid == old grid and result.pace is none
  claim terminates

  red = scan(grid, :red)
  green = scan(grid, :green)
  blue = scan(grid, :blue)
  ready_after = waits(red.deepest_row, green.deepest_row, blue.deepest_row)

  colors = [
    color_plan(red.last_use, ready_after, grid.frame.height),
    color_plan(green.last_use, ready_after, grid.frame.height),
    color_plan(blue.last_use, ready_after, grid.frame.height),
  ]

  Plan { grid, ready_after, pace: none, due: ready_after, colors }
}

// Returns the plan of the same grid for a panel that scans steadily.
pub fn Plan.at_pace(take self, pace: Pace) -> Plan {
  proved require @least_delay() <= pace.delay <= @grid.frame.height
  claim result.grid == old @grid and result.pace == pace
  claim terminates

  due = List.filled_by(@grid.frame.height, y => y + pace.delay)
  period = @grid.frame.height + pace.blanking
  colors = [
    color_plan(@colors[0].last_use, due, period),
    color_plan(@colors[1].last_use, due, period),
    color_plan(@colors[2].last_use, due, period),
  ]

  Plan { ..self, pace, due, colors }
}

pub fn Plan.least_delay(self) -> Int {
  claim 0 <= result < @grid.frame.height
  claim is_least_delay(result, @grid)
  claim every y, newest in @ready_after { newest <= y + result }

  var least = 0
  spec var at = 0
  for y, newest in @ready_after {
    spec at = if newest - y > least { y } else { at }
    least = max(least, newest - y)
  }

  proof longest_wait_is_the_least_delay(self, least, at)
  least
}

// Returns the ticks from the start of one frame to that of the next.
pub fn Plan.period(self) -> Int { @grid.frame.height + (@pace?.blanking else 0) }

pub spec fn Plan.last_ticks(self, color: Color) -> [Int] {
  ticks_of(@colors[Int(color)].last_use, @due)
}

pub fn Plan.peak_rows(self, color: Color) -> Int {
  // No fewer would do: at some point, this many rows are all still wanted.
  claim is_peak(result, @last_ticks(color), @period())

  @colors[Int(color)].peak_rows
}

pub fn Plan.peaks(self) -> [Int; 3] {
  claim every color: Color { result[Int(color)] == @peak_rows(color) }

  [@peak_rows(:red), @peak_rows(:green), @peak_rows(:blue)]
}

// How many frames it takes to be sure of reaching the peaks. Without a pace, they never overlap.
pub spec fn Plan.frames_to_peak(self) -> Int {
  if @pace is none { 1 } else { 2 }
}

// The peak of a run of whole frames. It doesn't depend on what's in them, or where they came from.
pub spec fn Plan.peak_after(self, color: Color, frames: Int) -> Int {
  opaque

  if frames >= @frames_to_peak() { return @peak_rows(color) }
  if frames == 0 { 0 } else { peak_before(@last_ticks(color), @grid.frame.height) }
}

// The most rows that a frame by itself holds at any tick before this one.
pub spec fn peak_before(last_tick: [Int], tick: Int) -> Int {
  if tick <= 0 { return 0 }
  max(peak_before(last_tick, tick - 1), rows_in_frame(last_tick, tick - 1))
}

// How many of a frame's output rows are due before a tick.
pub spec fn Plan.rows_due(self, tick: Int) -> Int {
  opaque

  claim 0 <= result <= @grid.frame.height
  claim if tick == 0 { result == 0 }

  @due.count(due => due < tick)
}

// How many output rows are due before a source row's tick, counting both through all the frames.
pub spec fn Plan.rows_due_in_run(self, source_row: Int) -> Int {
  opaque

  height = @grid.frame.height
  (frame, tick) = (source_row / height, source_row % height)
  earlier = if frame == 0 { 0 } else { (frame - 1) * height + @rows_due(@period() + tick) }
  earlier + @rows_due(tick)
}

// At a steady pace, output row y of one frame is due before a source row of any other just when
// its tick is the earlier one.
pub proof fn rows_are_due_at_their_ticks(plan: Plan, shown: Int, y: Int, arriving: Int, row: Int) {
  spec height = plan.grid.frame.height

  require shown >= 0, 0 <= y < height, arriving >= 0, 0 <= row < height

  claim if plan.pace is some(steady) {
    period = height + steady.blanking
    (shown * height + y < plan.rows_due_in_run(arriving * height + row))
      == (shown * period + y + steady.delay < arriving * period + row)
  }

  whole_frame.index_splits(arriving, height, row)
  steady_rows_due(plan, row)
}

// Without a pace, it's due just when the source row that it waits for has arrived.
pub proof fn rows_are_due_once_ready(plan: Plan, shown: Int, y: Int, arriving: Int, row: Int) {
  spec height = plan.grid.frame.height

  require plan.pace is none, shown >= 0, 0 <= y < height, arriving >= 0, 0 <= row < height

  claim (shown * height + y < plan.rows_due_in_run(arriving * height + row))
    == (shown * height + plan.ready_after[y] < arriving * height + row)

  due_rows_come_first(plan, row)
  due_rows_come_first(plan, height + row)
  prove plan.due[y] == plan.ready_after[y] and plan.due[height - 1] < height
}

pub spec fn Plan.last_use(self, color: Color, row: Int) -> Int {
  @colors[Int(color)].last_use.get(row) else unused
}

pub fn Plan.is_used(self, color: Color, row: Int) -> Bool {
  require 0 <= row < @grid.frame.height

  @colors[Int(color)].last_use[row] != unused
}

// Returns the source rows that can go once output row y has been written.
pub fn Plan.discards(self, color: Color, y: Int) -> [Int] {
  require 0 <= y < @grid.frame.height

  @colors[Int(color)].discards[y]
}

// How one color's output rows use its source rows.
data Usage {
  deepest_row: List<Int>,  // for each output row, the last source row that it samples
  last_use: List<Int>,
}

// This visits every pixel. A bound from the cells' corners would be quicker, but it would count
// rows that are skipped, and those of points that lie beside the frame.
fn scan(grid: Grid, color: Color) -> Usage {
  claim are_last_uses(result.last_use, grid, color)
  claim result.deepest_row.size == grid.frame.height
    and are_deepest(result.deepest_row, grid, color)

  var deepest_row = List<Int>(), last_use = List.filled(grid.frame.height, unused)
  for y in 0..grid.frame.height {
    // Output rows are visited in order, so a later use overwrites an earlier one.
    invariant are_last_uses_before(y, last_use, grid, color)

    points = grid.row_points(color, y)
    prove every row in 0..grid.frame.height {
      samples_row(grid, color, y, row) == any_touches(points, grid.frame.width, row)
    }

    deepest_row.push(mark_uses(edit last_use, points, grid.frame.width, y))
  }

  Usage { deepest_row, last_use }
}

spec fn are_deepest(deepest_row: [Int], grid: Grid, color: Color) -> Bool {
  every y, deepest in deepest_row {
    deepest < grid.frame.height
      and (deepest == no_row or samples_row(grid, color, y, deepest))
      and samples_nothing_past(deepest, grid, color, y)
  }
}

spec fn any_touches(points: [Point], width: Int, row: Int) -> Bool {
  any point in points { touches_row(position_of(point), width, row) }
}

// Records that output row y uses the source rows that its points sample, and returns the last one.
fn mark_uses(edit last_use: [Int], points: [Point], width: Length, y: Int) -> Int {
  claim every row, last in last_use {
    if any_touches(points, width, row) {
      last == y and row <= result
    } else {
      last == (old last_use)[row]
    }
  }

  claim result == no_row or (0 <= result < last_use.size and any_touches(points, width, result))

  var deepest = no_row
  for point in points {
    if point.right() < 0 or point.left() >= width { continue }
    for row in [point.top(), point.bottom()] {
      if 0 <= row < last_use.size {
        last_use[row] = y
        deepest = max(deepest, row)
      }
    }
  }

  deepest
}

// Rows go out whole and in order, so each waits for all of its colors and for the rows above it.
// Even a black row waits for source row 0, since until then there may be no frame at all.
fn waits(red: [Int], green: [Int], blue: [Int]) -> List<Int> {
  require green.size == red.size, blue.size == red.size
  claim result.size == red.size
  claim every y, newest in result {
    newest == max(max(if y == 0 { 0 } else { result[y - 1] }, red[y]), max(green[y], blue[y]))
  }

  var ready_after = List<Int>(), deepest = 0
  for y in 0..red.size {
    deepest = max(max(deepest, red[y]), max(green[y], blue[y]))
    ready_after.push(deepest)
  }

  ready_after
}

fn color_plan(take last_use: List<Int>, due: [Int], period: Size) -> ColorPlan {
  proved require due.size == last_use.size, 0 < due.size <= period
  proved require every last in last_use { unused <= last < last_use.size }
  claim result.last_use == old last_use and result.is_consistent(due, period)

  last_tick = last_use.map(y => if y == unused { no_tick } else { due[y] })
  ColorPlan { discards: group_by_last_use(last_use), last_use, peak_rows: peak(last_tick, period) }
}

fn peak(last_tick: [Int], period: Size) -> Int {
  proved require 0 < last_tick.size <= period
  claim is_peak(result, last_tick, period)

  // Only these rows are still held when the next frame begins.
  lingering = last_tick.filter(last => last >= period)

  var most = 0
  spec var peak_at = 0
  for tick in 0..last_tick.size {
    invariant most == if tick == 0 { 0 } else { rows_in_run(last_tick, period, peak_at) }
    invariant 0 <= peak_at < last_tick.size
    invariant every earlier in 0..tick { rows_in_run(last_tick, period, earlier) <= most }

    held = last_tick[..tick + 1].count(last => last >= tick)
      + lingering.count(last => last >= period + tick)
    prove held == rows_in_run(last_tick, period, tick)
    spec peak_at = if held >= most { tick } else { peak_at }
    most = max(most, held)
  }

  most
}

fn group_by_last_use(last_use: [Int]) -> List<List<Int>> {
  proved require every last in last_use { unused <= last < last_use.size }
  claim are_grouped(result, last_use, last_use.size)

  var discards = List.filled(last_use.size, List<Int>())
  for row, last in last_use {
    invariant are_grouped(discards, last_use, row)  // The rows above this one are done.

    if last != unused { discards[last].push(row) }
  }

  discards
}
