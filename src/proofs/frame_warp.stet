// Why each of a frame's steps keeps its buffers on the plan.
part of frame_warp

proof fn storing_follows_the_plan(
  buffer: RowBuffer,
  before: FrameWarp,
  plan: Plan,
  color: Color,
  raw_row: [u8],
) {
  spec earlier = before.buffers[Int(color)]
  spec row = before.rows_read

  require before.follows(plan), raw_row.size == 3 * plan.grid.frame.width
  require row < plan.grid.frame.height, before.rows_written <= plan.rows_due(row)
  require buffer.color == color, buffer.width == earlier.width
  require buffer.rows
    == if plan.last_use(color, row) >= 0 {
      earlier.rows.with_item_at(row, color_of(raw_row, color))
    } else {
      earlier.rows
    }

  claim holds_wanted_rows(buffer, plan, color, before.received + [raw_row], before.rows_written)

  arrives_before_last_use(plan, color, row)
  due_rows_come_first(plan, row)
}

proof fn arrives_before_last_use(plan: Plan, color: Color, row: Int) {
  require 0 <= row < plan.grid.frame.height
  claim plan.last_use(color, row) < plan.grid.frame.height
  claim if plan.last_use(color, row) >= 0 { row <= plan.ready_after[plan.last_use(color, row)] }
}

pub proof fn held_rows_are_counted(warp: FrameWarp, plan: Plan, color: Color, tick: Int) {
  require warp.follows(plan), tick >= 0
  require warp.rows_read == min(tick + 1, plan.grid.frame.height),
    warp.rows_written == plan.rows_due(tick)
  claim warp.held(color) == rows_in_frame(plan.last_ticks(color), tick)

  due_rows_come_first(plan, tick)
  counts_agree(warp.buffers[Int(color)].rows, plan.last_ticks(color), tick)
}

proof fn counts_agree(rows: [List<u8>], last_tick: [Int], tick: Int) {
  require rows.size <= last_tick.size, tick >= 0
  require every row, pixels in rows { pixels.is_empty() == (row > tick or last_tick[row] < tick) }
  claim rows.count(pixels => not pixels.is_empty())
    == last_tick[..min(tick + 1, rows.size)].count(last => last >= tick)

  if rows.size > 0 { counts_agree(rows[..rows.size - 1], last_tick, tick) }
}

// A frame that has been written in full leaves nothing behind for the next.
pub proof fn nothing_is_left(warp: FrameWarp, plan: Plan, color: Color) {
  require warp.follows(plan), warp.rows_written == plan.grid.frame.height
  claim every pixels in warp.buffers[Int(color)].rows { pixels.is_empty() }
  claim warp.held(color) == 0
}

proof fn sampled_rows_are_held(warp: FrameWarp, plan: Plan, color: Color, x: Int) {
  require warp.can_draw(plan), 0 <= x < plan.grid.frame.width

  spec position = source_of(plan.grid, color, x, warp.rows_written)
  claim every row in 0..plan.grid.frame.height {
    if touches_row(position, plan.grid.frame.width, row) { warp.buffers[Int(color)].has(row) }
  } by {
    prove samples_row(plan.grid, color, warp.rows_written, row)
  }
}

proof fn buffer_stands_for_the_frame(
  warp: FrameWarp,
  plan: Plan,
  color: Color,
  x: Int,
  frame: [List<u8>],
) {
  require warp.can_draw(plan), 0 <= x < plan.grid.frame.width, warp.may_be_reading(plan, frame)

  spec position = source_of(plan.grid, color, x, warp.rows_written)
  claim value_at(warp.buffers[Int(color)].rows, position)
    == value_at(plane_of(frame, color), position)

  sampled_rows_are_held(warp, plan, color, x)
  whole_frame.only_touched_rows_matter(
    warp.buffers[Int(color)].rows,
    plane_of(frame, color),
    plan.grid.frame.width,
    position,
  )
}

proof fn discards_are_held(warp: FrameWarp, plan: Plan, color: Color) {
  require warp.can_draw(plan)

  spec rows = plan.colors[Int(color)].discards[warp.rows_written]
  claim every row in 0..plan.grid.frame.height {
    rows.has(row) == (plan.last_use(color, row) == warp.rows_written)
  }

  claim every at, row in rows {
    warp.buffers[Int(color)].has(row) and not rows[..at].has(row)
  }

  last_use = plan.colors[Int(color)].last_use
  group_is_rising(rows, last_use, warp.rows_written, last_use.size)
  prove every row in rows { warp.buffers[Int(color)].has(row) } by {
    arrives_before_last_use(plan, color, row)
  }
}

proof fn group_is_rising(rows: [Int], last_use: [Int], y: Int, end: Int) {
  require end >= 0, rows == range_list(0, end).filter(row => last_use.get(row) == y)
  claim every row in rows { 0 <= row < end }
  claim every at in 0..rows.size {
    every earlier in 0..at { rows[earlier] < rows[at] }
  }

  decreases end

  if end > 0 {
    shorter = range_list(0, end - 1).filter(row => last_use.get(row) == y)
    group_is_rising(shorter, last_use, y, end - 1)
  }
}
