// Why rows fall due in order, and why the planner's counts are the ones that it claims.
part of plan

proof fn waits_never_shrink(plan: Plan, first: Int, second: Int) {
  require 0 <= first <= second < plan.grid.frame.height
  claim plan.ready_after[first] <= plan.ready_after[second]
  decreases second

  if first < second { waits_never_shrink(plan, first, second - 1) }
}

proof fn count_is_the_boundary(due: [Int], tick: Int) {
  require every second in 0..due.size {
    every first in 0..second { due[first] <= due[second] }
  }

  claim every y, at in due { (at < tick) == (y < due.count(each => each < tick)) }

  if due.size > 0 { count_is_the_boundary(due[..due.size - 1], tick) }
}

pub proof fn due_rows_come_first(plan: Plan, tick: Int) {
  claim every y, at in plan.due { (at < tick) == (y < plan.rows_due(tick)) }

  prove every second in 0..plan.due.size {
    every first in 0..second { plan.due[first] <= plan.due[second] }
  } by {
    waits_never_shrink(plan, first, second)
  }

  count_is_the_boundary(plan.due, tick)
}

pub proof fn due_rows_only_grow(plan: Plan, tick: Int) {
  claim plan.rows_due(tick) <= plan.rows_due(tick + 1)
}

proof fn steady_rows_due(plan: Plan, tick: Int) {
  spec height = plan.grid.frame.height
  claim if plan.pace is some(steady) {
    plan.rows_due(tick) == min(max(tick - steady.delay, 0), height)
  }

  due_rows_come_first(plan, tick)
  count = plan.rows_due(tick)
  prove (count == 0 or plan.due[count - 1] < tick) and (count == height or plan.due[count] >= tick)
}

// A frame is all out before the next one's first row, and before the one after that begins.
pub proof fn frames_go_out_in_turn(plan: Plan, tick: Int) {
  spec height = plan.grid.frame.height
  claim if plan.rows_due(tick) > 0 or tick >= height {
    plan.rows_due(plan.period() + tick) == height
  }

  due_rows_come_first(plan, tick)
  due_rows_come_first(plan, plan.period() + tick)
  prove plan.due[height - 1] < plan.period() + plan.due[0]
}

proof fn enough_delay_covers_the_wait(plan: Plan, delay: Int, y: Int) {
  require delay >= 0, is_enough_delay(delay, plan.grid), 0 <= y < plan.grid.frame.height
  claim plan.ready_after[y] <= y + delay
  decreases y

  if y > 0 { enough_delay_covers_the_wait(plan, delay, y - 1) }
}

proof fn longest_wait_is_the_least_delay(plan: Plan, least: Int, at: Int) {
  require least >= 0, every y, newest in plan.ready_after { newest <= y + least }
  require 0 <= at < plan.grid.frame.height, least == 0 or plan.ready_after[at] == at + least
  claim is_least_delay(least, plan.grid)

  prove every delay: Size {
    if is_enough_delay(delay, plan.grid) { delay >= least }
  } by {
    enough_delay_covers_the_wait(plan, delay, at)
  }
}

proof fn only_lingering_rows_count(last_tick: [Int], period: Int, tick: Int) {
  require tick >= 0
  claim last_tick.filter(last => last >= period).count(last => last >= period + tick)
    == last_tick.count(last => last >= period + tick)
}
