// Why rows fall due in order, and why the planner's counts are the ones that it claims.
part of plan

proof fn count_is_the_boundary(due: [Int], tick: Int) {
  require every second in 0..due.size {
    every first in 0..second { due[first] <= due[second] }
  }

  claim every y, at in due { (at < tick) == (y < due.count(each => each < tick)) }

  if due.size > 0 { count_is_the_boundary(due[..due.size - 1], tick) }
}

pub proof fn due_rows_come_first(plan: Plan, tick: Int) {
  claim every y, at in plan.due { (at < tick) == (y < plan.rows_due(tick)) }

  count_is_the_boundary(plan.due, tick)
}

pub proof fn due_rows_only_grow(plan: Plan, tick: Int) {
  claim plan.rows_due(tick) <= plan.rows_due(tick + 1)
}

proof fn steady_rows_due(plan: Plan, tick: Int) {
  spec height = plan.grid.frame.height
  claim if plan.pace is some(steady) {
    plan.rows_due(tick) == min(max(tick - steady.delay, 0), height)
  }

  due_rows_come_first(plan, tick)
}

// A frame is all out before the next one's first row, and before the one after that begins.
pub proof fn frames_go_out_in_turn(plan: Plan, tick: Int) {
  spec height = plan.grid.frame.height
  claim if plan.rows_due(tick) > 0 or tick >= height {
    plan.rows_due(plan.period() + tick) == height
  }
}

proof fn longest_wait_is_the_least_delay(plan: Plan, least: Int, at: Int) {
  require least >= 0, every y, newest in plan.ready_after { newest <= y + least }
  require 0 <= at < plan.grid.frame.height, least == 0 or plan.ready_after[at] == at + least
  claim is_least_delay(least, plan.grid)
}
