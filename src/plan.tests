import ./model
import ./samples { Sample, Slack, extent, grid_of, pixel }

// Plans a frame of 4 by 6 pixels.
fn plan_of(source: fn(Int, Int, Int) -> Point) -> Plan {
  Plan(grid_of(extent(4, 6), extent(2, 2), source))
}

test "an identity grid needs one row of each color" {
  plan = plan_of((_, x, y) => pixel(x, y))
  expect plan.peaks() == [1, 1, 1] and plan.ready_after == [0, 1, 2, 3, 4, 5]
}

test "the smallest step off a row needs the next row too" {
  plan = plan_of((_, x, y) => Point { x: x * 256, y: y * 256 + 1 })
  expect plan.peaks() == [2, 2, 2] and plan.ready_after == [1, 2, 3, 4, 5, 5]
}

test "a color keeps its rows while it waits for a slower one" {
  plan = plan_of((color, x, y) => pixel(x, y + color))
  expect plan.peaks() == [3, 2, 1] and plan.ready_after == [2, 3, 4, 5, 5, 5]
}

test "turning a frame upside down needs all of it" {
  plan = plan_of((_, x, y) => pixel(x, 5 - y))
  expect plan.peaks() == [6, 6, 6] and plan.ready_after == [5, 5, 5, 5, 5, 5]
}

test "rows that are skipped aren't counted" {
  expect plan_of((_, x, y) => pixel(x, 5 - 2 * y)).peaks() == [3, 3, 3]
}

test "points beside the frame need no rows" {
  x = each(-1, 4)
  plan = plan_of((_, _, y) => pixel(x, 5 - y))
  expect plan.peaks() == [0, 0, 0] and plan.ready_after == [0, 0, 0, 0, 0, 0]
}

test "the waits and the peaks match the model's" (sample: Sample) {
  plan = Plan(sample.grid())
  expected = model.timeline(sample.grid())
  expect plan.ready_after == expected.ready_after
  expect plan.peaks() == expected.peak_rows
}

test "the least delay is never negative, and ignores points beside the frame" {
  expect plan_of((_, x, y) => pixel(x, y - 2)).least_delay() == 0
  expect plan_of((_, _, y) => pixel(4, y + 2)).least_delay() == 0
  expect plan_of((color, x, y) => pixel(x, y + color)).least_delay() == 2
}

test "the rows of two frames count, unless blanking keeps them apart" {
  plan = plan_of((_, x, y) => pixel(x, y))
  expect plan.at_pace(Pace { delay: 6 }).peaks() == [7, 7, 7]
  expect plan.at_pace(Pace { delay: 6, blanking: 1 }).peaks() == [6, 6, 6]
}

test "the least delay and the paced peaks match the model's" (sample: Sample, slack: Slack) {
  grid = sample.grid()
  pace = slack.pace(grid)
  plan = Plan(grid).at_pace(pace)
  expect plan.least_delay() == model.least_delay(grid)
  expect plan.peaks() == model.paced_run(grid, pace.delay, pace.blanking, 4).peak_rows
}
