// The pace that a user asks for, and whether a grid can keep it.
import ./grid { Grid }
import ./pace { Hertz, Pace, Ticks }
import ./plan { Plan, is_enough_delay, is_least_delay }

pub type Delay = least | ticks(Ticks)

Delay is Shown {
  fn text(self) -> Text {
    if self is :ticks(count) { "{count}" } else { "least" }
  }
}

pub Delay is FromText {
  misfit = "must be 'least', or a whole number from 0 to the frame's height"

  fn read(text: Str) -> Delay? {
    if text == "least" { :least } else { :ticks(try Ticks.of(try text.to_int())) }
  }
}

pub data Pacing { delay: Delay, blanking: Ticks, refresh: Hertz? }

pub type BadDelay = above_height(Int) | below_least(Int)

// Plans a grid, at a steady pace if one was asked for.
pub fn plan_for(take grid: Grid, asked: Pacing?) -> Plan fails BadDelay {
  claim terminates
  claim if succeeds { result.grid == old grid and is_as_asked(result, asked) }

  // A delay is refused just if it's above the height, or a row would be due too soon.
  claim (fails :above_height(_))
    == (asked?.delay is some(:ticks(ticks)) and ticks > old grid.frame.height)
  claim (fails :below_least(_))
    == (asked?.delay is some(:ticks(ticks)) and not is_enough_delay(ticks, old grid))
  claim if fails :below_least(least) { is_least_delay(least, old grid) }

  plan = Plan(grid)
  pacing = asked else return plan
  (least, height) = (plan.least_delay(), plan.grid.frame.height)
  delay = if pacing.delay is :ticks(count) { count } else { least }
  if delay > height { fail :above_height(height) }
  if delay < least { fail :below_least(least) }

  plan.at_pace(Pace { delay, blanking: pacing.blanking, refresh: pacing.refresh })
}

pub spec fn is_as_asked(plan: Plan, asked: Pacing?) -> Bool {
  pacing = asked else return plan.pace is none
  steady = plan.pace else return false
  steady.blanking == pacing.blanking and steady.refresh == pacing.refresh and match pacing.delay {
    :least => is_least_delay(steady.delay, plan.grid)
    :ticks(count) => steady.delay == count
  }
}
