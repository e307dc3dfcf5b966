// The pace that the command line asks for, and how it's settled once the grid is known.
import cli
import ./grid { Grid }
import ./pace { Hertz, Pace, Ticks }
import ./plan { Plan, is_enough_delay, is_least_delay }

pub type Delay = least | ticks(Ticks)

Delay is Shown {
  fn text(self) -> Text {
    if self is :ticks(count) { "{count}" } else { "least" }
  }
}

pub Delay is FromText {
  misfit = "must be 'least', or a whole number from 0 to the frame's height"

  fn read(text: Str) -> Delay? {
    if text == "least" { :least } else { :ticks(try Ticks.of(try text.to_int())) }
  }
}

pub data RequestedPace {
  delay: Delay?,     // scan steadily, D line periods behind the source, or the 'least'
  blanking: Ticks?,  // with --delay, leave B idle line periods between frames
  refresh: Hertz?,   // with --delay, report the latency at HZ frames a second
}
  where delay is not none or blanking is none, "--blanking needs --delay",
    delay is not none or refresh is none, "--refresh needs --delay"

pub RequestedPace is cli.Cli {
  delay as "--delay D", blanking as "--blanking B", refresh as "--refresh HZ"
}

pub type BadDelay = above_height(Int) | below_least(Int)

// Plans a grid, at a steady pace if one was asked for.
pub fn plan_for(take grid: Grid, asked: RequestedPace) -> Plan fails BadDelay {
  claim terminates
  claim if succeeds { result.grid == old grid and is_as_asked(result, asked) }

  // A delay is refused just if it's above the height, or a row would be due too soon.
  claim (fails :above_height(_))
    == (asked.delay is some(:ticks(ticks)) and ticks > old grid.frame.height)
  claim (fails :below_least(_))
    == (asked.delay is some(:ticks(ticks)) and not is_enough_delay(ticks, old grid))
  claim if fails :below_least(least) { is_least_delay(least, old grid) }

  plan = Plan(grid)
  if asked.delay is none { return plan }
  (least, height) = (plan.least_delay(), plan.grid.frame.height)
  delay = if asked.delay is some(:ticks(count)) { count } else { least }
  if delay > height { fail :above_height(height) }
  if delay < least { fail :below_least(least) }

  plan.at_pace(Pace { delay, blanking: asked.blanking else 0, refresh: asked.refresh })
}

pub spec fn is_as_asked(plan: Plan, asked: RequestedPace) -> Bool {
  delay = asked.delay else return plan.pace is none
  steady = plan.pace else return false
  steady.blanking == (asked.blanking else 0) and steady.refresh == asked.refresh and match delay {
    :least => is_least_delay(steady.delay, plan.grid)
    :ticks(count) => steady.delay == count
  }
}
