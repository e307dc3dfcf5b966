// Plans the grid that the command line names, and runs the command on that plan. Only this module,
// warp_command.stet and filter.stet read or write anything. signals.stet looks at what kind of file
// the frames are, and can end the program without returning here.
must not panic

import cli
import io
import system
import ./failure { Failure, bad_input }
import ./filter
import ./grid { Grid }
import ./grid_file
import ./options { Command, SharedOptions }
import ./picture { Color }
import ./plan { Plan }
import ./report
import ./requested_pace { BadDelay, plan_for }
import ./row_limit { RowLimit }
import ./signals
import ./warp_command

fn main() -> u8 {
  // A valid command line is run once, and the exit code tells how that ended.
  claim never uses Stdout except [cli.read, cli.report, run]
  claim never uses Stdin except [io.reader_or_stdin, filter.warp_frames]
  claim run.calls.size <= 1
  claim after cli.read<Command> returned command { run(command) called }
  claim if run returned _ { result == 0 }
  claim every run failed failure {
    result != 0 and (result == 1) == (failure.problem is :too_many_rows | :short_delay)
  }

  command = cli.read<Command>("prewarp") catch e { return cli.report(e) }
  run(command) catch failure {
    return io.report(failure.problem.exit_code, "prewarp: {system.unquoted_line(failure.message)}")
  }

  0
}

fn run(command: Command) {
  spec asked = command.shared_options()

  // Nothing goes to standard output unless the plan is within the limit that the user gave.
  claim never uses Stdout except [print_plan, warp_command.warp]
  claim before print_plan(plan, _) { command is :plan(..) and fits(plan, asked.max_rows) }
  claim before warp_command.warp(plan, _, _) { command is :warp(..) and fits(plan, asked.max_rows) }

  // The grid that was named is planned as asked, and the command is carried out once if that fits.
  claim read_grid(asked.grid) called and print_plan.calls.size + warp_command.warp.calls.size <= 1
  claim after read_grid returned grid { plan_for(grid, asked.pace) called }
  claim plan_for.calls.size <= 1
  claim after plan_for returned plan {
    if fits(plan, asked.max_rows) {
      is_carried_out(command, plan)
    } else {
      fails Failure { problem: :too_many_rows, .. }
    }
  }

  // A command never succeeds after losing something that it wrote to standard error. The runtime
  // only sees to that for standard output.
  claim if succeeds { Stderr.write never returned :failed(_) }

  // Nothing else is a reason to fail, and the rows or the delay are only blamed if they're at
  // fault.
  claim fails
    == (is_over(asked.max_rows)
      or read_grid failed _
      or plan_for failed _
      or warp_command.warp failed _)
  claim (fails Failure { problem: :too_many_rows, .. }) == is_over(asked.max_rows)
  claim (fails Failure { problem: :short_delay, .. }) == (plan_for failed :below_least(_))
  claim if plan_for failed _ { print_plan never called and warp_command.warp never called }

  // No signal is caught unless warp has --pad, and frames that aren't a regular file.
  claim never uses Signals except [signals.outlast_ctrl_c]
  claim before signals.outlast_ctrl_c(_) {
    command is :warp(_, options, _, _)
      and options.pad
      and signals.is_regular_file(options.frames?.path()) returned false
  }

  plan = plan_within(command.shared_options())
  match command {
    :plan(_, _, options, _) => print_plan(plan, options.schedule)
    :warp(_, options, _, _) => warp_command.run(plan, options.frames?.path(), options.pad)
  }
}

spec fn is_carried_out(command: Command, plan: Plan) -> Bool {
  match command {
    :plan(_, _, options, _) => print_plan(plan, options.schedule) called
    :warp(_, options, _, _) => warp_command.warp(plan, options.frames?.path(), options.pad) called
  }
}

spec fn is_over(max_rows: RowLimit?) -> Bool {
  any plan_for returned plan { not fits(plan, max_rows) }
}

spec fn fits(plan: Plan, max_rows: RowLimit?) -> Bool {
  limit = max_rows else return true
  every color: Color { plan.peak_rows(color) <= limit.rows[Int(color)] }
}

fn plan_within(asked: SharedOptions) -> Plan {
  claim if succeeds { fits(result, asked.max_rows) }

  grid = read_grid(asked.grid)
  plan = plan_for(grid, asked.pace) catch e { fail explain_delay(e) }
  if asked.max_rows is some(limit) {
    limit.check(plan) catch e { fail Failure { problem: :too_many_rows, message: "{e}" } }
  }

  plan
}

fn read_grid(file: cli.File) -> Grid {
  claim fails == (io.read_text failed _ or grid_file.parse failed _)
  claim if succeeds { grid_file.parse returned result }
  claim before grid_file.parse(text) { io.read_text(file.path()) returned text }

  text = io.read_text(file.path()) catch e { fail bad_input("{e.unquoted()}") }
  grid_file.parse(text) catch e { fail bad_input("{file.text()}: {e}") }
}

fn print_plan(plan: Plan, as_schedule: Bool) {
  claim before report.summary(reported, peaks) { reported == plan and peaks == plan.peaks() }

  claim after report.summary returned text { Console.print(text) called }
  claim report.summary.calls.size == Int(not as_schedule)

  // It prints the schedule or the report, and nothing else.
  claim never uses Stdout except [Console.print]
  claim Console.print.calls.size == 1
  claim if as_schedule { Console.print(report.schedule(plan)) called }

  if as_schedule {
    Console.print(report.schedule(plan))
  } else {
    Console.print(report.summary(plan, plan.peaks()))
  }
}

fn explain_delay(problem: BadDelay) -> Failure {
  match problem {
    :above_height(height) =>
      bad_input("--delay can't be above the frame's height, which is {height}")
    :below_least(least) => Failure {
      problem: :short_delay,
      message: "the grid needs a delay of at least {least}",
    }
  }
}
