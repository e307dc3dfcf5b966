// The command line. This is the only module that reads or writes anything.
import cli
import io
import system
import ./grid { Grid }
import ./grid_file
import ./plan { Plan }
import ./report

// Bends raw RGB frames row by row, to cancel a lens's distortion.
type Command =
  | plan(grid: cli.File)  // report how many source rows each color needs

Command is cli.Cli

table Problem | exit_code: u8 {
  bad_input   | 2
}

type Failure { problem: Problem, message: Text }

fn main() -> u8 {
  command = cli.read<Command>("prewarp") catch e { return cli.report(e) }
  run(command) catch failure {
    return io.report(failure.problem.exit_code, "prewarp: {system.unquoted_line(failure.message)}")
  }

  0
}

fn run(command: Command) {
  match command {
    :plan(grid) => print_plan(Plan(read_grid(grid)))
  }
}

fn read_grid(file: cli.File) -> Grid {
  text = io.read_text(file.path()) catch e { fail bad_input("{e.unquoted()}") }
  grid_file.parse(text) catch e { fail bad_input("{file.text()}: {e}") }
}

fn print_plan(plan: Plan) {
  Console.print(report.peak_buffering(plan.grid.frame, color => plan.peak_rows(color)))
}

fn bad_input(message: Str) -> Failure { Failure { problem: :bad_input, message } }
