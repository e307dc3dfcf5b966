// The command line. The comments on its cases and fields are the text of --help, which lists a
// command's options in the order of its records.
import cli
import ./requested_pace { RequestedPace }
import ./row_limit { RowLimit }

// Bends raw RGB frames row by row, to cancel a lens's distortion.
pub type Command =
  // report how many source rows each color needs
  | plan(grid: cli.File, LimitOptions, PlanOptions, RequestedPace)
  // write warped frames to standard output, and a report to standard error
  | warp(grid: cli.File, WarpOptions, LimitOptions, RequestedPace)

pub Command is cli.Cli

pub data LimitOptions {
  max_rows: RowLimit?,  // refuse a grid that needs more rows: N of each color, or R,G,B
}

pub LimitOptions is cli.Cli { max_rows as "--max-rows ROWS" }

pub data PlanOptions {
  schedule: Bool,  // print instead, as CSV, when each row is written and discarded
}

pub PlanOptions is cli.Cli

pub data WarpOptions {
  frames: cli.FileOrDash?,  // raw 8-bit RGB, from standard input if it's left out
  pad: Bool,                // complete a short last frame by repeating its last whole row
}

pub WarpOptions is cli.Cli { frames as "FRAMES" }

// What both commands need in order to plan a grid.
pub data SharedOptions { grid: cli.File, max_rows: RowLimit?, pace: RequestedPace }

pub fn Command.shared_options(self) -> SharedOptions {
  // The claims in main.stet go by the result, so it has to be just what the user gave.
  claim self is :plan(file, given, _, asked) | :warp(file, _, given, asked)
    and result.grid == file
    and result.max_rows == given.max_rows
    and result.pace == asked

  :plan(grid, limit, _, pace) | :warp(grid, _, limit, pace) = self
  SharedOptions { grid, max_rows: limit.max_rows, pace }
}
