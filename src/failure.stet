// The ways that a command can fail, and their exit codes.
must not panic

pub table Problem | exit_code: u8 {
  too_many_rows   | 1
  short_delay     | 1
  bad_input       | 2
  lost_output     | 101
  closed_output   | 141
}

pub data Failure { problem: Problem, message: Text }

pub fn bad_input(message: Str) -> Failure { Failure { problem: :bad_input, message } }
