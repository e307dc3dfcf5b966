// The definition of a padded input. Like whole_frame.stet, it never runs.
part proofs/padding

import ./filter { ready_output }
import ./grid { Grid }
import ./picture { Color }
import ./plan { Plan, due_rows_come_first, samples_nothing_past }
import ./whole_frame {
  frame_at, frame_bytes, index_splits, input_row, is_frame, plane_of, samples_row, source_of,
  touches_row, value_at, warped_frames, warped_row, warped_rows,
}

pub spec fn whole_rows(grid: Grid, input: [u8]) -> Int { input.size / (3 * grid.frame.width) }

// The rows that the last frame is missing, if it has a whole row of its own to repeat.
pub spec fn rows_to_add(grid: Grid, input: [u8]) -> Int {
  opaque

  claim 0 <= result < grid.frame.height

  arrived = whole_rows(grid, input) % grid.frame.height
  if arrived == 0 { 0 } else { grid.frame.height - arrived }
}

// The input's whole rows, and then the last of them again for each row that's to be added.
pub spec fn padded_input(grid: Grid, input: [u8]) -> [u8] {
  opaque

  rows = whole_rows(grid, input)
  range_list(0, rows + rows_to_add(grid, input))
    .flat_map(index => input_row(grid, input, min(index, rows - 1)))
}

pub spec fn is_padded(grid: Grid, input: [u8], padded: [u8]) -> Bool {
  rows_to_add(grid, input) > 0 and padded == padded_input(grid, input)
}

// Padding only adds to what a short input gives without it.
pub proof fn padding_changes_no_byte(plan: Plan, input: [u8]) {
  spec padded = padded_input(plan.grid, input)

  require rows_to_add(plan.grid, input) > 0

  claim ready_output(plan, input)
    .is_prefix_of(warped_frames(plan.grid, padded, padded.size / frame_bytes(plan.grid)))

  grid = plan.grid
  count = whole_rows(grid, input) / grid.frame.height
  rows = whole_rows(grid, input) % grid.frame.height
  padded_rows(grid, input)
  ready_rows_are_final(plan, input, padded, count, rows)
}

// A short frame is padded just as it would be alone, so it takes nothing from the frames before.
pub proof fn padding_never_bleeds(grid: Grid, input: [u8], index: Int) {
  spec start = index * frame_bytes(grid)

  require rows_to_add(grid, input) > 0, index >= 0, start <= input.size < start + frame_bytes(grid)

  claim frame_at(grid, padded_input(grid, input), start)
    == frame_at(grid, padded_input(grid, input[start..]), 0)

  prove every y in 0..grid.frame.height {
    frame_at(grid, padded_input(grid, input), start)[y]
      == frame_at(grid, padded_input(grid, input[start..]), 0)[y]
  } by {
    padded_row_is_its_own(grid, input, index, y)
  }
}

// No row is added to whole frames. Like the two above, this is a promise in README.md, and not a
// step in another proof.
pub proof fn whole_frames_need_no_padding(grid: Grid, input: [u8]) {
  require input.size % frame_bytes(grid) == 0
  claim rows_to_add(grid, input) == 0
}
