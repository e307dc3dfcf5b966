// One frame on its way through a stream, and the source rows of it that are still wanted.
part proofs/frame_warp

import ./picture { Color, bytes_per_pixel }
import ./plan { Plan, due_rows_come_first, rows_in_frame }
import ./row_buffer { RowBuffer }
import ./whole_frame {
  color_of, is_frame, is_warped_row, plane_of, samples_row, source_of, touches_row, value_at,
}

pub type FrameWarp {
  pub readonly buffers: [RowBuffer; 3],
  pub readonly rows_read: Size = 0,
  pub readonly rows_written: Size = 0,
  pub readonly received: ProofOnly<List<List<u8>>> = proof_only([]),
}

pub spec fn FrameWarp.follows(self, plan: Plan) -> Bool {
  @received.size == @rows_read <= plan.grid.frame.height
    and @rows_written <= plan.grid.frame.height
    and every color: Color {
      holds_wanted_rows(@buffers[Int(color)], plan, color, @received, @rows_written)
    }
}

// The buffer has just those received rows that an output row is still going to sample.
pub spec fn holds_wanted_rows(
  buffer: RowBuffer,
  plan: Plan,
  color: Color,
  received: [List<u8>],
  rows_written: Int,
) -> Bool {
  buffer.color == color
    and buffer.width == plan.grid.frame.width
    and buffer.rows.size == plan.grid.frame.height
    and every row, pixels in buffer.rows {
      if row < received.size and plan.last_use(color, row) >= rows_written {
        pixels.size == buffer.width and pixels == color_of(received[row], color)
      } else {
        pixels.is_empty()
      }
    }
}

pub spec fn FrameWarp.may_be_reading(self, plan: Plan, frame: [List<u8>]) -> Bool {
  is_frame(frame, plan.grid) and @received.is_prefix_of(frame)
}

// Whether there's another output row, and its source rows have arrived.
pub spec fn FrameWarp.can_draw(self, plan: Plan) -> Bool {
  @follows(plan)
    and @rows_written < plan.grid.frame.height
    and plan.ready_after[@rows_written] < @rows_read
}

pub fn FrameWarp.new(plan: Plan, rows_written: Size = 0) -> FrameWarp {
  proved require rows_written <= plan.grid.frame.height
  claim result.follows(plan) and result.rows_read == 0 and result.rows_written == rows_written

  frame = plan.grid.frame
  FrameWarp {
    buffers: [RowBuffer(frame, :red), RowBuffer(frame, :green), RowBuffer(frame, :blue)],
    rows_written,
  }
}

pub fn FrameWarp.held(self, color: Color) -> Size { @buffers[Int(color)].held }

// The buffers are already empty, since each row was discarded at its last use.
pub fn FrameWarp.restart(edit self, plan: Plan) {
  proved require @follows(plan), @rows_written == plan.grid.frame.height
  claim @follows(plan) and @rows_read == 0 and @rows_written == 0

  @rows_read = 0
  @rows_written = 0
  @received = proof_only([])
}

pub fn FrameWarp.store(edit self, plan: Plan, raw_row: [u8]) {
  proved require @follows(plan), raw_row.size == 3 * plan.grid.frame.width
  proved require @rows_read < plan.grid.frame.height, @rows_written <= plan.rows_due(@rows_read)
  claim @follows(plan)
  claim @received == old @received + [raw_row] and @rows_written == old @rows_written

  spec before = self
  for at, color in Color.all {
    invariant every each: Color {
      if Int(each) < at {
        holds_wanted_rows(@buffers[Int(each)], plan, each, @received + [raw_row], @rows_written)
      } else {
        identical(@buffers[Int(each)], before.buffers[Int(each)])
      }
    }

    if plan.is_used(color, @rows_read) { @buffers[at].keep(@rows_read, raw_row) }
    proof storing_follows_the_plan(@buffers[at], before, plan, color, raw_row)
  }

  @rows_read += 1
  @received = proof_only(@received + [raw_row])
}

// Returns the next output row, and discards the source rows that it was the last to use.
pub fn FrameWarp.next_row(edit self, plan: Plan) -> List<u8> {
  proved require @can_draw(plan)
  claim @follows(plan) and @received == old @received and @rows_written == old @rows_written + 1
  claim every frame: List<List<u8>> {
    if @may_be_reading(plan, frame) { is_warped_row(result, plan.grid, frame, old @rows_written) }
  }

  output = interleave(@draw(plan, :red), @draw(plan, :green), @draw(plan, :blue))
  @finish_row(plan)
  output
}

fn FrameWarp.draw(self, plan: Plan, color: Color) -> List<u8> {
  proved require @can_draw(plan)
  claim result.size == plan.grid.frame.width
  claim every frame: List<List<u8>> {
    every x, value in result {
      if @may_be_reading(plan, frame) {
        value == value_at(plane_of(frame, color), source_of(plan.grid, color, x, @rows_written))
      }
    }
  } by {
    buffer_stands_for_the_frame(self, plan, color, x, frame)
  }

  buffer = @buffers[Int(color)]
  points = plan.grid.row_points(color, @rows_written)
  List.filled_by(points.size, x => {
    proof sampled_rows_are_held(self, plan, color, x)
    buffer.sample(points[x])
  })
}

fn FrameWarp.finish_row(edit self, plan: Plan) {
  proved require @can_draw(plan)
  claim @follows(plan) and @rows_written == old @rows_written + 1

  spec before = self
  for at, color in Color.all {
    proof discards_are_held(before, plan, color)
    @buffers[at].discard(plan.discards(color, @rows_written))
  }

  @rows_written += 1
}

fn interleave(red: [u8], green: [u8], blue: [u8]) -> List<u8> {
  require green.size == red.size, blue.size == red.size
  claim result.size == 3 * red.size
  claim every x in 0..red.size {
    result[3 * x] == red[x] and result[3 * x + 1] == green[x] and result[3 * x + 2] == blue[x]
  }

  var raw_row = List.filled(red.size * bytes_per_pixel, u8(0))
  for x in 0..red.size {
    raw_row[x * bytes_per_pixel] = red[x]
    raw_row[x * bytes_per_pixel + 1] = green[x]
    raw_row[x * bytes_per_pixel + 2] = blue[x]
  }

  raw_row
}
