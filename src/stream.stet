// Warps frames a row at a time, holding only the source rows that the plan calls for.
must not panic

part proofs/stream

import ./picture { Color, Extent, bytes_per_pixel }
import ./plan { Plan, rows_wanted, samples_nothing_past }
import ./row_buffer { RowBuffer }
import ./whole_frame {
  Position, color_of, is_frame, is_warped_row, plane_of, position_of, samples_row, source_of,
  touches_row, value_at,
}

// The counts and the received rows are those of the current frame.
pub type Stream {
  pub readonly plan: Plan,
  pub readonly buffers: [RowBuffer; 3],
  pub readonly rows_read: Size = 0,
  pub readonly rows_written: Size = 0,
  pub readonly received: ProofOnly<List<List<u8>>> = proof_only([]),
}
  claim @received.size == @rows_read <= @frame().height and @rows_written <= @frame().height

  // No output row is written before it's ready, and no source row is read while one is ready.
  claim every y, newest in @plan.ready_after {
    if y < @rows_written {
      newest < @rows_read
    } else if y == @rows_written {
      @rows_read <= newest + 1
    }
  }

  claim every color: Color {
    holds_wanted_rows(@buffers[Int(color)], @plan, color, @received, @rows_written)
  }
  claim every color: Color { @peak_rows(color) <= @plan.peak_rows(color) }

  // The measured peak has counted all the rows that were wanted as each output row was written.
  claim every color: Color { has_counted(@peak_rows(color), @plan, color, @rows_written) }

pub spec fn has_counted(peak_rows: Int, plan: Plan, color: Color, rows_written: Int) -> Bool {
  every y, newest in plan.ready_after {
    if y < rows_written {
      rows_wanted(plan.colors[Int(color)].last_use, newest + 1, y) <= peak_rows
    }
  }
}

// The buffer has just those received rows that an output row is still going to sample.
pub spec fn holds_wanted_rows(
  buffer: RowBuffer,
  plan: Plan,
  color: Color,
  received: [List<u8>],
  rows_written: Int,
) -> Bool {
  buffer.color == color
    and buffer.width == plan.grid.frame.width
    and buffer.rows.size == plan.grid.frame.height
    and every row, pixels in buffer.rows {
      if row < received.size and plan.last_use(color, row) >= rows_written {
        pixels.size == buffer.width and pixels == color_of(received[row], color)
      } else {
        pixels.is_empty()
      }
    }
}

pub fn Stream.new(take plan: Plan) -> Stream {
  claim identical(result.plan, old plan) and result.rows_read == 0 and result.rows_written == 0

  frame = plan.grid.frame
  Stream {
    plan,
    buffers: [RowBuffer(frame, :red), RowBuffer(frame, :green), RowBuffer(frame, :blue)],
  }
}

pub fn Stream.frame(self) -> Extent { @plan.grid.frame }
pub fn Stream.row_bytes(self) -> Int { @frame().width * bytes_per_pixel }

// Returns the most rows that a color has really held at once.
pub fn Stream.peak_rows(self, color: Color) -> Int { @buffers[Int(color)].peak_held }

pub fn Stream.peaks(self) -> [Int; 3] { [@peak_rows(:red), @peak_rows(:green), @peak_rows(:blue)] }

// Takes the next source row, once pull has nothing more to give. The row after a frame's last is
// the first of a new frame.
pub fn Stream.push(edit self, raw_row: [u8]) {
  require raw_row.size == @row_bytes(), not @has_ready_row()
  claim identical(@plan, old @plan)
  claim if old @rows_read == @frame().height {
    @received == [raw_row] and @rows_written == 0
  } else {
    @received == old @received + [raw_row] and @rows_written == old @rows_written
  }

  claim if (old self).has_reached_peak() { @has_reached_peak() }
  claim terminates

  if @rows_read == @frame().height { @start_frame() }
  @store(raw_row)
}

// Returns the next output row, unless it's still waiting for a source row.
pub fn Stream.pull(edit self) -> List<u8>? {
  claim identical(@plan, old @plan) and @received == old @received
  claim (result is not none) == (old self).has_ready_row()
  claim @rows_written == old @rows_written + Int(result is not none)
  claim terminates

  // However the frame goes on, this is the row that warping all of it at once would give.
  claim if result is some(output) {
    every frame: List<List<u8>> {
      if @may_be_reading(frame) { is_warped_row(output, @plan.grid, frame, old @rows_written) }
    }
  }

  // A frame that has been read is written in full, and leaves nothing behind for the next.
  claim if result is none and @rows_read == @frame().height {
    @rows_written == @frame().height and @holds_nothing()
  }

  // One whole frame takes the measured peak to the planned one, where it stays.
  claim if @rows_written == @frame().height or (old self).has_reached_peak() { @has_reached_peak() }

  if not @has_ready_row() { return none }
  output = @draw_row()
  @finish_row()
  output
}

pub spec fn Stream.may_be_reading(self, frame: [List<u8>]) -> Bool {
  is_frame(frame, @plan.grid) and @received.is_prefix_of(frame)
}

pub spec fn Stream.is_between_frames(self) -> Bool {
  @rows_read == @rows_written and (@rows_read == 0 or @rows_read == @frame().height)
}

pub spec fn Stream.has_reached_peak(self) -> Bool {
  every color: Color { @peak_rows(color) == @plan.peak_rows(color) }
}

pub spec fn Stream.holds_nothing(self) -> Bool {
  every color: Color {
    every pixels in @buffers[Int(color)].rows { pixels.is_empty() }
  }
}

pub fn Stream.has_ready_row(self) -> Bool {
  @rows_written < @frame().height and @plan.ready_after[@rows_written] < @rows_read
}

// The buffers are already empty, since each row was discarded at its last use.
fn Stream.start_frame(edit self) {
  proved require @rows_written == @frame().height

  @rows_read = 0
  @rows_written = 0
  @received = proof_only([])
}

fn Stream.store(edit self, raw_row: [u8]) {
  proved require raw_row.size == @row_bytes(), @rows_read < @frame().height, not @has_ready_row()
  claim @received == old @received + [raw_row]
  claim every color: Color { @peak_rows(color) >= (old self).peak_rows(color) }

  spec before = self
  for at, color in Color.all {
    invariant every each: Color {
      if Int(each) < at {
        has_stored(@buffers[Int(each)], before, each, raw_row)
      } else {
        identical(@buffers[Int(each)], before.buffers[Int(each)])
      }
    }

    if @plan.is_used(color, @rows_read) { @buffers[at].keep(@rows_read, raw_row) }
    proof storing_follows_the_plan(@buffers[at], before, color, raw_row)
  }

  @rows_read += 1
  @received = proof_only(@received + [raw_row])
}

fn Stream.draw_row(self) -> List<u8> {
  proved require @has_ready_row()
  claim every frame: List<List<u8>> {
    if @may_be_reading(frame) { is_warped_row(result, @plan.grid, frame, @rows_written) }
  }

  interleave(@draw(:red), @draw(:green), @draw(:blue))
}

fn Stream.draw(self, color: Color) -> List<u8> {
  proved require @has_ready_row()
  claim result.size == @frame().width
  claim every frame: List<List<u8>> {
    every x, value in result {
      if @may_be_reading(frame) {
        value == value_at(plane_of(frame, color), source_of(@plan.grid, color, x, @rows_written))
      }
    }
  } by {
    buffer_stands_for_the_frame(self, color, x, frame)
  }

  buffer = @buffers[Int(color)]
  points = @plan.grid.row_points(color, @rows_written)
  List.filled_by(points.size, x => {
    proof sampled_rows_are_held(self, color, x)
    buffer.sample(points[x])
  })
}

fn Stream.finish_row(edit self) {
  proved require @has_ready_row()
  claim @rows_written == old @rows_written + 1
  claim every color: Color { @peak_rows(color) == (old self).peak_rows(color) }

  spec before = self
  prove every color: Color {
    has_counted(@peak_rows(color), @plan, color, @rows_written + 1)
  } by {
    ready_row_is_counted(self, color)
  }

  for at, color in Color.all {
    proof discards_are_held(before, color)
    @buffers[at].discard(@plan.discards(color, @rows_written))
  }

  @rows_written += 1
}

fn interleave(red: [u8], green: [u8], blue: [u8]) -> List<u8> {
  require green.size == red.size, blue.size == red.size
  claim result.size == 3 * red.size
  claim every x in 0..red.size {
    result[3 * x] == red[x] and result[3 * x + 1] == green[x] and result[3 * x + 2] == blue[x]
  }

  var raw_row = List.filled(red.size * bytes_per_pixel, u8(0))
  for x in 0..red.size {
    raw_row[x * bytes_per_pixel] = red[x]
    raw_row[x * bytes_per_pixel + 1] = green[x]
    raw_row[x * bytes_per_pixel + 2] = blue[x]
  }

  raw_row
}
