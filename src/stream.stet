// Warps frames a row at a time, holding only the source rows that the plan calls for.
must not panic

part proofs/stream

import ./frame_warp { FrameWarp }
import ./picture { Color, Extent, bytes_per_pixel }
import ./plan {
  Plan, due_rows_come_first, due_rows_only_grow, frames_go_out_in_turn, peak_before, rows_in_frame,
  rows_in_run,
}
import ./whole_frame { input_frame, input_row, output_row }

// At a steady pace, the previous frame's last rows may be written while the current one arrives.
pub type Stream {
  pub readonly plan: Plan,
  pub readonly previous: FrameWarp,
  pub readonly current: FrameWarp,
  pub readonly frames_read: Size = 0,     // before the current one
  pub readonly peaks: [Int; 3] = [0; 3],  // the most rows that each color has really held at once
  pub readonly is_closed: Bool = false,
}
  claim @previous.follows(@plan) and @current.follows(@plan)
  claim if @frames_read == 0 {
    not @has_leftovers()
  } else {
    @previous.rows_read == @frame().height
  }
  claim @frames_read < Size.largest() or @current.rows_read == 0

  // No output row is written out of turn, or before it's due while more input may come.
  claim if @has_leftovers() { @current.rows_written == 0 }
  claim @current.rows_written <= @plan.rows_due(@current.rows_read)
  claim if @frames_read > 0 and not @is_closed {
    @previous.rows_written <= @plan.rows_due(@plan.period() + @current.rows_read)
  }

  claim every color: Color { 0 <= @peaks[Int(color)] <= @plan.peak_rows(color) }
  claim every color: Color {
    has_counted(@peaks[Int(color)], @plan, color, @frames_read, @current.rows_read)
  }

  // Until a second frame begins, the peaks are those of one frame by itself.
  claim every color: Color {
    if @frames_read == 0 {
      @peaks[Int(color)] == peak_before(@plan.last_ticks(color), @current.rows_read)
    } else if @frames_read == 1 and @current.rows_read == 0 {
      @peaks[Int(color)] == peak_before(@plan.last_ticks(color), @frame().height)
    }
  }

// The peak has counted the rows that were wanted at each tick so far of the frame that reaches it.
pub spec fn has_counted(peak: Int, plan: Plan, color: Color, frames: Int, rows_read: Int) -> Bool {
  every tick in 0..plan.grid.frame.height {
    if frames + Int(tick < rows_read) >= plan.frames_to_peak() {
      rows_in_run(plan.last_ticks(color), plan.period(), tick) <= peak
    }
  }
}

pub fn Stream.new(take plan: Plan) -> Stream {
  claim identical(result.plan, old plan) and result.is_new()

  Stream {
    previous: FrameWarp(plan, rows_written: plan.grid.frame.height),
    current: FrameWarp(plan),
    plan,
  }
}

pub fn Stream.frame(self) -> Extent { @plan.grid.frame }
pub fn Stream.row_bytes(self) -> Int { @frame().width * bytes_per_pixel }

// Takes the next source row, once pull has nothing more to give. The row after a frame's last is
// the first of a new frame.
pub fn Stream.push(edit self, raw_row: [u8]) {
  proved require raw_row.size == @row_bytes(), @frames_read < Size.largest()
  proved require @is_waiting(), not @is_closed
  claim identical(@plan, old @plan) and not @is_closed
  claim @rows_in() == (old self).rows_in() + 1 and @rows_out() == (old self).rows_out()
  claim every input: List<u8> {
    if (old self).may_be_reading(input)
        and raw_row == input_row(@plan.grid, input, (old self).rows_in()) {
      @may_be_reading(input)
    }
  }

  claim every color: Color {
    @peaks[Int(color)]
      == max((old @peaks)[Int(color)], @previous.held(color) + @current.held(color))
  }

  claim terminates

  spec before = self
  prove every input: List<u8> {
    input_row(@plan.grid, input, @rows_in())
      == input_frame(@plan.grid, input, @frames_read)[@current.rows_read]
  } by {
    whole_frame.rows_belong_to_a_frame(@plan.grid, input, @frames_read, @current.rows_read)
  }

  proof due_rows_only_grow(@plan, @plan.period() + @current.rows_read)
  @current.store(@plan, raw_row)
  proof held_rows_are_planned(before, @current, :red)
  proof held_rows_are_planned(before, @current, :green)
  proof held_rows_are_planned(before, @current, :blue)
  for at, color in Color.all {
    @peaks[at] = max(@peaks[at], @previous.held(color) + @current.held(color))
  }
}

// Returns the next output row, if it's due before the next source row.
pub fn Stream.pull(edit self) -> List<u8>? {
  claim identical(@plan, old @plan) and @is_closed == old @is_closed and @peaks == old @peaks
  claim @rows_in() == (old self).rows_in()
  claim @rows_out() == (old self).rows_out() + Int(result is not none)
  claim if result is none { @is_waiting() }
  claim terminates

  // However the input goes on, this is the row that warping whole frames at once would give.
  claim every input: List<u8> {
    if (old self).may_be_reading(input) {
      @may_be_reading(input)
        and if result is some(row) { row == output_row(@plan.grid, input, (old self).rows_out()) }
    }
  }

  if @current.rows_read == @frame().height and not @has_leftovers() { @start_frame() }
  if not @has_due_row() { return none }

  spec index = @frames_read - Int(@has_leftovers())
  spec y = if @has_leftovers() { @previous.rows_written } else { @current.rows_written }
  proof due_rows_come_first(@plan, @current.rows_read)
  proof due_rows_come_first(@plan, @plan.period() + @current.rows_read)
  output = if @has_leftovers() { @previous.next_row(@plan) } else { @current.next_row(@plan) }
  prove every input: List<u8> {
    if (old self).may_be_reading(input) {
      output == output_row(@plan.grid, input, index * @plan.grid.frame.height + y)
    }
  } by {
    whole_frame.warped_row_is_unique(output, @plan.grid, input_frame(@plan.grid, input, index), y)
  }

  output
}

// Ends the input. The rest of the last whole frame is then due, but no more of a short one.
pub fn Stream.close(edit self) { @is_closed = true }

// Without a pace, or once the input has ended, a frame that has been read is written in full, and
// leaves nothing behind.
pub proof fn nothing_outlasts_its_frame(stream: Stream, color: Color) {
  require stream.is_waiting(), stream.current.rows_read == 0
  require stream.plan.pace is none or stream.is_closed
  claim not stream.has_leftovers()
  claim stream.previous.held(color) == 0 and stream.current.held(color) == 0

  frame_warp.nothing_is_left(stream.previous, stream.plan, color)
}

// These two count the rows of all frames.
pub spec fn Stream.rows_in(self) -> Int { @frames_read * @frame().height + @current.rows_read }

pub spec fn Stream.rows_out(self) -> Int {
  (@frames_read - 1) * @frame().height + @previous.rows_written + @current.rows_written
}

pub spec fn Stream.may_be_reading(self, input: [u8]) -> Bool {
  @current.may_be_reading(@plan, input_frame(@plan.grid, input, @frames_read))
    and @previous.may_be_reading(@plan, input_frame(@plan.grid, input, @frames_read - 1))
}

pub spec fn Stream.is_new(self) -> Bool {
  @frames_read == 0 and @previous.rows_read == 0 and @current.rows_read == 0 and not @is_closed
}

pub spec fn Stream.is_waiting(self) -> Bool {
  @current.rows_read < @frame().height and not @has_due_row()
}

// Whether the previous frame still has rows to write.
fn Stream.has_leftovers(self) -> Bool { @previous.rows_written < @frame().height }

fn Stream.has_due_row(self) -> Bool {
  next_tick = @current.rows_read
  if @has_leftovers() {
    @is_closed or @plan.due[@previous.rows_written] < @plan.period() + next_tick
  } else {
    @current.rows_written < @frame().height and @plan.due[@current.rows_written] < next_tick
  }
}

fn Stream.start_frame(edit self) {
  proved require @current.rows_read == @frame().height, not @has_leftovers()

  swap(edit @previous, edit @current)
  @current.restart(@plan)
  @frames_read += 1
}
