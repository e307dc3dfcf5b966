// Warps frames a row at a time, holding only the source rows that the plan calls for.
must not panic

import ./frame_warp { FrameWarp }
import ./picture { Color, Extent, bytes_per_pixel }
import ./plan { Plan, rows_wanted }
import ./whole_frame { is_frame, is_warped_row }

pub type Stream { pub readonly plan: Plan, pub readonly current: FrameWarp }
  claim @current.follows(@plan)

  // No output row is written before it's ready, and no source row is read while one is ready.
  claim every y, newest in @plan.ready_after {
    if y < @current.rows_written {
      newest < @current.rows_read
    } else if y == @current.rows_written {
      @current.rows_read <= newest + 1
    }
  }

  claim every color: Color { @peak_rows(color) <= @plan.peak_rows(color) }

  // The measured peak has counted all the rows that were wanted as each output row was written.
  claim every color: Color {
    has_counted(@peak_rows(color), @plan, color, @current.rows_written)
  }

pub spec fn has_counted(peak_rows: Int, plan: Plan, color: Color, rows_written: Int) -> Bool {
  every y, newest in plan.ready_after {
    if y < rows_written {
      rows_wanted(plan.colors[Int(color)].last_use, newest + 1, y) <= peak_rows
    }
  }
}

pub fn Stream.new(take plan: Plan) -> Stream {
  claim identical(result.plan, old plan)
    and result.current.rows_read == 0
    and result.current.rows_written == 0

  Stream { current: FrameWarp(plan), plan }
}

pub fn Stream.frame(self) -> Extent { @plan.grid.frame }
pub fn Stream.row_bytes(self) -> Int { @frame().width * bytes_per_pixel }

// Returns the most rows that a color has really held at once.
pub fn Stream.peak_rows(self, color: Color) -> Int { @current.buffers[Int(color)].peak_held }

pub fn Stream.peaks(self) -> [Int; 3] { [@peak_rows(:red), @peak_rows(:green), @peak_rows(:blue)] }

// Takes the next source row, once pull has nothing more to give. The row after a frame's last is
// the first of a new frame.
pub fn Stream.push(edit self, raw_row: [u8]) {
  require raw_row.size == @row_bytes(), not @has_ready_row()
  claim identical(@plan, old @plan)
  claim if old @current.rows_read == @frame().height {
    @current.received == [raw_row] and @current.rows_written == 0
  } else {
    @current.received == old @current.received + [raw_row]
      and @current.rows_written == old @current.rows_written
  }

  claim if (old self).has_reached_peak() { @has_reached_peak() }
  claim terminates

  if @current.rows_read == @frame().height { @current.restart(@plan) }
  @current.store(@plan, raw_row)
}

// Returns the next output row, unless it's still waiting for a source row.
pub fn Stream.pull(edit self) -> List<u8>? {
  claim identical(@plan, old @plan) and @current.received == old @current.received
  claim (result is not none) == (old self).has_ready_row()
  claim @current.rows_written == old @current.rows_written + Int(result is not none)
  claim terminates

  // However the frame goes on, this is the row that warping all of it at once would give.
  claim if result is some(output) {
    every frame: List<List<u8>> {
      if @may_be_reading(frame) {
        is_warped_row(output, @plan.grid, frame, old @current.rows_written)
      }
    }
  }

  // A frame that has been read is written in full, and leaves nothing behind for the next.
  claim if result is none and @current.rows_read == @frame().height {
    @current.rows_written == @frame().height and @holds_nothing()
  }

  // One whole frame takes the measured peak to the planned one, where it stays.
  claim if @current.rows_written == @frame().height or (old self).has_reached_peak() {
    @has_reached_peak()
  }

  if not @has_ready_row() { return none }
  @current.next_row(@plan)
}

pub spec fn Stream.may_be_reading(self, frame: [List<u8>]) -> Bool {
  is_frame(frame, @plan.grid) and @current.received.is_prefix_of(frame)
}

pub spec fn Stream.is_between_frames(self) -> Bool {
  @current.rows_read == @current.rows_written
    and (@current.rows_read == 0 or @current.rows_read == @frame().height)
}

pub spec fn Stream.has_reached_peak(self) -> Bool {
  every color: Color { @peak_rows(color) == @plan.peak_rows(color) }
}

pub spec fn Stream.holds_nothing(self) -> Bool {
  every color: Color {
    every pixels in @current.buffers[Int(color)].rows { pixels.is_empty() }
  }
}

pub fn Stream.has_ready_row(self) -> Bool {
  @current.rows_written < @frame().height
    and @plan.ready_after[@current.rows_written] < @current.rows_read
}
