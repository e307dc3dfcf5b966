// Warps frames a row at a time, holding only the source rows that the plan calls for.
import ./picture { Color, Extent, bytes_per_pixel }
import ./plan { Plan }
import ./row_buffer { RowBuffer }

pub type Stream {
  pub readonly plan: Plan,
  buffers: [RowBuffer; 3],
  rows_read: Int = 0,     // of the current frame
  rows_written: Int = 0,  // likewise
}

pub fn Stream.new(take plan: Plan) -> Stream {
  frame = plan.grid.frame
  Stream {
    plan,
    buffers: [RowBuffer(frame, :red), RowBuffer(frame, :green), RowBuffer(frame, :blue)],
  }
}

pub fn Stream.frame(self) -> Extent { @plan.grid.frame }
pub fn Stream.row_bytes(self) -> Int { @frame().width * bytes_per_pixel }

// Returns the most rows that a color has really held at once.
pub fn Stream.peak_rows(self, color: Color) -> Int { @buffers[Int(color)].peak_held }

// Takes the next source row, once pull has nothing more to give. The row after a frame's last is
// the first of a new frame.
pub fn Stream.push(edit self, raw_row: [u8]) {
  require raw_row.size == @row_bytes(), not @has_ready_row()

  if @rows_read == @frame().height { @start_frame() }
  @store(raw_row)
}

// Returns the next output row, unless it's still waiting for a source row.
pub fn Stream.pull(edit self) -> List<u8>? {
  if not @has_ready_row() { return none }
  output = @draw_row()
  @finish_row()
  output
}

fn Stream.has_ready_row(self) -> Bool {
  @rows_written < @frame().height and @plan.ready_after[@rows_written] < @rows_read
}

// The buffers are already empty, since each row was discarded at its last use.
fn Stream.start_frame(edit self) {
  @rows_read = 0
  @rows_written = 0
}

fn Stream.store(edit self, raw_row: [u8]) {
  for edit buffer in @buffers {
    if @plan.is_used(buffer.color, @rows_read) { buffer.keep(@rows_read, raw_row) }
  }

  @rows_read += 1
}

fn Stream.draw_row(self) -> List<u8> { interleave(@draw(:red), @draw(:green), @draw(:blue)) }

fn Stream.draw(self, color: Color) -> List<u8> {
  buffer = @buffers[Int(color)]
  @plan.grid.row_points(color, @rows_written).map(point => buffer.sample(point))
}

fn Stream.finish_row(edit self) {
  for edit buffer in @buffers { buffer.discard(@plan.discards(buffer.color, @rows_written)) }
  @rows_written += 1
}

fn interleave(red: [u8], green: [u8], blue: [u8]) -> List<u8> {
  require green.size == red.size, blue.size == red.size

  var raw_row = List.filled(red.size * bytes_per_pixel, u8(0))
  for x in 0..red.size {
    raw_row[x * bytes_per_pixel] = red[x]
    raw_row[x * bytes_per_pixel + 1] = green[x]
    raw_row[x * bytes_per_pixel + 2] = blue[x]
  }

  raw_row
}
