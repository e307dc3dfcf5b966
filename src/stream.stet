// Warps frames a row at a time, holding only the source rows that the plan calls for.
import ./picture { Color, Extent, bytes_per_pixel }
import ./plan { Plan }
import ./row_buffer { RowBuffer }

pub type Stream {
  pub readonly plan: Plan,
  buffers: [RowBuffer; 3],
  pub readonly rows_read: Int = 0,  // of the current frame
  rows_written: Int = 0,            // likewise
}

pub fn Stream.new(take plan: Plan) -> Stream {
  frame = plan.grid.frame
  Stream { plan, buffers: [RowBuffer(frame), RowBuffer(frame), RowBuffer(frame)] }
}

pub fn Stream.frame(self) -> Extent { @plan.grid.frame }
pub fn Stream.row_bytes(self) -> Int { @frame().width * bytes_per_pixel }

// Returns the most rows that a color has really held at once.
pub fn Stream.peak_rows(self, color: Color) -> Int { @buffers[Int(color)].peak_held }

// Takes the next source row, and writes each output row that was waiting for it. The row after a
// frame's last is the first of a new frame. If write fails, the stream can't go on.
pub fn Stream.push<E>(edit self, row: [u8], write: fn([u8]) fails E) {
  require row.size == @row_bytes()

  @store(row)
  while @has_ready_row() { write(@next_row()) }
  if @rows_read == @frame().height {
    @rows_read = 0
    @rows_written = 0
  }
}

fn Stream.has_ready_row(self) -> Bool {
  @rows_written < @frame().height and @plan.ready_after[@rows_written] < @rows_read
}

fn Stream.store(edit self, row: [u8]) {
  for color in Color.all {
    if @plan.is_used(color, @rows_read) { @buffers[Int(color)].keep(@rows_read, plane(row, color)) }
  }

  @rows_read += 1
}

fn plane(row: [u8], color: Color) -> List<u8> {
  List.filled_by(row.size / bytes_per_pixel, x => row[x * bytes_per_pixel + Int(color)])
}

// Computes the next output row, and discards the source rows that it was the last to use.
fn Stream.next_row(edit self) -> List<u8> {
  var output = List.filled(@row_bytes(), u8(0))
  for color in Color.all {
    edit buffer = @buffers[Int(color)]
    for x, point in @plan.grid.row_points(color, @rows_written) {
      output[x * bytes_per_pixel + Int(color)] = buffer.sample(point)
    }

    for row in @plan.discards(color, @rows_written) { buffer.discard(row) }
  }

  @rows_written += 1
  output
}
