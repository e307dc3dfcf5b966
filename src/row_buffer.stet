// The source rows of one color that are in memory, and the interpolation between their pixels.
import ./picture { Extent, Length, Point, steps_per_pixel }

pub type RowBuffer {
  pub readonly width: Length,
  pub readonly rows: List<List<u8>>,  // by source row, and empty unless that row is held
  pub readonly held: Int = 0,
  pub readonly peak_held: Int = 0,
}

pub fn RowBuffer.new(frame: Extent) -> RowBuffer {
  RowBuffer { width: frame.width, rows: List.filled(frame.height, List<u8>()) }
}

pub fn RowBuffer.keep(edit self, row: Int, take pixels: List<u8>) {
  require 0 <= row < @rows.size, @rows[row].is_empty(), pixels.size == @width

  @rows[row] = pixels
  @held += 1
  @peak_held = max(@peak_held, @held)
}

pub fn RowBuffer.discard(edit self, row: Int) {
  require 0 <= row < @rows.size, not @rows[row].is_empty()

  @rows[row] = []
  @held -= 1
}

// Blends the four pixels around a point. It rounds only once, to the nearest, and a half goes up.
pub inline fn RowBuffer.sample(self, point: Point) -> u8 {
  across = point.x.floor_mod(steps_per_pixel)
  down = point.y.floor_mod(steps_per_pixel)
  upper = mix(@pixel(point.left(), point.top()), @pixel(point.right(), point.top()), across)
  lower = mix(@pixel(point.left(), point.bottom()), @pixel(point.right(), point.bottom()), across)
  scale = steps_per_pixel * steps_per_pixel
  u8((mix(upper, lower, down) + scale / 2) / scale)
}

// Everything outside the frame is black.
inline fn RowBuffer.pixel(self, column: Int, row: Int) -> u8 {
  if 0 <= column < @width and 0 <= row < @rows.size { @rows[row][column] } else { 0 }
}

// Returns the value that's some steps of the way from first to second, times steps_per_pixel.
inline fn mix(first: Int, second: Int, steps: Int) -> Int {
  first * (steps_per_pixel - steps) + second * steps
}
