// The source rows of one color that are in memory, and the interpolation between their pixels.
import ./picture { Color, Extent, Length, Point, bytes_per_pixel, steps_per_pixel }
import ./whole_frame { bilinear, color_of, pixel_at, position_of, touches_row, value_at }

pub type RowBuffer {
  pub readonly color: Color,
  pub readonly width: Length,
  pub readonly rows: List<List<u8>>,  // by source row, and empty unless that row is held
  pub readonly held: Size = 0,
}
  claim every pixels in @rows { pixels.is_empty() or pixels.size == @width }
  claim @held == @rows.count(pixels => not pixels.is_empty())

pub fn RowBuffer.new(frame: Extent, color: Color) -> RowBuffer {
  claim result.color == color and result.width == frame.width and result.rows.size == frame.height
  claim every pixels in result.rows { pixels.is_empty() }

  RowBuffer { color, width: frame.width, rows: List.filled(frame.height, List<u8>()) }
}

pub spec fn RowBuffer.has(self, row: Int) -> Bool {
  0 <= row < @rows.size and not @rows[row].is_empty()
}

// Keeps this buffer's color of a source row.
pub fn RowBuffer.keep(edit self, row: Int, raw_row: [u8]) {
  require 0 <= row < @rows.size, @rows[row].is_empty(), raw_row.size == @width * bytes_per_pixel
  claim @rows == (old @rows).with_item_at(row, color_of(raw_row, @color))

  @rows[row] = List.filled_by(@width, x => raw_row[x * bytes_per_pixel + Int(@color)])
  @held += 1
}

pub fn RowBuffer.discard(edit self, old_rows: [Int]) {
  proved require every at, row in old_rows { @has(row) and not old_rows[..at].has(row) }
  claim @rows.size == (old @rows).size
  claim every row, pixels in @rows {
    if old_rows.has(row) { pixels.is_empty() } else { pixels == (old @rows)[row] }
  }

  for at, row in old_rows {
    invariant every other, pixels in @rows {
      if old_rows[..at].has(other) { pixels.is_empty() } else { pixels == (old @rows)[other] }
    }

    @rows[row] = []
    @held -= 1
  }
}

// Returns the source's value at a point.
pub inline fn RowBuffer.sample(self, point: Point) -> u8 {
  proved require every row in 0..@rows.size {
    if touches_row(position_of(point), @width, row) { @has(row) }
  }

  claim result == value_at(@rows, position_of(point))
  claim never panics

  (left, right, top, bottom) = (point.left(), point.right(), point.top(), point.bottom())

  // Most points are clear of the edges, so their pixels needn't be tested one by one.
  if left >= 0 and right < @width and top >= 0 and bottom < @rows.size {
    upper = @rows[top]
    lower = @rows[bottom]
    return blend(point, [upper[left], upper[right]], [lower[left], lower[right]])
  }

  blend(
    point,
    [@pixel(left, top), @pixel(right, top)],
    [@pixel(left, bottom), @pixel(right, bottom)],
  )
}

// Everything outside the frame is black.
inline fn RowBuffer.pixel(self, column: Int, row: Int) -> u8 {
  proved require if 0 <= column < @width and 0 <= row < @rows.size { @has(row) }
  claim result == pixel_at(@rows, column, row)

  if 0 <= column < @width and 0 <= row < @rows.size { @rows[row][column] } else { 0 }
}

// Blends the four pixels around a point. It rounds only once, to the nearest, and a half goes up.
inline fn blend(point: Point, upper: [u8; 2], lower: [u8; 2]) -> u8 {
  claim result == bilinear(
    upper[0],
    upper[1],
    lower[0],
    lower[1],
    Extent { width: 256, height: 256 },
    point.x.floor_mod(256),
    point.y.floor_mod(256),
  )

  across = point.x & (steps_per_pixel - 1)
  down = point.y & (steps_per_pixel - 1)
  scaled = mix(mix(upper[0], upper[1], across), mix(lower[0], lower[1], across), down)
  scale = steps_per_pixel * steps_per_pixel
  u8((scaled + scale / 2) / scale)
}

// Returns the value that's some steps of the way from first to second, times steps_per_pixel.
inline fn mix(first: Int, second: Int, steps: Int) -> Int {
  first * steps_per_pixel + (second - first) * steps
}
