// The definition of a warp, for a frame that's all in memory. It never runs: the other modules
// claim to agree with it. So that it can't share their mistakes, it uses none of their functions.
part proofs/whole_frame

import ./grid { Grid }
import ./picture { Color, Extent, Point }

// The first frames of an input, each warped by itself, one after another.
pub spec fn warped_frames(grid: Grid, input: [u8], count: Int) -> [u8] {
  range_list(0, count).flat_map(index => {
    warped_rows(grid, frame_at(grid, input, index * frame_bytes(grid)), 0, grid.frame.height)
  })
}

// The same by rows, which are counted through all the frames.
pub spec fn output_rows(grid: Grid, input: [u8], first: Int, end: Int) -> [u8] {
  range_list(first, end).flat_map(index => output_row(grid, input, index))
}

pub spec fn output_row(grid: Grid, input: [u8], index: Int) -> List<u8> {
  opaque

  warped_row(grid, input_frame(grid, input, index / grid.frame.height), index % grid.frame.height)
}

pub spec fn input_frame(grid: Grid, input: [u8], index: Int) -> [List<u8>] {
  opaque

  claim is_frame(result, grid)

  frame_at(grid, input, index * frame_bytes(grid))
}

pub spec fn input_row(grid: Grid, input: [u8], index: Int) -> List<u8> {
  row_at(grid, input, index * 3 * grid.frame.width)
}

pub spec fn frame_bytes(grid: Grid) -> Int {
  claim result > 0

  3 * grid.frame.width * grid.frame.height
}

// The raw rows of the frame that starts at an offset. Any part past the input's end is black.
pub spec fn frame_at(grid: Grid, input: [u8], start: Int) -> [List<u8>] {
  range_list(0, grid.frame.height).map(y => row_at(grid, input, start + y * 3 * grid.frame.width))
}

pub spec fn row_at(grid: Grid, input: [u8], start: Int) -> List<u8> {
  opaque

  claim result.size == 3 * grid.frame.width

  range_list(0, 3 * grid.frame.width).map(at => input.get(start + at) else 0)
}

pub spec fn warped_rows(grid: Grid, frame: [List<u8>], first: Int, end: Int) -> [u8] {
  range_list(first, end).flat_map(y => warped_row(grid, frame, y))
}

pub spec fn warped_row(grid: Grid, frame: [List<u8>], y: Int) -> List<u8> {
  opaque

  range_list(0, 3 * grid.frame.width).map(at => {
    color = color_at(at)
    u8.wrap(value_at(plane_of(frame, color), source_of(grid, color, at / 3, y)))
  })
}

// The color of a byte in a raw row.
spec fn color_at(at: Int) -> Color {
  if at % 3 == 0 { :red } else if at % 3 == 1 { :green } else { :blue }
}

// Whether these raw rows make one frame of the grid's size.
pub spec fn is_frame(frame: [List<u8>], grid: Grid) -> Bool {
  frame.size == grid.frame.height
    and every raw_row in frame { raw_row.size == 3 * grid.frame.width }
}

// Whether output is row y of the warped frame.
pub spec fn is_warped_row(output: [u8], grid: Grid, frame: [List<u8>], y: Int) -> Bool {
  output.size == 3 * grid.frame.width and every color: Color {
    every x in 0..grid.frame.width {
      output[3 * x + Int(color)] == value_at(plane_of(frame, color), source_of(grid, color, x, y))
    }
  }
}

// A plane is one color of a frame.
pub spec fn plane_of(frame: [List<u8>], color: Color) -> [List<u8>] {
  frame.map(raw_row => color_of(raw_row, color))
}

pub spec fn color_of(raw_row: [u8], color: Color) -> List<u8> {
  opaque

  claim result.size == raw_row.size / 3
  claim every x, value in result { value == raw_row[3 * x + Int(color)] }

  range_list(0, raw_row.size / 3).map(x => raw_row[3 * x + Int(color)])
}

pub spec fn value_at(plane: [List<u8>], position: Position) -> Int {
  opaque

  (column, across) = (position.x.floor_div(256), position.x.floor_mod(256))
  (row, down) = (position.y.floor_div(256), position.y.floor_mod(256))
  bilinear(
    pixel_at(plane, column, row),
    pixel_at(plane, column + 1, row),
    pixel_at(plane, column, row + 1),
    pixel_at(plane, column + 1, row + 1),
    Extent { width: 256, height: 256 },
    across,
    down,
  )
}

// Everything outside the plane is black.
pub spec fn pixel_at(plane: [List<u8>], column: Int, row: Int) -> Int {
  if 0 <= row < plane.size and 0 <= column < plane[row].size { plane[row][column] } else { 0 }
}

pub spec data Position { x: Int, y: Int }  // in 256ths of a pixel

pub spec fn position_of(point: Point) -> Position { Position { x: point.x, y: point.y } }

// Where the output pixel (x, y) samples a color.
pub spec fn source_of(grid: Grid, color: Color, x: Int, y: Int) -> Position {
  opaque

  (column, across) = (x / grid.cell.width, x % grid.cell.width)
  (row, down) = (y / grid.cell.height, y % grid.cell.height)
  top_left = node(grid, color, column, row)
  top_right = node(grid, color, column + 1, row)
  bottom_left = node(grid, color, column, row + 1)
  bottom_right = node(grid, color, column + 1, row + 1)
  Position {
    x: bilinear(top_left.x, top_right.x, bottom_left.x, bottom_right.x, grid.cell, across, down),
    y: bilinear(top_left.y, top_right.y, bottom_left.y, bottom_right.y, grid.cell, across, down),
  }
}

pub spec fn node(grid: Grid, color: Color, column: Int, row: Int) -> Position {
  columns = (grid.frame.width - 1) / grid.cell.width + 2
  points = grid.nodes.get(row * columns + column) else return Position { x: 0, y: 0 }
  position_of(points[Int(color)])
}

// The value inside a box, given those at its corners. It's rounded to the nearest, and a half goes
// up.
pub spec fn bilinear(
  top_left: Int,
  top_right: Int,
  bottom_left: Int,
  bottom_right: Int,
  box: Extent,
  across: Int,
  down: Int,
) -> Int {
  left = top_left * (box.height - down) + bottom_left * down
  right = top_right * (box.height - down) + bottom_right * down
  area = box.width * box.height
  (left * (box.width - across) + right * across + area / 2).floor_div(area)
}

// Whether a source row has a share in the value at a position.
pub spec fn touches_row(position: Position, width: Int, row: Int) -> Bool {
  -256 < position.x < width * 256 and (position.y - row * 256).abs() < 256
}

// Whether a source row has a share in one color of output row y.
pub spec fn samples_row(grid: Grid, color: Color, y: Int, row: Int) -> Bool {
  opaque

  0 <= y < grid.frame.height and 0 <= row < grid.frame.height and any x in 0..grid.frame.width {
    touches_row(source_of(grid, color, x, y), grid.frame.width, row)
  }
}

// Whether each node samples its own pixel, for every color.
pub spec fn is_identity(grid: Grid) -> Bool {
  every color: Color {
    every row in 0..=(grid.frame.height - 1) / grid.cell.height + 1 {
      every column in 0..=(grid.frame.width - 1) / grid.cell.width + 1 {
        node(grid, color, column, row)
          == Position { x: 256 * column * grid.cell.width, y: 256 * row * grid.cell.height }
      }
    }
  }
}

// An identity grid gives whole frames back unchanged.
pub proof fn identity_returns_the_input(grid: Grid, input: [u8], count: Int) {
  require is_identity(grid), count >= 0, count * frame_bytes(grid) <= input.size
  claim warped_frames(grid, input, count) == input[..count * frame_bytes(grid)]

  if count > 0 {
    identity_returns_the_input(grid, input, count - 1)
    identity_returns_the_rows(grid, input, (count - 1) * frame_bytes(grid), grid.frame.height)
  }
}

// A frame comes out just as it would alone, whatever comes before or after it.
pub proof fn frames_never_bleed(grid: Grid, input: [u8], index: Int) {
  spec start = index * frame_bytes(grid)

  require index >= 0, start + frame_bytes(grid) <= input.size

  claim warped_frames(grid, input, index + 1)
    == warped_frames(grid, input, index)
      + warped_frames(grid, input[start..start + frame_bytes(grid)], 1)

  frame_is_its_own_bytes(grid, input, start)
}
