// The definition of a warp, for a frame that's all in memory. It never runs: the other modules
// claim to agree with it. So that it can't share their mistakes, it uses none of their functions.
import ./grid { Grid }
import ./picture { Color, Extent }

pub spec data Position { x: Int, y: Int }  // in 256ths of a pixel

// Where the output pixel (x, y) samples a color.
pub spec fn source_of(grid: Grid, color: Color, x: Int, y: Int) -> Position {
  opaque

  (column, across) = (x / grid.cell.width, x % grid.cell.width)
  (row, down) = (y / grid.cell.height, y % grid.cell.height)
  top_left = node(grid, color, column, row)
  top_right = node(grid, color, column + 1, row)
  bottom_left = node(grid, color, column, row + 1)
  bottom_right = node(grid, color, column + 1, row + 1)
  Position {
    x: bilinear(top_left.x, top_right.x, bottom_left.x, bottom_right.x, grid.cell, across, down),
    y: bilinear(top_left.y, top_right.y, bottom_left.y, bottom_right.y, grid.cell, across, down),
  }
}

pub spec fn node(grid: Grid, color: Color, column: Int, row: Int) -> Position {
  columns = (grid.frame.width - 1) / grid.cell.width + 2
  points = grid.nodes.get(row * columns + column) else return Position { x: 0, y: 0 }
  Position { x: points[Int(color)].x, y: points[Int(color)].y }
}

// The value inside a box, given those at its corners. It's rounded to the nearest, and a half goes
// up.
pub spec fn bilinear(
  top_left: Int,
  top_right: Int,
  bottom_left: Int,
  bottom_right: Int,
  box: Extent,
  across: Int,
  down: Int,
) -> Int {
  left = top_left * (box.height - down) + bottom_left * down
  right = top_right * (box.height - down) + bottom_right * down
  area = box.width * box.height
  (left * (box.width - across) + right * across + area / 2).floor_div(area)
}
