// The coarse grid, which says where in the source each output pixel samples each color.
import ./picture { Color, Extent, Length, Point }
import ./ramp { Ramp, value_is_exact }
import ./whole_frame { position_of, source_of }

// The source point of each color, at one corner of a cell.
pub type Node = [Point; 3]

// The nodes go left to right and then top to bottom. The one in column i and row j belongs to the
// output pixel (i * cell.width, j * cell.height), so the last ones lie past the frame's edge.
pub data Grid { frame: Extent, cell: Extent, nodes: List<Node> }
  where nodes.size == nodes_along(frame.width, cell.width) * nodes_along(frame.height, cell.height)

// Returns how many nodes it takes for cells to cover one side of a frame.
pub fn nodes_along(side: Length, cell: Length) -> Int { (side - 1) / cell + 2 }

fn Grid.node(self, color: Color, column: Int, row: Int) -> Point {
  require 0 <= column < nodes_along(@frame.width, @cell.width)
  require 0 <= row < nodes_along(@frame.height, @cell.height)
  claim position_of(result) == whole_frame.node(self, color, column, row)

  @nodes[row * nodes_along(@frame.width, @cell.width) + column][Int(color)]
}

// Returns the source point of each pixel in output row y.
pub fn Grid.row_points(self, color: Color, y: Int) -> List<Point> {
  require 0 <= y < @frame.height
  claim result.size == @frame.width
  claim every x, point in result { position_of(point) == source_of(self, color, x, y) }

  var points = List.filled(@frame.width, Point { x: 0, y: 0 })
  for column in 0..nodes_along(@frame.width, @cell.width) - 1 {
    start = column * @cell.width
    @fill_cell(edit points[start..min(start + @cell.width, @frame.width)], color, column, y)
  }

  points
}

// Fills in the part of output row y that crosses one column of cells.
fn Grid.fill_cell(self, edit points: [Point], color: Color, column: Int, y: Int) {
  require 0 <= column < nodes_along(@frame.width, @cell.width) - 1
  require 0 <= y < @frame.height, points.size <= @cell.width
  claim every across, point in points {
    position_of(point) == source_of(self, color, column * @cell.width + across, y)
  }

  (row, down) = (y / @cell.height, y % @cell.height)
  top_left = @node(color, column, row)
  top_right = @node(color, column + 1, row)
  bottom_left = @node(color, column, row + 1)
  bottom_right = @node(color, column + 1, row + 1)
  var xs = Ramp(top_left.x, top_right.x, bottom_left.x, bottom_right.x, @cell, down)
  var ys = Ramp(top_left.y, top_right.y, bottom_left.y, bottom_right.y, @cell, down)
  spec first_x = xs
  spec first_y = ys
  for across in 0..points.size {
    // The ramps never drift: each is exactly its start plus this many steps.
    invariant xs.is_after(first_x, across) and ys.is_after(first_y, across)

    proof value_is_exact(xs, first_x, across)
    proof value_is_exact(ys, first_y, across)
    points[across] = Point { x: xs.value, y: ys.value }
    xs.advance()
    ys.advance()
  }
}
