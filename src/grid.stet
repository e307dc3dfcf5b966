// The coarse grid, which says where in the source each output pixel samples each color.
import ./picture { Color, Coordinate, Extent, Length, Point }

// The source point of each color, at one corner of a cell.
pub type Node = [Point; 3]

// The nodes go left to right and then top to bottom. The one in column i and row j belongs to the
// output pixel (i * cell.width, j * cell.height), so the last ones lie past the frame's edge.
pub data Grid { frame: Extent, cell: Extent, nodes: List<Node> }
  where nodes.size == nodes_along(frame.width, cell.width) * nodes_along(frame.height, cell.height)

// Returns how many nodes it takes for cells to cover one side of a frame.
pub fn nodes_along(side: Length, cell: Length) -> Int { (side - 1) / cell + 2 }

pub fn Grid.node(self, color: Color, column: Int, row: Int) -> Point {
  @nodes[row * nodes_along(@frame.width, @cell.width) + column][Int(color)]
}

// Returns the source point of each pixel in output row y.
pub fn Grid.row_points(self, color: Color, y: Int) -> List<Point> {
  require 0 <= y < @frame.height

  row = y / @cell.height
  down = y % @cell.height
  up = @cell.height - down
  var points = List.filled(@frame.width, Point { x: 0, y: 0 })
  for column in 0..nodes_along(@frame.width, @cell.width) - 1 {
    top_left = @node(color, column, row)
    top_right = @node(color, column + 1, row)
    bottom_left = @node(color, column, row + 1)
    bottom_right = @node(color, column + 1, row + 1)
    var xs =
      Ramp(top_left.x * up + bottom_left.x * down, top_right.x * up + bottom_right.x * down, @cell)
    var ys =
      Ramp(top_left.y * up + bottom_left.y * down, top_right.y * up + bottom_right.y * down, @cell)
    start = column * @cell.width
    for x in start..min(start + @cell.width, @frame.width) {
      points[x] = Point { x: xs.value, y: ys.value }
      xs.advance()
      ys.advance()
    }
  }

  points
}

// Walks one coordinate across a cell. Carrying the remainder keeps it exact without a division for
// each pixel.
type Ramp { value: Int, remainder: Int, step: Int, step_remainder: Int, area: Int }

// left and right are the coordinate at the cell's two sides, times the cell's height.
fn Ramp.new(left: Int, right: Int, cell: Extent) -> Ramp {
  area = cell.width * cell.height
  start = left * cell.width + area / 2  // Adding half makes it round to the nearest step.
  Ramp {
    value: start.floor_div(area),
    remainder: start.floor_mod(area),
    step: (right - left).floor_div(area),
    step_remainder: (right - left).floor_mod(area),
    area,
  }
}

fn Ramp.advance(edit self) {
  @value += @step
  @remainder += @step_remainder
  if @remainder >= @area {
    @value += 1
    @remainder -= @area
  }
}
