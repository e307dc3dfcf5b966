// A slow, plain model of the program. It reads a grid's fields, and calls none of the program's
// code.
import ./grid { Grid }

// Returns where an output pixel samples a color, in 256ths of a pixel.
pub fn source_of(grid: Grid, color: Int, x: Int, y: Int) -> (Int, Int) {
  (cell_width, cell_height) = (grid.cell.width, grid.cell.height)
  columns = grid.frame.width.ceil_div(cell_width) + 1
  var sum_x = 0, sum_y = 0
  for row in y / cell_height..=y / cell_height + 1 {
    for column in x / cell_width..=x / cell_width + 1 {
      weight = (cell_width - (column * cell_width - x).abs())
        * (cell_height - (row * cell_height - y).abs())
      node = grid.nodes[row * columns + column][color]
      sum_x += weight * node.x
      sum_y += weight * node.y
    }
  }

  (nearest(sum_x, cell_width * cell_height), nearest(sum_y, cell_width * cell_height))
}

// Divides, and rounds a half upward.
fn nearest(dividend: Int, divisor: Int) -> Int { (2 * dividend + divisor).floor_div(2 * divisor) }
