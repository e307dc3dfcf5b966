import ./model
import ./samples { Sample, extent, grid_of, pixel }

fn expect_model_points(grid: Grid, color: Color, y: Int) {
  expect grid.row_points(color, y).map(point => (Int(point.x), Int(point.y)))
    == List.filled_by(grid.frame.width, x => model.source_of(grid, Int(color), x, y))
}

test "points between nodes are rounded to the nearest step, and a half goes up" {
  grid = grid_of(extent(4, 1), extent(4, 1), (_, x, _) => Point { x: x / 2, y: -x / 2 })
  points = grid.row_points(:red, 0)
  expect points.map(point => point.x) == [0, 1, 1, 2]
  expect points.map(point => point.y) == [0, 0, -1, -1]
}

test "every point matches the model's" (sample: Sample, color: Color) {
  grid = sample.grid()
  for y in 0..sample.height { expect_model_points(grid, color, y) }
}

test "the largest cell is exact between the farthest points" {
  side = each(32_767, 32_768)
  grid = grid_of(extent(side, side), extent(side, side), (_, x, y) => {
    if x == y { pixel(-1_000_000, 1_000_000) } else { pixel(1_000_000, -1_000_000) }
  })

  expect_model_points(grid, :blue, each(0, 12_345, side - 1))
}
