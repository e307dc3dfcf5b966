// Grids for the tests to share.
import random
import ./grid { Grid, Node }
import ./model
import ./pace { Pace }
import ./picture { Extent, Point }

// Makes a grid from a function of a color's index and a node's output pixel.
pub fn grid_of(frame: Extent, cell: Extent, source: fn(Int, Int, Int) -> Point) -> Grid {
  var nodes = List<Node>()
  for row in 0..=frame.height.ceil_div(cell.height) {
    for column in 0..=frame.width.ceil_div(cell.width) {
      (x, y) = (column * cell.width, row * cell.height)
      nodes.push([source(0, x, y), source(1, x, y), source(2, x, y)])
    }
  }

  Grid { frame, cell, nodes }
}

// Makes a grid whose one cell is the whole frame.
pub fn one_cell_grid(width: Int, height: Int, source: fn(Int, Int, Int) -> Point) -> Grid {
  grid_of(extent(width, height), extent(width, height), source)
}

pub fn identity_grid(width: Int, height: Int) -> Grid {
  one_cell_grid(width, height, (_, x, y) => pixel(x, y))
}

pub fn extent(width: Int, height: Int) -> Extent { Extent { width, height } }
pub fn pixel(x: Int, y: Int) -> Point { Point { x: x * 256, y: y * 256 } }

pub type Side = Int where 1 <= it <= 14

pub type Bend =
  | identity
  | gentle        // within two pixels of where it started
  | whole_pixels  // so that many points fall exactly on a row
  | upside_down
  | scrambled  // anywhere in or near the frame
  | extreme    // at the ends of a coordinate's range

// The recipe for a small grid, for a test to take as a generated parameter.
pub data Sample {
  width: Side,
  height: Side,
  cell_width: Side,
  cell_height: Side,
  bends: [Bend; 3],
  seed: u32,
}

pub fn Sample.grid(self) -> Grid {
  var rng = random.new(@seed)
  grid_of(extent(@width, @height), extent(@cell_width, @cell_height), (color, x, y) => {
    match @bends[color] {
      :identity => pixel(x, y)
      :gentle => Point { x: x * 256 + rng.between(-512, 512), y: y * 256 + rng.between(-512, 512) }
      :whole_pixels => pixel(x + rng.between(-1, 1), y + rng.between(-2, 2))
      :upside_down => pixel(x, @height - 1 - y)
      :scrambled => Point {
        x: rng.between(-512, (@width + 1) * 256),
        y: rng.between(-512, (@height + 1) * 256),
      }
      :extreme => pixel(rng.between(-1, 1) * 1_000_000, rng.between(-1, 1) * 1_000_000)
    }
  })
}

// The recipe for a pace. The longest blanking keeps even the tallest frames apart.
pub data Slack { extra_delay: FewTicks, blanking: FewTicks }

pub type FewTicks = Int where 0 <= it <= 15

// Returns a pace whose delay is anywhere from the grid's least to its height.
pub fn Slack.pace(self, grid: Grid) -> Pace {
  least = model.least_delay(grid)
  Pace { delay: least + @extra_delay % (grid.frame.height - least + 1), blanking: @blanking }
}

pub fn file_text(grid: Grid) -> Text {
  var text =
    "frame {grid.frame.width} {grid.frame.height}\ncell {grid.cell.width} {grid.cell.height}\n"
  for node in grid.nodes {
    text += node.map(point => "{F64(point.x) / 256.0} {F64(point.y) / 256.0}").join("  ") + "\n"
  }

  text
}

// Returns frames of noise that fit the sample's grid.
pub fn Sample.frames(self, count: Size) -> List<List<u8>> {
  var rng = random.new(@seed)
  List.filled_by(count, _ => rng.bytes(@width * @height * 3))
}

// Input that may stop anywhere in its last frame.
pub data Capture {
  grid: Grid,
  whole_frames: List<List<u8>>,
  last_frame: List<u8>,  // as it would have been in full
  received: Size,        // how many of its bytes arrived
}

// Cuts three frames of noise short, somewhere after the first min_frames.
pub fn Sample.capture(self, cut: u16, min_frames: Size = 0) -> Capture {
  frames = @frames(3)
  size = frames[0].size
  count = min_frames + Int(cut) / size % (frames.size - min_frames)
  Capture {
    grid: @grid(),
    whole_frames: frames[..count],
    last_frame: frames[count],
    received: Int(cut) % size,
  }
}

pub fn Capture.short_frame(self) -> [u8] { @last_frame[..@received] }
pub fn Capture.input(self) -> List<u8> { @whole_frames.flatten() + @short_frame() }
pub fn Capture.rows_received(self) -> Int { @received / (3 * @grid.frame.width) }

// Returns the model's output for the whole frames, and for the first rows of the last one.
pub fn Capture.model_output(self, last_rows: Int) -> List<u8> {
  @whole_frames.flat_map(frame => model.warp(@grid, frame))
    + model.warp(@grid, @last_frame)[..last_rows * 3 * @grid.frame.width]
}
