// Colors, sizes and fixed-point positions, which the other modules share.

// A raw row has one byte of each color for each pixel, in this order.
pub type Color = red | green | blue

pub const bytes_per_pixel = 3

// A position counts in steps of 1/256 pixel, from the center of the top left pixel.
const fraction_bits = 8
pub const steps_per_pixel = 1 << fraction_bits

// With these two limits, interpolating across a grid's cell is exact in 64 bits.
pub const max_length = 32_768
pub const max_coordinate_pixels = 1_000_000

pub const max_coordinate = max_coordinate_pixels * steps_per_pixel

pub type Length = Int where 1 <= it <= max_length
pub type Coordinate = Int where -max_coordinate <= it <= max_coordinate

pub data Extent { width: Length, height: Length }  // in pixels
pub data Point { x: Coordinate, y: Coordinate }    // in steps

// A point blends the pixels in these rows and columns. If it's exactly on a row, that's both its
// top and its bottom, so it doesn't need the next one.
pub fn Point.top(self) -> Int { @y >> fraction_bits }
pub fn Point.bottom(self) -> Int { (@y + steps_per_pixel - 1) >> fraction_bits }
pub fn Point.left(self) -> Int { @x >> fraction_bits }
pub fn Point.right(self) -> Int { (@x + steps_per_pixel - 1) >> fraction_bits }
