// Walks one coordinate across a grid's cell. Carrying the remainder keeps it exact without a
// division for each pixel.
import ./picture { Coordinate, Extent, Length, max_coordinate, max_length }
import ./whole_frame { bilinear }

pub type Ramp {
  pub readonly value: Int,
  remainder: Int,
  step: Int,
  step_remainder: Int,
  area: Area,
}
  claim 0 <= @remainder < @area and 0 <= @step_remainder < @area
  claim @step.abs() <= 2 * max_coordinate * max_length

type Area = Int where 1 <= it <= max_length * max_length

// Starts at the cell's left side, some pixels down from its top.
pub fn Ramp.new(
  top_left: Coordinate,
  top_right: Coordinate,
  bottom_left: Coordinate,
  bottom_right: Coordinate,
  cell: Extent,
  down: Int,
) -> Ramp {
  require 0 <= down < cell.height
  claim every across in 0..cell.width {
    result.value_after(across)
        == bilinear(top_left, top_right, bottom_left, bottom_right, cell, across, down)
      and result.value_after(across).abs() <= max_coordinate
  }

  left = scaled_side(top_left, bottom_left, cell.height, down)
  right = scaled_side(top_right, bottom_right, cell.height, down)
  area = cell.width * cell.height
  start = left * cell.width + area / 2  // Adding half makes it round to the nearest step.
  ramp = Ramp {
    value: start.floor_div(area),
    remainder: start.floor_mod(area),
    step: (right - left).floor_div(area),
    step_remainder: (right - left).floor_mod(area),
    area,
  }

  prove ramp.scaled_value() == start and ramp.scaled_step() == right - left
  prove every across in 0..cell.width {
    ramp.value_after(across)
      == (left * (cell.width - across) + right * across + area / 2).floor_div(area)
  }

  prove every across in 0..cell.width { ramp.value_after(across).abs() <= max_coordinate } by {
    mix_is_bounded(left, right, max_coordinate * cell.height, cell.width, across)
    rounding_is_bounded(left * (cell.width - across) + right * across, area)
  }

  ramp
}

// Returns a coordinate partway down a cell's side, times the cell's height.
fn scaled_side(top: Coordinate, bottom: Coordinate, height: Length, down: Int) -> Int {
  require 0 <= down < height
  claim result.abs() <= max_coordinate * height

  top * (height - down) + bottom * down
}

pub fn Ramp.advance(edit self) {
  require -max_coordinate <= @value <= max_coordinate
  claim @is_after(old self, 1)

  @value += @step
  @remainder += @step_remainder
  if @remainder >= @area {
    @value += 1
    @remainder -= @area
  }
}

spec fn Ramp.scaled_value(self) -> Int { @value * @area + @remainder }
spec fn Ramp.scaled_step(self) -> Int { @step * @area + @step_remainder }

pub spec fn Ramp.value_after(self, pixels: Int) -> Int {
  (@scaled_value() + pixels * @scaled_step()).floor_div(@area)
}

pub spec fn Ramp.is_after(self, first: Ramp, pixels: Int) -> Bool {
  @area == first.area
    and @step == first.step
    and @step_remainder == first.step_remainder
    and @scaled_value() == first.scaled_value() + pixels * first.scaled_step()
}

pub proof fn value_is_exact(ramp: Ramp, first: Ramp, pixels: Int) {
  require ramp.is_after(first, pixels)
  claim ramp.value == first.value_after(pixels)
}

proof fn mix_is_bounded(first: Int, second: Int, limit: Int, length: Int, along: Int) {
  require first.abs() <= limit, second.abs() <= limit, 0 <= along <= length
  claim (first * (length - along) + second * along).abs() <= limit * length
}

proof fn rounding_is_bounded(scaled: Int, area: Int) {
  require area > 0, scaled.abs() <= max_coordinate * area
  claim (scaled + area / 2).floor_div(area).abs() <= max_coordinate
}
