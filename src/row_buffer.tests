import ./samples { extent, pixel }

fn two_by_two() -> RowBuffer {
  var buffer = RowBuffer(extent(2, 2), :green)
  buffer.keep(0, [9, 10, 9, 9, 21, 9])
  buffer.keep(1, [9, 100, 9, 9, 255, 9])
  buffer
}

test "a point blends the pixels around it" {
  buffer = two_by_two()
  expect buffer.sample(pixel(1, 1)) == 255
  expect buffer.sample(Point { x: 128, y: 0 }) == 16    // 15.5
  expect buffer.sample(Point { x: 64, y: 192 }) == 107  // 107.25
}

test "the picture fades to black within a pixel of its edge" {
  buffer = two_by_two()
  expect buffer.sample(Point { x: -128, y: 256 }) == 50
  expect buffer.sample(Point { x: 384, y: 384 }) == 64
  expect buffer.sample(each(pixel(-1, 0), pixel(2, 0), pixel(0, -1), pixel(0, 2))) == 0
}

test "a point that's exactly on a row doesn't need its neighbor" {
  var buffer = two_by_two()
  buffer.discard([1])
  expect buffer.sample(pixel(1, 0)) == 21
}

test "discarded rows aren't counted" {
  var buffer = two_by_two()
  buffer.discard([0, 1])
  buffer.keep(0, [9, 1, 9, 9, 2, 9])
  expect buffer.held == 1
}
