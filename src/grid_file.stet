// Reads a grid from the text format that README.md describes.
must not panic

import ./coordinate
import ./grid { Grid, Node, nodes_along }
import ./picture { Extent, Length, Point, max_coordinate_pixels, max_length }

// What a line of the file has to be.
pub type Line = frame | cell | node

pub type Invalid =
  | bad_line(number: Int, expected: Line)
  | missing_line(Line)
  | wrong_node_count(found: Int, columns: Int, rows: Int)

Invalid is Shown {
  fn text(self) -> Text {
    match self {
      :bad_line(number, expected) => "line {number}: expected {expected.description()}"
      :missing_line(expected) => "the file ends too soon: expected {expected.description()}"
      :wrong_node_count(found, columns, rows) =>
        "expected {rows} rows of {columns} nodes, but found {found} in all"
    }
  }
}

fn Line.description(self) -> Text {
  match self {
    :frame | :cell => "'{@name} WIDTH HEIGHT', with whole numbers from 1 to {max_length}"
    :node => "x and y for red, green and blue: six numbers within {max_coordinate_pixels} of 0"
  }
}

pub fn parse(text: Str) -> Grid fails Invalid {
  claim terminates

  var frame: Extent? = none, cell: Extent? = none, nodes = List<Node>()
  for index, line in text.trim_prefix("\u{feff}").lines() {
    (content, _) = line.cut('#')
    words = content.words().list()
    if words.is_empty() { continue }

    if frame is none {
      frame = parse_extent("frame", words) else fail :bad_line(index + 1, :frame)
    } else if cell is none {
      cell = parse_extent("cell", words) else fail :bad_line(index + 1, :cell)
    } else {
      nodes.push(parse_node(words) else fail :bad_line(index + 1, :node))
    }
  }

  assemble(frame else fail :missing_line(:frame), cell else fail :missing_line(:cell), nodes)
}

fn assemble(frame: Extent, cell: Extent, take nodes: List<Node>) -> Grid fails Invalid {
  columns = nodes_along(frame.width, cell.width)
  rows = nodes_along(frame.height, cell.height)
  if nodes.size != columns * rows { fail :wrong_node_count(nodes.size, columns, rows) }
  Grid { frame, cell, nodes }
}

fn parse_extent(keyword: Str, words: [Str]) -> Extent? {
  [first, width, height] = words else return none
  if first != keyword { return none }
  Extent { width: try Length.of(try width.to_int()), height: try Length.of(try height.to_int()) }
}

fn parse_node(words: [Str]) -> Node? {
  // A node is six coordinates: x and then y, for each color in order.
  claim (result is not none)
    == (words.size == 6 and every word in words { coordinate.parse(word) is not none })
  claim if result is some(node) {
    every at, point in node {
      point.x == coordinate.parse(words[2 * at]) and point.y == coordinate.parse(words[2 * at + 1])
    }
  }

  [red_x, red_y, green_x, green_y, blue_x, blue_y] = words else return none
  [
    try parse_point(red_x, red_y),
    try parse_point(green_x, green_y),
    try parse_point(blue_x, blue_y),
  ]
}

fn parse_point(x: Str, y: Str) -> Point? {
  Point { x: try coordinate.parse(x), y: try coordinate.parse(y) }
}
