import ./samples { Sample, extent, file_text }

// A grid of one cell, whose first node is on line 3.
fn with_first_node(node: Str) -> Text {
  "frame 2 1\ncell 4 3\n{node}\n" + "0 0 0 0 0 0\n".repeat(3)
}

test "a grid that's written out reads back the same" (sample: Sample) {
  expect parse(file_text(sample.grid())) == sample.grid()
}

test "a node has red, green and blue points, rounded to the nearest step" {
  grid = parse(with_first_node("1 -2.5  0.001 0.002  1e6 -0.001953125"))
  expect grid.frame == extent(2, 1) and grid.cell == extent(4, 3)
  expect grid.nodes[0]
    == [Point { x: 256, y: -640 }, Point { x: 0, y: 1 }, Point { x: 256_000_000, y: -1 }]
}

test "a coordinate that's just under half a step isn't rounded up" {
  grid = parse(with_first_node("0.00195312499999999999999999 ".repeat(6)))
  expect grid.nodes[0] == [Point { x: 0, y: 0 }; 3]
}

test "comments, blank lines, tabs, CR LF and a byte-order mark are ignored" {
  decorated = "\u{feff}# a lens\n\n" + with_first_node("\t1 2\t3 4 5 6# the corner")
  expect parse(decorated.replace("\n", "\r\n")) == parse(with_first_node("1 2 3 4 5 6"))
}

test "a bad or missing header is refused" {
  expect parse("") fails :missing_line(:frame)
  expect parse("frame 1 1") fails :missing_line(:cell)
  expect parse("cell 1 1") fails :bad_line(1, :frame)

  sizes = each("0 1", "1 -1", "32769 1", "1.5 1", "1", "1 1 1", "1 99999999999999999999")
  expect parse("frame {sizes}") fails :bad_line(1, :frame)
  expect parse("frame 1 1\n\ncell {sizes}") fails :bad_line(3, :cell)
}

test "a bad node is refused" {
  last = each("", "0 0", "x", "nan", "inf", "1e308", "1000000.01", "-1000000.01", "1000000.001")
  expect parse(with_first_node("0 0 0 0 0 {last}")) fails :bad_line(3, :node)
}

test "too few or too many nodes are refused" {
  expect parse(with_first_node("")) fails :wrong_node_count(3, 2, 2)
  expect parse(with_first_node("0 0 0 0 0 0\n0 0 0 0 0 0")) fails :wrong_node_count(5, 2, 2)
  expect parse("frame 32768 32768\ncell 1 2") fails :wrong_node_count(0, 32_769, 16_385)
}
