import ../dealing { deal }

// Wren's topic in the hall is "seeing you".
fn wrens_heading(width: F64, cell: F64) -> Heading { Heading(deal(1).friend(), width, cell) }

test "a wide heading has one line, and a narrow one has the name in bold above the topic" {
  wide = wrens_heading(250.0, 16.0).lines
  expect wide.map(line => line.text) == ["Wren, on seeing you"] and not wide[0].is_name
  narrow = wrens_heading(75.0, 7.5)
  expect narrow.lines.map(line => line.text) == ["Wren", "seeing you"]
  expect narrow.lines.map(line => line.is_name) == [true, false]
  expect narrow.lines.map(line => line.middle.y) == [10.5, 23.5] and narrow.height == 32.0
}

test "a heading's line is centered unless it has to clear the shape, and stays in the bubble" {
  [name, topic] = wrens_heading(75.0, 7.5).lines else panic("the heading has two lines")
  expect [30.0, 50.0, 500.0].map(width => name.middle_for(width).x) == [37.5, 43.0, 46.0]
  expect topic.middle_for(500.0).x == 37.5 and topic.most_width() == 73.0
}
