fn folded(letters: Str, side: Side, line: Int) -> Sheet {
  sheet_of(letters).folded(Part { side, line })
}

test "a sheet has to be a rectangle" {
  expect Sheet.of([]) is none
  expect Sheet.of([[]]) is none
  expect Sheet.of([layers.row_of("d d"), layers.row_of("d")]) is none
}

test "a fold reverses the layers that it lifts, from each side" {
  expect folded("dba dc", :left, 1) == sheet_of("dcabd")
  expect folded("dba dc", :right, 1) == sheet_of("dbacd")
  expect folded("db d / dc da", :back, 1) == sheet_of("dcbd dad")
  expect folded("db d / dc da", :front, 1) == sheet_of("dbcd dad")
}

test "a short flap covers only the squares next to the line" {
  expect folded("db dc d da", :left, 1) == sheet_of("dcbd d da")
  expect folded("db dc d da", :right, 3) == sheet_of("db dc dad")
}

test "a long flap lands upside down on the bench" {
  expect folded("db dc d da", :left, 3) == sheet_of("dad cd bd")
  expect folded("db dc d da", :right, 1) == sheet_of("ad d dbcd")
  expect folded("db / dc / da", :back, 2) == sheet_of("dacd / bd")
  expect folded("db / dc / da", :front, 1) == sheet_of("ad / dbcd")
}

test "an edge isn't a line to fold along" {
  expect folded("d d / d d", each(Side.all), each(-1, 0, 2, 3)) fails Refusal.no_such_line
}
