fn folded(letters: Str, side: Side, line: Int) -> Sheet {
  sheet_of(letters).folded(Part { side, line })
}

test "a sheet has to be a rectangle" {
  expect Sheet.of([]) is none
  expect Sheet.of([[]]) is none
  expect Sheet.of([layers.row_of("d d"), layers.row_of("d")]) is none
}

test "a sheet has to fit on the bench" {
  expect Sheet.of([layers.row_of("d ".repeat(12))])?.length() == 12
  expect Sheet.of([layers.row_of("d ".repeat(13))]) is none
}

test "a fold reverses the layers that it lifts, from each side" {
  expect folded("dba dc", :left, 1) == sheet_of("dcabd")
  expect folded("dba dc", :right, 1) == sheet_of("dbacd")
  expect folded("db d / dc da", :back, 1) == sheet_of("dcbd dad")
  expect folded("db d / dc da", :front, 1) == sheet_of("dbcd dad")
}

test "a short flap covers only the squares next to the line" {
  expect folded("db dc d da", :left, 1) == sheet_of("dcbd d da")
  expect folded("db dc d da", :right, 3) == sheet_of("db dc dad")
}

test "a long flap lands upside down on the bench" {
  expect folded("db dc d da", :left, 3) == sheet_of("dad cd bd")
  expect folded("db dc d da", :right, 1) == sheet_of("ad d dbcd")
  expect folded("db / dc / da", :back, 2) == sheet_of("dacd / bd")
  expect folded("db / dc / da", :front, 1) == sheet_of("ad / dbcd")
}

test "an edge isn't a line to fold along" {
  expect folded("d d / d d", each(Side.all), each(-1, 0, 2, 3)) fails Refusal.no_such_line
}

test "rolling stretches every stack across twice the length" {
  expect sheet_of("dbd d / cd dad").rolled().rows == sheet_of("dbd dbd d d / cd cd dad dad").rows
}

test "rolling is refused while any one filling is on top" {
  expect sheet_of("d d / d d{each("b", "c", "a")}").rolled() fails Refusal.filling_exposed
}

test "rolling is refused when the sheet wouldn't fit on the bench" {
  expect sheet_of("d d d d d d").rolled().length() == 12
  expect sheet_of("d d d d d d d").rolled() fails Refusal.too_long
}

test "a fourth roll is refused, whatever came between" {
  var sheet = sheet_of("d / d").rolled().folded(Part { side: :left, line: 1 })
  sheet = sheet.rolled().trimmed(Part { side: :left, line: 1 })
  sheet = sheet.rolled().folded(Part { side: :back, line: 1 })
  expect sheet.rolled() fails Refusal.too_thin
}

test "trimming throws away one side, and leaves the other as it was" {
  sheet = sheet_of("db dc d / da d dbd / d d dc")
  expect sheet.trimmed(Part { side: :left, line: 1 }) == sheet_of("dc d / d dbd / d dc")
  expect sheet.trimmed(Part { side: :right, line: 1 }) == sheet_of("db / da / d")
  expect sheet.trimmed(Part { side: :back, line: 2 }) == sheet_of("d d dc")
  expect sheet.trimmed(Part { side: :front, line: 2 }) == sheet_of("db dc d / da d dbd")
}

test "the parts are the two sides of each inner line" {
  expect sheet_of("d").parts().is_empty()
  expect sheet_of("d d d / d d d").parts().map(it => "{it.side.name} {it.line}")
    == ["left 1", "left 2", "right 1", "right 2", "back 1", "front 1"]
}
