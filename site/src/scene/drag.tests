import ../rules/sheet { sheet_of }

const plain_sheet = sheet_of("d d d d / d d d d / d d d d")

fn asked(tool: Tool, from: (F64, F64), to: (F64, F64)) -> Move? {
  drag = Drag { from: Vector { x: from.0, y: from.1 }, to: Vector { x: to.0, y: to.1 } }
  drag.intent(tool, plain_sheet)?.move
}

test "a fold lands the square that's held on the square where it's let go" {
  expect asked(:fold, (0.5, 1.5), (1.5, 1.7)) == :fold(Part { side: :left, line: 1 })
  expect asked(:fold, (0.5, 1.5), (3.5, 0.5)) == :fold(Part { side: :left, line: 2 })
  expect asked(:fold, (3.5, 1.5), (2.5, 1.5)) == :fold(Part { side: :right, line: 3 })
  expect asked(:fold, (1.5, 1.5), (1.5, 2.5)) == :fold(Part { side: :back, line: 2 })
  expect asked(:fold, (1.5, 2.5), (1.5, -9.0)) == :fold(Part { side: :front, line: 1 })
}

test "a trim takes the square that's held, and all that's beyond it" {
  expect asked(:trim, (2.5, 1.5), (3.5, 1.5)) == :trim(Part { side: :right, line: 2 })
  expect asked(:trim, (2.5, 1.5), (1.5, 1.5)) == :trim(Part { side: :left, line: 3 })
  expect asked(:trim, (2.5, 0.5), (2.5, -1.0)) == :trim(Part { side: :back, line: 1 })
}

test "a twitch, or a drag that would take the whole sheet, asks for nothing" {
  expect asked(each(Tool.all), (1.5, 1.5), (1.7, 1.5)) is none
  expect asked(:fold, (3.5, 1.5), (6.0, 1.5)) is none
  expect asked(:trim, (0.5, 1.5), (2.0, 1.5)) is none
}

test "a press on top of a stack takes hold of that stack, however tall it is" {
  uneven = sheet_of("dbdbdbd dbd / dbdbdbd d")
  (x, y) = (each(0, 1), each(0, 1))
  height = F64(uneven.at(x, y).size) * scene.layer_height(uneven)
  top = Vector { x: F64(x) + 0.5, y: F64(y) + 0.5, z: height }
  place = place_under(uneven, scene.camera_for(uneven).project(top))
  expect place.x.is_near(top.x, 0.01) and place.y.is_near(top.y, 0.01)
}
