import ./layers { row_of }
import ./sheet { sheet_of }

fn verdict(slice: Str, order: Str) -> Verdict { judge(row_of(slice), row_of(order)) }

test "touching layers of one kind count as one" {
  expect verdict("ddbbd dcddd", "dbd dcd") == :perfect
  expect verdict("dbdbd", "dbd") == :wrong_stacks(1)
}

test "either face of the cut will do, but not a mixture, and not upside down" {
  expect verdict("dad dcd dbd", "dbd dcd dad") == :perfect
  expect verdict("d dcd dbd dad", "d dbd dcd dad") == :wrong_stacks(2)
  expect verdict("dbdcd", "dcdbd") == :wrong_stacks(1)
}

test "a slice has to be exactly as long as the order" {
  expect verdict("dbd dbd dbd", "dbd") == :too_long(2)
  expect verdict("dbd", "dbd dbd") == :too_short(1)
}

test "the marks follow the slice, and go by the better face" {
  expect marks(row_of("dad dcd d"), row_of("dbd dcd dad")) == [true, true, false]
  expect marks(row_of("d dcd dad"), row_of("dbd dcd dad")) == [false, true, true]
  expect marks(row_of("d d"), row_of("d")).is_empty()
}

test "the knife picks the row that's most like the order" {
  order = row_of("dbd dcd dad")
  expect best_row(sheet_of("dbd dcd d / d d d / dad dcd dbd"), order) == 2
  expect best_row(sheet_of("dcd dbd dcd / dbd dcd d / d d d"), order) == 1
  expect best_row(sheet_of("d d / dcd d"), order) == 1
}

expect [3, 4, 5, 6].map(moves => stars(moves, 3)) == [3, 2, 2, 1]
