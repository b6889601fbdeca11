// Why different pastry is never written the same way.
part of letters

spec fn letter_of(layer: Layer) -> u8 {
  match layer {
    :dough => 'd'
    :butter => 'b'
    :chocolate => 'c'
    :almond => 'a'
  }
}

spec fn stack_letters(stack: [Layer]) -> [u8] { stack.map(layer => letter_of(layer)) }
pub spec fn row_letters(row: [Stack]) -> [u8] { row.map(stack => stack_letters(stack)).join("-") }
pub spec fn sheet_letters(rows: [Row]) -> [u8] { rows.map(row => row_letters(row)).join("_") }

proof fn joining_can_be_undone(pieces: [[u8]], separator: u8) {
  require pieces.size > 0 and every piece in pieces { not piece.has(separator) }
  decreases pieces.size
  claim pieces.join([separator]).parts(separator) == pieces

  earlier = pieces[..pieces.size - 1]
  if earlier.size > 0 { joining_can_be_undone(earlier, separator) }
}

proof fn joining_adds_nothing_else(pieces: [[u8]], separator: u8, other: u8) {
  require separator != other and every piece in pieces { not piece.has(other) }
  decreases pieces.size
  claim not pieces.join([separator]).has(other)

  if pieces.size > 0 {
    joining_adds_nothing_else(pieces[..pieces.size - 1], separator, other)
  }
}

pub proof fn rows_are_told_apart(a: [Stack], b: [Stack]) {
  require a.size > 0 and b.size > 0
  claim (row_letters(a) == row_letters(b)) == (a == b)

  joining_can_be_undone(a.map(stack => stack_letters(stack)), '-')
  joining_can_be_undone(b.map(stack => stack_letters(stack)), '-')
}

proof fn rows_can_be_found(rows: [Row]) {
  require rows.size > 0
  claim sheet_letters(rows).parts('_') == rows.map(row => row_letters(row))
  claim not sheet_letters(rows).has(':')

  prove every row in rows {
    not row_letters(row).has('_') and not row_letters(row).has(':')
  } by {
    joining_adds_nothing_else(row.map(stack => stack_letters(stack)), '-', '_')
  }
}

pub proof fn sheets_are_told_apart(a: Sheet, b: Sheet) {
  claim (sheet_letters(a.rows) == sheet_letters(b.rows)) == (a.rows == b.rows)
  claim not sheet_letters(a.rows).has(':') and not sheet_letters(b.rows).has(':')

  rows_can_be_found(a.rows)
  rows_can_be_found(b.rows)
  if sheet_letters(a.rows) == sheet_letters(b.rows) {
    prove every y in 0..a.rows.size { a.rows[y] == b.rows[y] } by {
      rows_are_told_apart(a.rows[y], b.rows[y])
    }
  }
}
