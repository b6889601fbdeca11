// Laying one piece of pastry upside down on another, which is the heart of every fold.
import ./layers { Layer, Row, Stack }

// There's only bare bench beyond the ends of a row.
pub fn stack_at(row: [Stack], x: Int) -> Stack { row.get(x) else [] }

spec fn amount(stack: [Layer], kind: Layer) -> Int { stack.count(layer => layer == kind) }

pub spec fn amount_in_row(row: [Stack], kind: Layer) -> Int {
  row.sum(stack => amount(stack, kind))
}

pub spec fn amount_in_rows(rows: [Row], kind: Layer) -> Int {
  rows.sum(row => amount_in_row(row, kind))
}

fn lay_stack(under: [Layer], lifted: [Layer]) -> Stack {
  claim every kind: Layer {
    amount(result, kind) == amount(under, kind) + amount(lifted, kind)
  }

  under + lifted.reversed()
}

proof fn one_more_stack(row: [Stack], x: Size) {
  claim every kind: Layer {
    amount_in_row(row.first_items(x + 1), kind)
      == amount_in_row(row.first_items(x), kind) + amount(stack_at(row, x), kind)
  }
}

pub spec fn is_laid(under: [Stack], lifted: [Stack], row: [Stack]) -> Bool {
  row.size == max(under.size, lifted.size)
    and every x, stack in row { stack == stack_at(under, x) + stack_at(lifted, x).reversed() }
}

// Both rows start at the crease, and either may be the longer.
pub fn lay_row(under: [Stack], lifted: [Stack]) -> Row {
  claim is_laid(under, lifted, result)
  claim every kind: Layer {
    amount_in_row(result, kind) == amount_in_row(under, kind) + amount_in_row(lifted, kind)
  }

  var row = List<Stack>()
  for x in 0..max(under.size, lifted.size) {
    invariant every kind: Layer {
      amount_in_row(row, kind)
        == amount_in_row(under.first_items(x), kind) + amount_in_row(lifted.first_items(x), kind)
    }

    proof one_more_stack(under, x)
    proof one_more_stack(lifted, x)
    row.push(lay_stack(stack_at(under, x), stack_at(lifted, x)))
  }

  row
}

pub fn row_at(rows: [Row], y: Int) -> Row { rows.get(y) else [] }

// Both lists start at the crease, and either may be the longer.
pub fn lay_rows(under: [Row], lifted: [Row]) -> List<Row> {
  claim result.size == max(under.size, lifted.size)
  claim every y, row in result { is_laid(row_at(under, y), row_at(lifted, y), row) }
  claim every kind: Layer {
    amount_in_rows(result, kind) == amount_in_rows(under, kind) + amount_in_rows(lifted, kind)
  }

  var rows = List<Row>()
  for y in 0..max(under.size, lifted.size) {
    invariant every kind: Layer {
      amount_in_rows(rows, kind)
        == amount_in_rows(under.first_items(y), kind) + amount_in_rows(lifted.first_items(y), kind)
    }

    rows.push(lay_row(row_at(under, y), row_at(lifted, y)))
  }

  rows
}
