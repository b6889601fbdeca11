// The sheet of pastry on the bench, and what a baker can do to it.
import ./layers { Layer, Row, Stack }
import ./stacking { amount_in_row, amount_in_rows, lay_row, lay_rows, row_at, stack_at }

// Without these limits, rolling and folding in turn would double the layers for ever.
pub const bench_length = 12
pub const max_rolls = 3

pub table Side | is_lengthwise: Bool {
  left         | true
  right        | true
  back         | false
  front        | false
}

// Everything on one side of a grid line. Lines are counted from the left edge or the back edge,
// which is line 0.
pub data Part { side: Side, line: Int }

pub type Move = fold(Part) | trim(Part) | roll

pub type Refusal = no_such_line | filling_exposed | too_long | too_thin

// The rows run from the back of the bench to the front.
pub type Sheet { pub readonly rows: List<Row>, pub readonly rolls: Int }
  // A sheet is always a rectangle, and never empty.
  claim @rows.size > 0 and @rows[0].size > 0
  claim every row in @rows { row.size == @rows[0].size }

// Returns none unless the rows make a rectangle.
pub fn Sheet.of(take rows: List<Row>) -> Sheet? {
  length = (try rows.first()).size
  if length == 0 or rows.any(row => row.size != length) { return none }
  Sheet { rows, rolls: 0 }
}

// Reads a sheet that's written in the source, with "/" between its rows.
pub fn sheet_of(letters: Str) -> Sheet {
  Sheet.of(letters.split('/').list().map(row => layers.row_of(row))) else panic("not a rectangle")
}

pub fn Sheet.length(self) -> Int { @rows[0].size }
pub fn Sheet.depth(self) -> Int { @rows.size }

// The stack is empty for a square that's off the sheet.
pub fn Sheet.at(self, x: Int, y: Int) -> Stack {
  row = @rows.get(y) else return []
  stack_at(row, x)
}

// How many squares lie between this side and the opposite one.
pub fn Sheet.span(self, side: Side) -> Int {
  if side.is_lengthwise { @length() } else { @depth() }
}

pub fn Sheet.has(self, part: Part) -> Bool { 0 < part.line < @span(part.side) }

// The same sheet, with touching layers of one kind merged.
pub fn Sheet.as_seen(self) -> Sheet {
  Sheet { rows: @rows.map(row => row.map(stack => layers.merged(stack))), rolls: @rolls }
}

// Every part that could be folded over or trimmed off.
pub fn Sheet.parts(self) -> List<Part> {
  var parts = List<Part>()
  for side in Side.all {
    for line in 1..@span(side) { parts.push(Part { side, line }) }
  }

  parts
}

pub fn Sheet.after(self, move: Move) -> Sheet {
  claim if succeeds and move is :fold(flap) { is_fold(self, flap, result) }
  claim if succeeds and move is :trim(offcut) { is_trim(self, offcut, result) }
  claim if succeeds and move is :roll { not @has_exposed_filling() }

  match move {
    :fold(flap) => @folded(flap)
    :trim(offcut) => @trimmed(offcut)
    :roll => @rolled()
  }
}

pub fn Sheet.has_exposed_filling(self) -> Bool {
  @rows.any(row => row.any(stack => layers.has_filling_on_top(stack)))
}

pub fn Sheet.roll_refusal(self) -> Refusal? {
  if @has_exposed_filling() { return :filling_exposed }
  if @length() * 2 > bench_length { return :too_long }
  if @rolls >= max_rolls { return :too_thin }
  none
}

// Stretches every stack across two squares.
pub fn Sheet.rolled(self) -> Sheet {
  claim fails == (@has_exposed_filling() or @length() > 6 or @rolls >= 3)

  // The rolling pin never touches anything but dough.
  claim if succeeds {
    every row in @rows {
      every stack in row { stack.is_empty() or stack.last() == Layer.dough }
    }
  }

  claim if succeeds {
    result.length() == 2 * @length()
      and result.depth() == @depth()
      and every y, row in result.rows {
        every x, stack in row { stack == @rows[y][x / 2] }
      }
  }

  if @roll_refusal() is some(reason) { fail reason }
  rows = @rows.map(row => List.filled_by(row.size * 2, x => row[x / 2]))
  Sheet { rows, rolls: @rolls + 1 }
}

// Cuts a part off, and throws it away.
pub fn Sheet.trimmed(self, offcut: Part) -> Sheet {
  claim succeeds == @has(offcut)
  claim if succeeds { is_trim(self, offcut, result) }

  if not @has(offcut) { fail Refusal.no_such_line }
  rows = match offcut.side {
    :left => @rows.map(row => row[offcut.line..].list())
    :right => @rows.map(row => row[..offcut.line].list())
    :back => @rows[offcut.line..].list()
    :front => @rows[..offcut.line].list()
  }

  Sheet { rows, rolls: @rolls }
}

// Flips a part over onto the rest. Whatever reaches past the far edge lands on the bench.
pub fn Sheet.folded(self, flap: Part) -> Sheet {
  claim succeeds == @has(flap)
  claim if succeeds { is_fold(self, flap, result) }

  // No layer is lost, and none is made.
  claim if succeeds { has_same_layers(result.rows, @rows) }

  if not @has(flap) { fail Refusal.no_such_line }
  if flap.side.is_lengthwise { @folded_lengthwise(flap) } else { @folded_crosswise(flap) }
}

fn Sheet.folded_lengthwise(self, flap: Part) -> Sheet {
  proved require @has(flap) and flap.side.is_lengthwise
  claim is_fold(self, flap, result) and has_same_layers(result.rows, @rows)

  rows = @rows.map(row => fold_row(row, flap))
  proof same_layers_by_row(rows, @rows)
  Sheet { rows, rolls: @rolls }
}

fn fold_row(row: [Stack], flap: Part) -> Row {
  proved require 0 < flap.line < row.size
  claim every kind: Layer { amount_in_row(result, kind) == amount_in_row(row, kind) }

  (left, right) = (row[..flap.line].reversed(), row[flap.line..])
  if flap.side == :left { lay_row(right, left) } else { lay_row(left, right).reversed() }
}

fn Sheet.folded_crosswise(self, flap: Part) -> Sheet {
  proved require @has(flap) and not flap.side.is_lengthwise
  claim is_fold(self, flap, result) and has_same_layers(result.rows, @rows)

  (back, front) = (@rows[..flap.line].reversed(), @rows[flap.line..])
  rows = if flap.side == :back { lay_rows(front, back) } else { lay_rows(back, front).reversed() }
  Sheet { rows, rolls: @rolls }
}

spec fn has_same_layers(a: [Row], b: [Row]) -> Bool {
  every kind: Layer { amount_in_rows(a, kind) == amount_in_rows(b, kind) }
}

proof fn same_layers_by_row(a: [Row], b: [Row]) {
  require a.size == b.size
  require every y in 0..a.size {
    every kind: Layer { amount_in_row(a[y], kind) == amount_in_row(b[y], kind) }
  }

  claim has_same_layers(a, b)

  if a.size > 0 { same_layers_by_row(a[..a.size - 1], b[..b.size - 1]) }
}

// After a fold, each square has the stack that stayed there, and on top of that, upside down, the
// stack from its mirror image across the line.
spec fn is_fold(before: Sheet, flap: Part, after: Sheet) -> Bool {
  line = flap.line
  span = max(line, before.span(flap.side) - line)
  start = if flap.side is :left | :back { line } else { line - span }
  mirror = 2 * line - 1 - start
  if flap.side.is_lengthwise {
    after.length() == span and after.depth() == before.depth() and every y, row in after.rows {
      every x, stack in row {
        stack == square(before, start + x, y) + square(before, mirror - x, y).reversed()
      }
    }
  } else {
    after.length() == before.length() and after.depth() == span and every y, row in after.rows {
      every x, stack in row {
        stack == square(before, x, start + y) + square(before, x, mirror - y).reversed()
      }
    }
  }
}

// After a trim, the squares on the other side of the line are left, just as they were.
spec fn is_trim(before: Sheet, offcut: Part, after: Sheet) -> Bool {
  left = if offcut.side == :left { offcut.line } else { 0 }
  right = if offcut.side == :right { offcut.line } else { before.length() }
  back = if offcut.side == :back { offcut.line } else { 0 }
  front = if offcut.side == :front { offcut.line } else { before.depth() }
  after.length() == right - left and after.depth() == front - back and every y, row in after.rows {
    every x, stack in row { stack == square(before, left + x, back + y) }
  }
}

spec fn square(sheet: Sheet, x: Int, y: Int) -> [Layer] {
  if 0 <= y < sheet.rows.size and 0 <= x < sheet.rows[y].size { sheet.rows[y][x] } else { [] }
}
