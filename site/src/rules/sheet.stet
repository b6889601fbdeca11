// The sheet of pastry on the bench, and what a baker can do to it.
import json { Json }
import ./layers { Layer, Row, Stack, without_repeats }
import ./stacking { amount_in_row, amount_in_rows, lay_row, lay_rows, row_at, stack_at }

part proofs/sheet

// Without these limits, rolling and folding in turn would double the layers for ever.
pub const bench_length = 12
pub const max_rolls = 3

pub table Side | is_lengthwise: Bool {
  left         | true
  right        | true
  back         | false
  front        | false
}

// Everything on one side of a grid line. Lines are counted from the left edge or the back edge,
// which is line 0.
pub data Part { side: Side, line: Int }

pub type Move = fold(Part) | trim(Part) | roll

pub Side is Json
pub Part is Json
pub Move is Json

pub type Refusal = no_such_line | filling_exposed | too_long | too_thin

// The rows run from the back of the bench to the front.
pub type Sheet { pub readonly rows: List<Row>, pub readonly rolls: Int }
  // A sheet is always a rectangle, and never empty.
  claim @rows.size > 0 and @rows[0].size > 0
  claim every row in @rows { row.size == @rows[0].size }
  // It never overhangs the bench, and has never been rolled more than three times.
  claim @rows[0].size <= 12 and 0 <= @rolls <= 3

// Returns none unless the rows make a rectangle that fits on the bench.
pub fn Sheet.of(take rows: List<Row>) -> Sheet? {
  claim (result is not none)
    == (rows.size > 0
      and 1 <= rows[0].size <= 12
      and every row in rows { row.size == rows[0].size })
  claim if result is some(sheet) { sheet.rows == rows and sheet.rolls == 0 }

  length = (try rows.first()).size
  if length == 0 or length > bench_length or rows.any(row => row.size != length) { return none }
  Sheet { rows, rolls: 0 }
}

// Reads a sheet that's written in the source, with "/" between its rows.
pub fn sheet_of(letters: Str) -> Sheet {
  Sheet.of(letters.split('/').list().map(row => layers.row_of(row))) else panic("not a sheet")
}

pub fn Sheet.length(self) -> Int { @rows[0].size }
pub fn Sheet.depth(self) -> Int { @rows.size }

pub fn Sheet.is_one_square(self) -> Bool { @length() == 1 and @depth() == 1 }

// There may be no room on the bench for them.
pub fn Sheet.rolls_left(self) -> Int { max_rolls - @rolls }

// The stack is empty for a square that's off the sheet.
pub fn Sheet.at(self, x: Int, y: Int) -> Stack {
  row = @rows.get(y) else return []
  stack_at(row, x)
}

// How many squares lie between this side and the opposite one.
pub fn Sheet.span(self, side: Side) -> Int {
  claim result == if side is :left | :right { @rows[0].size } else { @rows.size }

  if side.is_lengthwise { @length() } else { @depth() }
}

pub fn Sheet.has(self, part: Part) -> Bool { 0 < part.line < @span(part.side) }

// The same sheet, with touching layers of one kind merged.
pub fn Sheet.as_seen(self) -> Sheet {
  claim are_alike(self, result)
  claim every y, row in result.rows {
    every x, stack in row { stack == without_repeats(square(self, x, y)) }
  }

  Sheet { rows: @rows.map(row => row.map(stack => layers.merged(stack))), rolls: @rolls }
}

// Every part that could be folded over or trimmed off.
pub fn Sheet.parts(self) -> List<Part> {
  claim every part in result { @has(part) }
  claim every part: Part {
    if @has(part) { result.has(part) }
  }

  var parts = List<Part>()
  for done, side in Side.all {
    for line in 1..@span(side) {
      invariant every part: Part {
        if @has(part) and (Int(part.side) < done or (part.side == side and part.line < line)) {
          parts.has(part)
        }
      }

      parts.push(Part { side, line })
    }
  }

  parts
}

// The page makes every move through here.
pub fn Sheet.after(self, move: Move) -> Sheet {
  claim never panics
  claim succeeds == allows(self, move)
  claim if succeeds { is_step(self, move, result) }
  claim if succeeds and move is :fold(_) { has_same_layers(result.rows, @rows) }
  claim if succeeds and move is :roll { not @has_exposed_filling() }

  // The reason that the player is given is true.
  claim if fails reason { is_reason(self, move, reason) }

  match move {
    :fold(flap) => @folded(flap)
    :trim(offcut) => @trimmed(offcut)
    :roll => @rolled()
  }
}

pub fn Sheet.has_exposed_filling(self) -> Bool {
  claim result == not is_covered(self)

  @rows.any(row => row.any(stack => layers.has_filling_on_top(stack)))
}

pub fn Sheet.roll_refusal(self) -> Refusal? {
  claim (result is none) == allows(self, :roll)
  claim if result is some(reason) { is_reason(self, :roll, reason) }

  if @has_exposed_filling() { return :filling_exposed }
  if @length() * 2 > bench_length { return :too_long }
  if @rolls >= max_rolls { return :too_thin }
  none
}

// Stretches every stack across two squares.
pub fn Sheet.rolled(self) -> Sheet {
  claim fails == (@has_exposed_filling() or @length() > 6 or @rolls >= 3)

  // The rolling pin never touches anything but dough.
  claim if succeeds { is_covered(self) }
  claim if succeeds { is_roll(self, result) and result.rolls == @rolls + 1 }
  claim if fails reason { is_reason(self, :roll, reason) }

  if @roll_refusal() is some(reason) { fail reason }
  rows = @rows.map(row => List.filled_by(row.size * 2, x => row[x / 2]))
  Sheet { rows, rolls: @rolls + 1 }
}

// Cuts a part off, and throws it away.
pub fn Sheet.trimmed(self, offcut: Part) -> Sheet {
  claim succeeds == @has(offcut)
  claim if succeeds { is_trim(self, offcut, result) and result.rolls == @rolls }

  if not @has(offcut) { fail Refusal.no_such_line }
  rows = match offcut.side {
    :left => @rows.map(row => row[offcut.line..].list())
    :right => @rows.map(row => row[..offcut.line].list())
    :back => @rows[offcut.line..].list()
    :front => @rows[..offcut.line].list()
  }

  Sheet { rows, rolls: @rolls }
}

// Flips a part over onto the rest. Whatever reaches past the far edge lands on the bench.
pub fn Sheet.folded(self, flap: Part) -> Sheet {
  claim succeeds == @has(flap)
  claim if succeeds { is_fold(self, flap, result) and result.rolls == @rolls }

  // No layer is lost, and none is made.
  claim if succeeds { has_same_layers(result.rows, @rows) }

  if not @has(flap) { fail Refusal.no_such_line }
  if flap.side.is_lengthwise { @folded_lengthwise(flap) } else { @folded_crosswise(flap) }
}

fn Sheet.folded_lengthwise(self, flap: Part) -> Sheet {
  proved require @has(flap) and flap.side.is_lengthwise
  claim is_fold(self, flap, result) and has_same_layers(result.rows, @rows)

  rows = @rows.map(row => fold_row(row, flap))
  proof same_layers_by_row(rows, @rows)
  Sheet { rows, rolls: @rolls }
}

fn fold_row(row: [Stack], flap: Part) -> Row {
  proved require 0 < flap.line < row.size
  claim every kind: Layer { amount_in_row(result, kind) == amount_in_row(row, kind) }

  (left, right) = (row[..flap.line].reversed(), row[flap.line..])
  if flap.side == :left { lay_row(right, left) } else { lay_row(left, right).reversed() }
}

fn Sheet.folded_crosswise(self, flap: Part) -> Sheet {
  proved require @has(flap) and not flap.side.is_lengthwise
  claim is_fold(self, flap, result) and has_same_layers(result.rows, @rows)

  (back, front) = (@rows[..flap.line].reversed(), @rows[flap.line..])
  rows = if flap.side == :back { lay_rows(front, back) } else { lay_rows(back, front).reversed() }
  Sheet { rows, rolls: @rolls }
}

spec fn has_same_layers(a: [Row], b: [Row]) -> Bool {
  every kind: Layer { amount_in_rows(a, kind) == amount_in_rows(b, kind) }
}

proof fn same_layers_by_row(a: [Row], b: [Row]) {
  require a.size == b.size
  require every y in 0..a.size {
    every kind: Layer { amount_in_row(a[y], kind) == amount_in_row(b[y], kind) }
  }

  claim has_same_layers(a, b)

  if a.size > 0 { same_layers_by_row(a[..a.size - 1], b[..b.size - 1]) }
}

// Any inner line can be folded or trimmed along, from either side.
pub spec fn allows(sheet: Sheet, move: Move) -> Bool {
  match move {
    :fold(part) | :trim(part) => 0 < part.line < sheet.span(part.side)
    :roll => is_covered(sheet) and sheet.length() <= 6 and sheet.rolls < 3
  }
}

pub spec fn is_covered(sheet: Sheet) -> Bool {
  every row in sheet.rows {
    every stack in row { stack.is_empty() or stack.last() == Layer.dough }
  }
}

pub spec fn is_reason(sheet: Sheet, move: Move, reason: Refusal) -> Bool {
  match reason {
    :no_such_line => move != :roll
    :filling_exposed => move == :roll and not is_covered(sheet)
    :too_long => move == :roll and sheet.length() > 6
    :too_thin => move == :roll and sheet.rolls == 3
  }
}

// The move is allowed, and `after` is what it makes. Only a roll changes the count of rolls.
pub spec fn is_step(before: Sheet, move: Move, after: Sheet) -> Bool {
  allows(before, move) and match move {
    :fold(flap) => is_fold(before, flap, after) and after.rolls == before.rolls
    :trim(offcut) => is_trim(before, offcut, after) and after.rolls == before.rolls
    :roll => is_roll(before, after) and after.rolls == before.rolls + 1
  }
}

// After a fold, each square has the stack that stayed there, and on top of that, upside down, the
// stack from its mirror image across the line.
spec fn is_fold(before: Sheet, flap: Part, after: Sheet) -> Bool {
  line = flap.line
  span = max(line, before.span(flap.side) - line)
  start = if flap.side is :left | :back { line } else { line - span }
  mirror = 2 * line - 1 - start
  if flap.side.is_lengthwise {
    after.length() == span and after.depth() == before.depth() and every y, row in after.rows {
      every x, stack in row {
        stack == square(before, start + x, y) + square(before, mirror - x, y).reversed()
      }
    }
  } else {
    after.length() == before.length() and after.depth() == span and every y, row in after.rows {
      every x, stack in row {
        stack == square(before, x, start + y) + square(before, x, mirror - y).reversed()
      }
    }
  }
}

// After a trim, the squares on the other side of the line are left, just as they were.
spec fn is_trim(before: Sheet, offcut: Part, after: Sheet) -> Bool {
  left = if offcut.side == :left { offcut.line } else { 0 }
  right = if offcut.side == :right { offcut.line } else { before.length() }
  back = if offcut.side == :back { offcut.line } else { 0 }
  front = if offcut.side == :front { offcut.line } else { before.depth() }
  after.length() == right - left and after.depth() == front - back and every y, row in after.rows {
    every x, stack in row { stack == square(before, left + x, back + y) }
  }
}

// After a roll, each stack lies on two squares, side by side.
spec fn is_roll(before: Sheet, after: Sheet) -> Bool {
  after.length() == 2 * before.length()
    and after.depth() == before.depth()
    and every y, row in after.rows {
      every x, stack in row { stack == square(before, x / 2, y) }
    }
}

// The sheets differ at most in what's on their squares.
pub spec fn have_one_shape(a: Sheet, b: Sheet) -> Bool {
  a.length() == b.length() and a.depth() == b.depth() and a.rolls == b.rolls
}

// The sheets differ at most in how many touching layers of one kind they have.
pub spec fn are_alike(a: Sheet, b: Sheet) -> Bool {
  a.rolls == b.rolls
    and a.length() == b.length()
    and a.depth() == b.depth()
    and every y in 0..a.depth() {
      every x in 0..a.length() {
        without_repeats(a.rows[y][x]) == without_repeats(b.rows[y][x])
      }
    }
}

spec fn square(sheet: Sheet, x: Int, y: Int) -> [Layer] {
  if 0 <= y < sheet.rows.size and 0 <= x < sheet.rows[y].size { sheet.rows[y][x] } else { [] }
}
