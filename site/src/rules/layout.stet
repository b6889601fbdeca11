// A first sheet that can be laid out in the test kitchen.
import ./layers { Layer, Stack }
import ./sheet { Sheet, have_one_shape }

pub const min_length = 2
pub const max_length = 5
pub const min_depth = 2
pub const max_depth = 3

pub type Layout { pub readonly sheet: Sheet }
  claim is_layout(@sheet)

// Each square is plain dough, or dough with one filling on top.
pub spec fn is_layout(sheet: Sheet) -> Bool {
  2 <= sheet.length() <= 5
    and 2 <= sheet.depth() <= 3
    and sheet.rolls == 0
    and every row in sheet.rows {
      every stack in row { stack is [:dough] | [:dough, :butter | :chocolate | :almond] }
    }
}

pub fn Layout.of(take sheet: Sheet) -> Layout? {
  claim (result is not none) == is_layout(sheet)
  claim if result is some(layout) { layout.sheet == sheet }

  fits = min_length <= sheet.length() <= max_length and min_depth <= sheet.depth() <= max_depth
  if not fits or sheet.rolls > 0 { return none }
  if not sheet.rows.all(row => row.all(stack => is_square(stack))) { return none }
  Layout { sheet }
}

fn is_square(stack: [Layer]) -> Bool {
  stack.first() == Layer.dough and (stack.size == 1 or (stack.size == 2 and stack[1].is_filling()))
}

pub fn Layout.plain() -> Layout { build(3, 2, (_, _) => [:dough]) }

// The squares that remain are as they were, and any new ones are plain.
pub fn Layout.resized(self, length: Int, depth: Int) -> Layout {
  build(length, depth, (x, y) => @sheet.rows.get(y)?.get(x) else [:dough])
}

pub fn Layout.top_at(self, x: Int, y: Int) -> Layer {
  @sheet.at(x, y).last() else panic("no such square")
}

// A square goes from plain dough through each filling, and back to plain.
pub fn Layout.with_next_filling(self, x: Int, y: Int) -> Layout {
  claim have_one_shape(@sheet, result.sheet)
  claim every j, row in result.sheet.rows {
    every i, stack in row { (stack != @sheet.rows[j][i]) == (i == x and j == y) }
  }

  top = Layer.all[(Int(@top_at(x, y)) + 1) % Layer.all.size]
  changed: Stack = if top.is_filling() { [:dough, top] } else { [:dough] }
  build(@sheet.length(), @sheet.depth(), (i, j) => if (i, j) == (x, y) {
    changed
  } else {
    @sheet.at(i, j)
  })
}

fn build(length: Int, depth: Int, square_at: fn(Int, Int) -> Stack) -> Layout {
  rows = List.filled_by(depth, y => List.filled_by(length, x => square_at(x, y)))
  Layout.of(Sheet.of(rows) else panic("not a sheet")) else panic("not a layout")
}
