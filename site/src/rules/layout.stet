// A first sheet that can be laid out in the test kitchen.
import ./layers { Layer }
import ./sheet { Sheet }

pub const min_length = 2
pub const max_length = 5
pub const min_depth = 2
pub const max_depth = 3

pub type Layout { pub readonly sheet: Sheet }
  claim is_layout(@sheet)

// Each square is plain dough, or dough with one filling on top.
pub spec fn is_layout(sheet: Sheet) -> Bool {
  2 <= sheet.length() <= 5
    and 2 <= sheet.depth() <= 3
    and sheet.rolls == 0
    and every row in sheet.rows {
      every stack in row { stack is [:dough] | [:dough, :butter | :chocolate | :almond] }
    }
}

pub fn Layout.of(take sheet: Sheet) -> Layout? {
  claim (result is not none) == is_layout(sheet)
  claim if result is some(layout) { layout.sheet == sheet }

  fits = min_length <= sheet.length() <= max_length and min_depth <= sheet.depth() <= max_depth
  if not fits or sheet.rolls > 0 { return none }
  if not sheet.rows.all(row => row.all(stack => is_square(stack))) { return none }
  Layout { sheet }
}

fn is_square(stack: [Layer]) -> Bool {
  stack.first() == Layer.dough and (stack.size == 1 or (stack.size == 2 and stack[1].is_filling()))
}
