// One try at an order, from its first sheet to the knife.
import ./judging { Verdict }
import ./layers { Row }
import ./menu { Order }
import ./sheet { Move, Sheet, allows, is_step }
import ./solver { can_fill, has_order }

// Undo and Redo bring back whole Attempts, so they can't break this claim either.
pub type Attempt { pub readonly order: Order, pub readonly sheet: Sheet, pub readonly moves: Size }
  claim is_reached(@order.sheet, @sheet, @moves)

// Exactly this many moves, each allowed in its turn, make the sheet from the start.
pub spec fn is_reached(start: Sheet, sheet: Sheet, moves: Int) -> Bool {
  if moves <= 0 { return moves == 0 and sheet == start }
  any before: Sheet {
    is_reached(start, before, moves - 1) and any move: Move { is_step(before, move, sheet) }
  }
}

pub fn Attempt.new(order: Order) -> Attempt {
  claim result.order == order and result.moves == 0

  Attempt { order, sheet: order.sheet, moves: 0 }
}

pub fn Attempt.after(self, move: Move) -> Attempt {
  claim succeeds == allows(@sheet, move)
  claim if succeeds {
    result.order == @order and is_step(@sheet, move, result.sheet) and result.moves == @moves + 1
  }

  Attempt { order: @order, sheet: @sheet.after(move), moves: @moves + 1 }
}

pub data Serving { row: Int, slice: Row, verdict: Verdict, moves: Size }

pub fn Attempt.cut(self) -> Serving {
  claim @sheet.rows.get(result.row) == result.slice and result.moves == @moves
  claim result.verdict == judging.judge(result.slice, @order.slice)
  claim (result.verdict == :perfect) == has_order(@sheet, @order.slice)

  // Nobody is credited with fewer moves than the order can be filled in.
  claim if result.verdict == :perfect { can_fill(@order.sheet, @order.slice, result.moves) }

  proof counts_from_the_start(@order.sheet, @sheet, @order.slice, @moves, 0)
  row = judging.best_row(@sheet, @order.slice)
  slice = @sheet.rows[row]
  Serving { row, slice, verdict: judging.judge(slice, @order.slice), moves: @moves }
}

proof fn counts_from_the_start(start: Sheet, sheet: Sheet, slice: Row, made: Int, left: Int) {
  require is_reached(start, sheet, made)
  decreases made
  claim if can_fill(sheet, slice, left) { can_fill(start, slice, made + left) }

  prove every before: Sheet {
    if is_reached(start, before, made - 1) and can_fill(before, slice, left + 1) {
      can_fill(start, slice, made + left)
    }
  } by {
    counts_from_the_start(start, before, slice, made - 1, left + 1)
  }
}
