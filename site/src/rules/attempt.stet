// One try at an order, from its first sheet to the knife.
import ./judging { Verdict }
import ./layers { Row }
import ./menu { Order }
import ./sheet { Move, Sheet, allows, is_step }
import ./solver { can_fill, has_order }

// Undo and Redo bring back whole Attempts, so they can't break this claim either.
pub type Attempt {
  pub readonly order: Order,
  pub readonly sheet: Sheet,
  pub readonly moves: List<Move>,
}
  claim is_reached(@order.sheet, @sheet, @moves)

// Exactly these moves, each allowed in its turn, make the sheet from the start.
pub spec fn is_reached(start: Sheet, sheet: Sheet, moves: [Move]) -> Bool {
  latest = moves.last() else return sheet == start
  any before: Sheet {
    is_reached(start, before, moves[..moves.size - 1]) and is_step(before, latest, sheet)
  }
}

pub fn Attempt.new(order: Order) -> Attempt {
  claim result.order == order and result.moves.is_empty()

  Attempt { order, sheet: order.sheet, moves: [] }
}

pub fn Attempt.after(self, move: Move) -> Attempt {
  claim succeeds == allows(@sheet, move)
  claim if succeeds {
    result.order == @order
      and is_step(@sheet, move, result.sheet)
      and result.moves == @moves + [move]
  }

  Attempt { order: @order, sheet: @sheet.after(move), moves: @moves + [move] }
}

pub data Serving { row: Int, slice: Row, verdict: Verdict, moves: Size }

pub fn Attempt.cut(self) -> Serving {
  claim @sheet.rows.get(result.row) == result.slice and result.moves == @moves.size
  claim result.verdict == judging.judge(result.slice, @order.slice)
  claim (result.verdict == :perfect) == has_order(@sheet, @order.slice)

  // Nobody is credited with fewer moves than the order can be filled in.
  claim if result.verdict == :perfect { can_fill(@order.sheet, @order.slice, result.moves) }

  proof counts_from_the_start(@order.sheet, @sheet, @order.slice, @moves, 0)
  row = judging.best_row(@sheet, @order.slice)
  slice = @sheet.rows[row]
  Serving { row, slice, verdict: judging.judge(slice, @order.slice), moves: @moves.size }
}

pub proof fn counts_from_the_start(
  start: Sheet,
  sheet: Sheet,
  slice: Row,
  made: [Move],
  left: Int,
) {
  require is_reached(start, sheet, made)
  decreases made.size
  claim if can_fill(sheet, slice, left) { can_fill(start, slice, made.size + left) }

  if made.is_empty() { return }
  earlier = made[..made.size - 1]
  prove every before: Sheet {
    if is_reached(start, before, earlier) and can_fill(before, slice, left + 1) {
      can_fill(start, slice, made.size + left)
    }
  } by {
    counts_from_the_start(start, before, slice, earlier, left + 1)
  }
}
