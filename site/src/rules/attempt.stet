// One try at an order, and what the knife finds in it.
import ./job { Job, counts_from_the_start }
import ./judging { Verdict }
import ./layers { Row }
import ./menu { Order }
import ./solver { can_fill, has_order }

pub type Attempt = Job where it.purpose is :order(_)

pub fn Attempt.order(self) -> read Order {
  claim never panics
  claim @purpose == :order(result)

  :order(order) = @purpose else panic("an Attempt is at an order")
  order
}

pub data Serving { row: Int, slice: Row, verdict: Verdict, moves: Size }

pub fn Attempt.cut(self) -> Serving {
  claim @sheet.rows.get(result.row) == result.slice and result.moves == @moves.size
  claim result.verdict == judging.judge(result.slice, @order().slice)
  claim (result.verdict == :perfect) == has_order(@sheet, @order().slice)

  // Nobody is credited with fewer moves than the order can be filled in.
  claim if result.verdict == :perfect { can_fill(@order().sheet, @order().slice, result.moves) }

  proof counts_from_the_start(@order().sheet, @sheet, @order().slice, @moves, 0)
  row = judging.best_row(@sheet, @order().slice)
  slice = @sheet.rows[row]
  Serving { row, slice, verdict: judging.judge(slice, @order().slice), moves: @moves.size }
}
