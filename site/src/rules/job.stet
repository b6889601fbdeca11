// The pastry on the bench: a first sheet, and the moves that have been made on it.
import ./home_made { max_moves }
import ./layers { Row }
import ./layout { Layout }
import ./menu { Order }
import ./sheet { Move, Refusal, Sheet, allows, is_reason, is_step }
import ./solver { can_fill }

// A pastry is made to fill an order, or to try out a layout in the test kitchen.
pub type Purpose = order(Order) | trial(Layout)

pub fn Purpose.first_sheet(self) -> Sheet {
  match self {
    :order(order) => order.sheet
    :trial(layout) => layout.sheet
  }
}

// Undo and Redo bring back whole Jobs, so they can't break these claims either.
pub type Job {
  pub readonly purpose: Purpose,
  pub readonly sheet: Sheet,
  pub readonly moves: List<Move>,
}
  claim is_reached(@purpose.first_sheet(), @sheet, @moves)
  claim if @purpose is :trial(_) { @moves.size <= 5 }

// Exactly these moves, each allowed in its turn, make the sheet from the start.
pub spec fn is_reached(start: Sheet, sheet: Sheet, moves: [Move]) -> Bool {
  latest = moves.last() else return sheet == start
  any before: Sheet {
    is_reached(start, before, moves[..moves.size - 1]) and is_step(before, latest, sheet)
  }
}

pub fn Job.new(purpose: Purpose) -> Job {
  claim result.purpose == purpose and result.moves.is_empty()

  Job { purpose, sheet: purpose.first_sheet(), moves: [] }
}

// Why a move can't be made.
pub type Obstacle = in_sheet(Refusal) | out_of_moves

// Only the test kitchen limits the moves.
pub fn Job.is_out_of_moves(self) -> Bool { @purpose is :trial(_) and @moves.size >= max_moves }

pub fn Job.after(self, move: Move) -> Job {
  claim succeeds == (allows(@sheet, move) and (@purpose is :order(_) or @moves.size < 5))
  claim (fails :out_of_moves) == (@purpose is :trial(_) and @moves.size == 5)
  claim if fails :in_sheet(reason) { is_reason(@sheet, move, reason) }
  claim if succeeds {
    result.purpose == @purpose
      and is_step(@sheet, move, result.sheet)
      and result.moves == @moves + [move]
  }

  if @is_out_of_moves() { fail Obstacle.out_of_moves }
  next = @sheet.after(move) catch reason { fail Obstacle.in_sheet(reason) }
  Job { purpose: @purpose, sheet: next, moves: @moves + [move] }
}

pub proof fn counts_from_the_start(
  start: Sheet,
  sheet: Sheet,
  slice: Row,
  made: [Move],
  left: Int,
) {
  require is_reached(start, sheet, made)
  decreases made.size
  claim if can_fill(sheet, slice, left) { can_fill(start, slice, made.size + left) }

  if made.is_empty() { return }
  earlier = made[..made.size - 1]
  prove every before: Sheet {
    if is_reached(start, before, earlier) and can_fill(before, slice, left + 1) {
      can_fill(start, slice, made.size + left)
    }
  } by {
    counts_from_the_start(start, before, slice, earlier, left + 1)
  }
}
