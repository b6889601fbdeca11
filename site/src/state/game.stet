// The order in hand, and what has been done to its sheet.
import extra/undo
import ../rules/menu { Order }
import ../rules/sheet { Move, Sheet }
import ./shop

data Attempt { sheet: Sheet, moves: Size = 0 }

pub var order = shop.requested_order()
var attempt = Attempt { sheet: @order.sheet }
var history = undo.History<Attempt>.new()

pub live sheet = @attempt.sheet
pub live moves = @attempt.moves
pub live can_undo = @history.can_undo()
pub live can_redo = @history.can_redo()

pub fn begin(next: Order) {
  @order = next
  @attempt = Attempt { sheet: next.sheet }
  @history.clear()
}

// A move that's refused fails, and isn't counted.
pub fn play(move: Move) {
  next = Attempt { sheet: @attempt.sheet.after(move), moves: @attempt.moves + 1 }
  @history.record(@attempt)
  @attempt = next
}

pub fn undo_move() { @history.undo(edit @attempt) }
pub fn redo_move() { @history.redo(edit @attempt) }

// Starting over is a step like any other, so that a slip of the finger can be undone.
pub fn start_over() {
  if @attempt.moves == 0 { return }
  @history.record(@attempt)
  @attempt = Attempt { sheet: @order.sheet }
}
