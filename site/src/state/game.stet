// The order in hand, and what has been done to its sheet.
import extra/undo
import ../rules/attempt { Attempt }
import ../rules/menu { Order }
import ../rules/sheet { Move }
import ./shop

pub var attempt = Attempt(shop.requested_order())
var history = undo.History<Attempt>.new()

pub live order = @attempt.order
pub live sheet = @attempt.sheet
pub live moves = @attempt.moves.size
pub live can_undo = @history.can_undo()
pub live can_redo = @history.can_redo()

pub fn begin(next: Order) {
  @attempt = Attempt(next)
  @history.clear()
}

// A move that's refused fails, and isn't counted.
pub fn play(move: Move) {
  next = @attempt.after(move)
  @history.record(@attempt)
  @attempt = next
}

pub fn undo_move() { @history.undo(edit @attempt) }
pub fn redo_move() { @history.redo(edit @attempt) }

// Starting over is a step like any other, so that a slip of the finger can be undone.
pub fn start_over() {
  if @moves == 0 { return }
  @history.record(@attempt)
  @attempt = Attempt(@order)
}
