// The order in hand, and what has been done to its sheet.
import extra/undo
import ../rules/attempt { Attempt }
import ../rules/menu { Order }
import ../rules/sheet { Move }
import ./shop

data Work { attempt: Attempt, history: undo.History<Attempt> }

var work = resume(shop.requested_order())

pub live attempt = @work.attempt
pub live order = @attempt.order
pub live sheet = @attempt.sheet
pub live moves = @attempt.moves.size
pub live can_undo = @work.history.can_undo()
pub live can_redo = @work.history.can_redo()

fn Work.step_to(edit self, take next: Attempt) { @history.record(replace(edit @attempt, next)) }

// Saved moves may have been written by hand, so this stops at any that's refused.
fn resume(wanted: Order) -> Work {
  var resumed = Work { attempt: Attempt(wanted), history: undo.History.new() }
  for move in shop.drafts.moves_for(wanted.id) {
    next = resumed.attempt.after(move) catch _ { break }
    resumed.step_to(next)
  }

  resumed
}

pub fn take_up(next: Order) { @work = resume(next) }

// Every change to the pastry goes through here, so that it's saved.
fn change(make_change: fn(edit Work)) {
  make_change(edit @work)
  shop.keep_draft(@attempt)
}

// A move that's refused fails, and isn't counted.
pub fn play(move: Move) {
  next = @attempt.after(move)
  change(it => it.step_to(next))
}

pub fn undo_move() {
  if @can_undo { change(it => it.history.undo(edit it.attempt)) }
}

pub fn redo_move() {
  if @can_redo { change(it => it.history.redo(edit it.attempt)) }
}

// Starting over is a step like any other, so that a slip of the finger can be undone.
pub fn start_over() {
  fresh = Attempt(@order)
  if @moves > 0 { change(it => it.step_to(fresh)) }
}
