// The order in hand, and what has been done to its sheet.
import extra/undo
import ../rules/attempt { Attempt }
import ../rules/menu { Order }
import ../rules/sheet { Move, Refusal, Sheet, sheet_of }
import ./shop

// The bench is idle, and out of sight, while a link is checked or if it's no good.
type Job = idle | order(Attempt)

data Work { job: Job, history: undo.History<Job> }

const scrap = sheet_of("d")

var work = if shop.request is :order(id) { resume(shop.order_for(id)) } else { Work(:idle) }

pub live attempt: Attempt? = if @work.job is :order(begun) { begun } else { none }
pub live order = @attempt?.order
pub live sheet = @attempt?.sheet else scrap
pub live moves = @attempt?.moves.size else 0
pub live can_undo = @work.history.can_undo()
pub live can_redo = @work.history.can_redo()

fn Job.after(self, move: Move) -> Job {
  match self {
    :idle => fail Refusal.no_such_line
    :order(begun) => :order(begun.after(move))
  }
}

fn Job.afresh(self) -> Job {
  match self {
    :idle => :idle
    :order(begun) => :order(Attempt(begun.order))
  }
}

fn Work.new(job: Job) -> Work { Work { job, history: undo.History.new() } }

fn Work.step_to(edit self, take next: Job) { @history.record(replace(edit @job, next)) }

// Saved moves may have been written by hand, so this stops at any that's refused.
fn replay(start: Job, saved_moves: [Move]) -> Work {
  var resumed = Work(start)
  for move in saved_moves {
    next = resumed.job.after(move) catch _ { break }
    resumed.step_to(next)
  }

  resumed
}

fn resume(wanted: Order) -> Work {
  replay(:order(Attempt(wanted)), shop.drafts.moves_for(wanted.id))
}

pub fn take_up(next: Order) { @work = resume(next) }
pub fn put_away() { @work = Work(:idle) }

// Every change to the pastry goes through here, so that it's saved.
fn change(make_change: fn(edit Work)) {
  make_change(edit @work)
  if @attempt is some(begun) { shop.keep_draft(begun) }
}

// A move that's refused fails, and isn't counted.
pub fn play(move: Move) {
  next = @work.job.after(move)
  change(it => it.step_to(next))
}

pub fn undo_move() {
  if @can_undo { change(it => it.history.undo(edit it.job)) }
}

pub fn redo_move() {
  if @can_redo { change(it => it.history.redo(edit it.job)) }
}

// Starting over is a step like any other, so that a slip of the finger can be undone.
pub fn start_over() {
  fresh = @work.job.afresh()
  if @moves > 0 { change(it => it.step_to(fresh)) }
}
