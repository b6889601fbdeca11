// The order in hand, or the test kitchen's trial, and what has been done to its sheet.
import extra/undo
import ../rules/attempt { Attempt }
import ../rules/menu { Order }
import ../rules/sheet { Move, Refusal, Sheet, sheet_of }
import ../rules/trial { Trial, only_a_roll_can_be_stopped }
import ./kitchen
import ./shop

// The bench is idle, and out of sight, while a link is checked or if it's no good.
type Job = idle | order(Attempt) | trial(Trial)

data InHand { job: Job, history: undo.History<Job> }

const scrap = sheet_of("d")

var in_hand = InHand(:idle)

pub live attempt: Attempt? = if @in_hand.job is :order(begun) { begun } else { none }
pub live order = @attempt?.order
pub live trial: Trial? = if @in_hand.job is :trial(begun) { begun } else { none }
pub live is_idle = @in_hand.job is :idle
pub live sheet = @attempt?.sheet else @trial?.sheet else scrap
pub live moves = @attempt?.moves.size else @trial?.moves.size else 0
pub live is_out_of_moves = @trial?.is_out_of_moves() else false
pub live can_undo = @in_hand.history.can_undo()
pub live can_redo = @in_hand.history.can_redo()

fn Job.after(self, move: Move) -> Job {
  match self {
    :idle => fail Refusal.no_such_line
    :order(begun) => :order(begun.after(move))
    :trial(begun) => :trial(begun.after(move))
  }
}

fn Job.afresh(self) -> Job {
  match self {
    :idle => :idle
    :order(begun) => :order(Attempt(begun.order))
    :trial(begun) => :trial(Trial(begun.layout))
  }
}

fn InHand.new(job: Job) -> InHand { InHand { job, history: undo.History.new() } }

fn InHand.step_to(edit self, take next: Job) { @history.record(replace(edit @job, next)) }

// This stops at any move that's refused. Saved moves may have been written by hand, and a new
// filling may be in the way of a roll.
fn replay(start: Job, earlier_moves: [Move]) -> InHand {
  var resumed = InHand(start)
  for done, move in earlier_moves {
    invariant if start is :trial(first) {
      resumed.job is :trial(now)
        and now.layout == first.layout
        and now.moves == first.moves + earlier_moves[..done]
    }

    next = resumed.job.after(move) catch _ { break }
    resumed.step_to(next)
  }

  resumed
}

fn resume(wanted: Order) -> InHand {
  replay(:order(Attempt(wanted)), shop.drafts.moves_for(wanted.id))
}

fn resume_trial() -> InHand {
  replay(:trial(Trial(kitchen.work.layout())), kitchen.work.moves)
}

fn refilled(begun: Trial, x: Int, y: Int) -> InHand {
  claim result.job is :trial(remade)
    and remade.layout == begun.layout.with_next_filling(x, y)
    and begun.moves.starts_with(remade.moves)

  // No move is lost, unless the first that's lost is a roll with a filling on top.
  claim if result.job is :trial(remade) and remade.moves.size < begun.moves.size {
    begun.moves[remade.moves.size] == :roll and remade.sheet.has_exposed_filling()
  }

  redone = replay(:trial(Trial(begun.layout.with_next_filling(x, y))), begun.moves)
  proof if redone.job is :trial(remade) and remade.moves.size < begun.moves.size {
    only_a_roll_can_be_stopped(
      begun.layout.sheet, begun.sheet, begun.moves, remade.layout.sheet, remade.sheet,
      remade.moves.size,
    )
  }

  redone
}

pub fn take_up(next: Order) { @in_hand = resume(next) }
pub fn put_away() { @in_hand = InHand(:idle) }

pub fn take_up_trial() {
  kitchen.adopt_work()
  @in_hand = resume_trial()
}

// Every change to the pastry goes through here, so that it's saved.
fn change(make_change: fn(edit InHand)) {
  make_change(edit @in_hand)
  if @attempt is some(begun) { shop.keep_draft(begun) }
  if @trial is some(begun) { kitchen.keep_trial(begun) }
}

// The moves were made along another sheet's lines, so Undo and Redo forget them too.
pub fn resize(length: Int, depth: Int) {
  begun = @trial else return
  layout = begun.layout.resized(length, depth)
  if layout != begun.layout { change(it => it = InHand(:trial(Trial(layout)))) }
}

pub fn change_filling(x: Int, y: Int) {
  begun = @trial else return
  remade = refilled(begun, x, y)
  change(it => it = copy remade)
}

// A move that's refused fails, and isn't counted.
pub fn play(move: Move) {
  next = @in_hand.job.after(move)
  change(it => it.step_to(next))
}

pub fn undo_move() {
  if @can_undo { change(it => it.history.undo(edit it.job)) }
}

pub fn redo_move() {
  if @can_redo { change(it => it.history.redo(edit it.job)) }
}

// Starting over is a step like any other, so that a slip of the finger can be undone.
pub fn start_over() {
  fresh = @in_hand.job.afresh()
  if @moves > 0 { change(it => it.step_to(fresh)) }
}
