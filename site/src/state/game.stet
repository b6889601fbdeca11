// The job on the bench, with its Undo and Redo.
import extra/undo
import ../rules/attempt { Attempt }
import ../rules/job { Job, Purpose }
import ../rules/menu { Order }
import ../rules/sheet { Move, Sheet }
import ../rules/trial { Trial, only_a_roll_can_be_stopped }
import ./kitchen
import ./shop

data InHand { job: Job, history: undo.History<Job> }

// This is none, and the bench is out of sight, while a link is checked or if it's no good.
var in_hand: InHand? = none

live job: Job? = @in_hand?.job
pub live sheet: Sheet? = @job?.sheet
pub live attempt: Attempt? = if @job is some(begun) { Attempt.of(begun) } else { none }
pub live order: Order? = @attempt?.order()
pub live trial: Trial? = if @job is some(begun) { Trial.of(begun) } else { none }
pub live is_idle = @in_hand is none
pub live can_undo = @in_hand?.history.can_undo() == true
pub live can_redo = @in_hand?.history.can_redo() == true

fn InHand.new(purpose: Purpose) -> InHand {
  InHand { job: Job(purpose), history: undo.History.new() }
}

fn InHand.step_to(edit self, take next: Job) { @history.record(replace(edit @job, next)) }

// This stops at any move that's refused. Saved moves may have been written by hand, and a new
// filling may be in the way of a roll.
fn replay(purpose: Purpose, earlier_moves: [Move]) -> InHand {
  var resumed = InHand(purpose)
  for done, move in earlier_moves {
    invariant resumed.job.purpose == purpose and resumed.job.moves == earlier_moves[..done]

    next = resumed.job.after(move) catch _ { break }
    resumed.step_to(next)
  }

  resumed
}

fn refilled(begun: Trial, x: Int, y: Int) -> InHand {
  claim result.job.purpose == :trial(begun.layout().with_next_filling(x, y))
    and begun.moves.starts_with(result.job.moves)

  // No move is lost, unless the first that's lost is a roll with a filling on top.
  claim if result.job.moves.size < begun.moves.size {
    begun.moves[result.job.moves.size] == :roll and result.job.sheet.has_exposed_filling()
  }

  remade = replay(:trial(begun.layout().with_next_filling(x, y)), begun.moves)
  proof if remade.job.moves.size < begun.moves.size {
    only_a_roll_can_be_stopped(
      begun.layout().sheet,
      begun.sheet,
      begun.moves,
      remade.job.purpose.first_sheet(),
      remade.job.sheet,
      remade.job.moves.size,
    )
  }

  remade
}

pub fn take_up(next: Order) {
  @in_hand = replay(:order(next), shop.drafts.moves_for(next.id))
}

pub fn take_up_trial() {
  kitchen.adopt_work()
  @in_hand = replay(:trial(kitchen.work.layout()), kitchen.work.moves)
}

pub fn put_away() { @in_hand = none }

// Every change to the pastry goes through here, so that it's saved.
fn change(make_change: fn(edit InHand)) {
  if edit @in_hand is some(held) { make_change(edit held) }
  save()
}

// Every tab shares an order's pastry, but has a kitchen of its own.
fn save() {
  if @attempt is some(begun) { shop.keep_draft(begun) }
  if @trial is some(begun) { kitchen.keep_trial(begun) }
}

// The moves were made along another sheet's lines, so Undo and Redo forget them too.
pub fn resize(length: Int, depth: Int) {
  begun = @trial else return
  layout = begun.layout().resized(length, depth)
  if layout != begun.layout() { change(it => it = InHand(:trial(layout))) }
}

// Returns how many moves were dropped.
pub fn change_filling(x: Int, y: Int) -> Int {
  begun = @trial else return 0
  remade = refilled(begun, x, y)
  dropped = begun.moves.size - remade.job.moves.size
  change(it => it = copy remade)
  dropped
}

// Returns the sheet that the move makes. A move that's refused fails, and isn't counted.
pub fn play(move: Move) -> Sheet {
  begun = @job else panic("there's nothing on the bench")
  next = begun.after(move)
  change(it => it.step_to(next))
  next.sheet
}

pub fn undo_move() {
  if @can_undo { change(it => it.history.undo(edit it.job)) }
}

pub fn redo_move() {
  if @can_redo { change(it => it.history.redo(edit it.job)) }
}

// Starting over is a step like any other, so that a slip of the finger can be undone.
pub fn start_over() {
  begun = @job else return
  if not begun.moves.is_empty() { change(it => it.step_to(Job(it.job.purpose))) }
}
