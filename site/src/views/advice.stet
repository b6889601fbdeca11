// All that the bench says.
import ../rules/hints { Hint }
import ../rules/home_made { max_moves }
import ../rules/job { Job, Obstacle }
import ../rules/sheet { Sheet, bench_length, max_rolls }
import ../state/baker
import ../state/oven
import ./words { move_name }

// There's room for one thing at a time, so the most pressing is said. A warning comes first, since
// the pointer may still be on an arrow, and that move's name mustn't hide what went wrong. Then
// comes the move that the player has in mind, and last, what's true of the pastry as it lies.
pub view Advice(job: Job) {
  live warning = warn(job.sheet)

  <p class="advice" class.refused={@warning is not none} role="status">
    {@warning else name_next_move(job.sheet) else say_what_is_left(job) else say_how_to_work(job)}
  </p>
}

fn warn(sheet: Sheet) -> Text? {
  match try baker.remark {
    :refused(obstacle) => explain_refusal(sheet, obstacle)
    :dropped(count) => explain_dropped(count)
    :hinted(_) => none
  }
}

fn explain_refusal(sheet: Sheet, obstacle: Obstacle) -> Text {
  match obstacle {
    :in_sheet(:no_such_line) => "There's no line there."
    :in_sheet(:filling_exposed) if sheet.is_one_square() =>
      "That filling would stick to the pin. Undo a move, or start over."
    :in_sheet(:filling_exposed) =>
      "That filling would stick to the pin. Cover it or trim it off before you roll."
    :in_sheet(:too_long) =>
      "There's no room to roll. The bench is only {bench_length} squares long."
    :in_sheet(:too_thin) => "The dough would tear. It can only be rolled {max_rolls} times."
    :out_of_moves =>
      "A home-made order can't take more than {max_moves} moves. Undo one to try another."
  }
}

// The count includes the roll. The kitchen's card says this too.
pub fn explain_dropped(count: Int) -> Text {
  what = match count {
    1 => "a roll was"
    2 => "a roll and the move after it were"
    else => "a roll and the {count - 1} moves after it were"
  }

  "The new filling would stick to the pin, so {what} dropped."
}

// The move under the player's hand comes before a hint, since it's the one that would be made.
fn name_next_move(sheet: Sheet) -> Text? {
  if baker.motion is some(motion) { return move_name(motion.before, motion.move) }
  if baker.remark is some(:hinted(hint)) { suggest(sheet, hint) } else { none }
}

fn suggest(sheet: Sheet, hint: Hint) -> Text {
  match hint {
    :make(move, 1) => "{move_name(sheet, move)}, and it's ready."
    :make(move, remaining) => "{move_name(sheet, move)}. You can finish in {remaining} moves."
    :bake => "There's nothing left to do but bake it."
    :go_back => "The chef can't see a short way from here. Undo a move, and ask again."
  }
}

// This is for a pastry that needs no more folds or trims, or can't have them. A single square may
// also fill the order, or be a maker's fifth move, and either of those matters more.
fn say_what_is_left(job: Job) -> Text? {
  if oven.is_ready {
    return "That's just what was ordered. Into the oven with it!"
  }

  if job.is_out_of_moves() {
    return "That's all {max_moves} moves. Choose a slice, or undo a move."
  }

  if not job.sheet.is_one_square() { return none }
  choices = match job.purpose {
    :trial(_) => "Choose it as the slice, or undo a move."
    :order(_) if job.sheet.roll_refusal() is none => "Roll it out, or undo a move."
    :order(_) => "Undo a move, or start over."
  }

  "There's only one square left. {choices}"
}

// Someone who has just picked up the knife needs to know how it's used.
fn say_how_to_work(job: Job) -> Text {
  if baker.tool == :trim {
    return "Pull the spare part away, or press the arrow that points to it."
  }

  match job.purpose {
    :order(order) => order.tip
    :trial(_) => "Fold, trim and roll, in up to {max_moves} moves. Then choose a slice."
  }
}
