// The workbench, with the pastry on it.
import ../rules/home_made { max_moves }
import ../rules/job { Job }
import ../rules/sheet { Sheet }
import ../scene/camera { picture_height, picture_width }
import ../scene/scene
import ../scene/space { Vector }
import ../state/baker
import ../state/game
import ../state/hand
import ../state/oven
import ./handles { Handles, Leaders }
import ./pastry { Pastry }
import ./rolling_pin { RollingPin }
import ./serving { Counter }
import ./toolbar { Tally, Toolbar }
import ./words { row_name }
import ./worktop { Worktop }

pub view Bench(job: Job) {
  live is_refused = baker.refusal is not none or baker.dropped_moves > 0

  <section class="bench" aria-label="Workbench" tabindex="-1">
    if oven.serving is some(served) and game.order is some(order) {
      <Counter serving={served} order={order}/>
    } else {
      <Tally job={job}/>
      <Worktop>
        <Picture sheet={job.sheet}/>
        if not baker.is_busy { <Handles sheet={job.sheet}/> }
      </Worktop>
      <p class="advice" class.refused={@is_refused} role="status">{advice(job)}</p>
      <Toolbar job={job}/>
    }
  </section>
}

fn advice(job: Job) -> Text {
  if baker.refusal is some(reason) { return words.explain(job.sheet, reason) }
  if baker.dropped_moves > 0 { return words.explain_dropped(baker.dropped_moves) }
  if baker.motion is some(motion) { return words.move_name(motion.before, motion.move) }
  if baker.hint is some(hint) { return words.suggest(job.sheet, hint) }
  if oven.is_ready {
    return "That's just what was ordered. Into the oven with it!"
  }

  if job.is_out_of_moves() {
    return "That's all {max_moves} moves. Choose a slice, or undo a move."
  }

  if job.sheet.is_one_square() and game.trial is not none {
    return "There's only one square left. Choose it as the slice, or undo a move."
  }

  if job.sheet.is_one_square() { return words.advise_on_one_square(job.sheet) }
  if baker.tool == :trim {
    return "Pull the spare part away, or press the arrow that points to it."
  }

  game.order?.tip else "Fold, trim and roll, in up to {max_moves} moves. Then choose a slice."
}

view Picture(sheet: Sheet) {
  live shown = baker.motion?.scene() else scene.at_rest(sheet)

  <svg
    class="picture"
    class.sticky={baker.refusal == :in_sheet(:filling_exposed)}
    viewBox="0 0 {picture_width} {picture_height}"
    role="img"
    aria-label="The sheet, {sheet.length()} long and {sheet.depth()} deep"
    on.pointerdown={baker.grab(event)}
    on.pointermove={hand.pull(event)}
    on.pointerup={baker.release(event)}
    on.pointercancel={hand.let_go()}
  >
    if not baker.is_busy {
      <Leaders sheet={sheet}/>
      <RowNames sheet={sheet}/>
    }
    <Pastry scene={@shown}/>
    if baker.motion is some(motion) and motion.move == :roll {
      <RollingPin motion={motion} camera={@shown.camera}/>
    }
  </svg>
}

view RowNames(sheet: Sheet) {
  for y in 0..sheet.depth() {
    top = Vector { y: F64(y) + 0.5, z: scene.height_of(sheet) }
    place = scene.camera_for(sheet).project(top)
    <text class="row-name" x={place.x - 28.0} y={place.y}>"{row_name(y)}"</text>
  }
}
