// The workbench, with the pastry on it.
import ../rules/job { Job }
import ../rules/sheet { Sheet }
import ../scene/camera { picture_height, picture_width }
import ../scene/scene
import ../scene/space { Vector }
import ../state/baker
import ../state/game
import ../state/hand
import ../state/oven
import ./advice { Advice }
import ./handles { Handles, Leaders }
import ./pastry { Pastry }
import ./rolling_pin { RollingPin }
import ./serving { Counter }
import ./toolbar { Tally, Toolbar }
import ./words { row_name }
import ./worktop { Worktop }

pub view Bench(job: Job) {
  <section class="bench" aria-label="Workbench" tabindex="-1">
    if oven.serving is some(served) and game.order is some(order) {
      <Counter serving={served} order={order}/>
    } else {
      <Tally job={job}/>
      <Worktop>
        <Picture sheet={job.sheet}/>
        if not baker.is_busy { <Handles sheet={job.sheet}/> }
      </Worktop>
      <Advice job={job}/>
      <Toolbar job={job}/>
    }
  </section>
}

view Picture(sheet: Sheet) {
  live shown = baker.motion?.scene() else scene.at_rest(sheet)

  <svg
    class="picture"
    class.sticky={baker.remark == :refused(:in_sheet(:filling_exposed))}
    viewBox="0 0 {picture_width} {picture_height}"
    role="img"
    aria-label="The sheet, {sheet.length()} long and {sheet.depth()} deep"
    on.pointerdown={baker.grab(event)}
    on.pointermove={hand.pull(event)}
    on.pointerup={baker.release(event)}
    on.pointercancel={hand.let_go()}
  >
    if not baker.is_busy {
      <Leaders sheet={sheet}/>
      <RowNames sheet={sheet}/>
    }
    <Pastry scene={@shown}/>
    if baker.motion is some(motion) and motion.move == :roll {
      <RollingPin motion={motion} camera={@shown.camera}/>
    }
  </svg>
}

view RowNames(sheet: Sheet) {
  for y in 0..sheet.depth() {
    top = Vector { y: F64(y) + 0.5, z: scene.height_of(sheet) }
    place = scene.camera_for(sheet).project(top)
    <text class="row-name" x={place.x - 28.0} y={place.y}>"{row_name(y)}"</text>
  }
}
