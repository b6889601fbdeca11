import icons { Icon }
import ../rules/home_made { max_moves }
import ../rules/job { Job }
import ../rules/sheet { max_rolls }
import ../state/baker
import ../state/game
import ../state/oven

pub view Toolbar(job: Job) {
  <div class="toolbar">
    <div class="pair" role="group" aria-label="Tool">
      <button aria-pressed={baker.tool == :fold} on.click={baker.choose(:fold)}>
        <Icon name={icons.redo}/>"Fold"
      </button>
      <button aria-pressed={baker.tool == :trim} on.click={baker.choose(:trim)}>
        <Icon name={icons.slice}/>"Trim"
      </button>
    </div>
    // This stays enabled, so that a press can be told why it's refused.
    <button
      class.hinted={baker.hinted_move == :roll}
      class.blocked={job.sheet.roll_refusal() is not none or job.is_out_of_moves()}
      on.click={baker.press_roll()}
    >
      <Icon name={icons.move_horizontal}/>"Roll"
    </button>
    if game.order is not none {
      <button class.ready={oven.is_ready} on.click={oven.bake()}>
        <Icon name={icons.flame}/>"Bake"
      </button>
    }
  </div>
}

pub view Tally(job: Job) {
  <div class="tally">
    <div class="counts">
      <p>
        <b class="moves">{job.moves.size.with_noun("move", "moves")}</b>
        if game.order is some(order) { " · par {order.par}" } else { " · {max_moves} at most" }
      </p>
      <p class="rolls">"{job.sheet.rolls_left()} of {max_rolls} rolls left"</p>
    </div>
    if game.order is not none {
      <button on.click={baker.ask_for_hint()}><Icon name={icons.lightbulb}/>"Hint"</button>
    }
    <button aria-label="Undo" data-tip="Undo" disabled={not game.can_undo} on.click={baker.undo()}>
      <Icon name={icons.undo_2}/>
    </button>
    <button aria-label="Redo" data-tip="Redo" disabled={not game.can_redo} on.click={baker.redo()}>
      <Icon name={icons.redo_2}/>
    </button>
    <button
      aria-label="Start over"
      data-tip="Start over"
      disabled={job.moves.is_empty()}
      on.click={baker.start_over()}
    >
      <Icon name={icons.rotate_ccw}/>
    </button>
  </div>
}
