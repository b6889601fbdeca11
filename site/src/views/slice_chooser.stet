// Where a maker chooses a row as their order's slice, and names it.
import ../rules/home_made { default_name, max_name_length }
import ../rules/trial { Objection, Proposal, Trial }
import ../state/home_orders
import ../state/kitchen
import ./new_order { NewOrder }
import ./slice { SliceDiagram }
import ./slices_heading { SlicesHeading }
import ./words { row_name }

pub view SliceChooser(trial: Trial) {
  var objection: Objection? = none
  var finished: Proposal? = none

  // A move may have taken away the row that was chosen.
  live chosen = if kitchen.work.row < trial.sheet.depth() { kitchen.work.row } else { 0 }

  task forget_objection {
    restart on kitchen.work

    @objection = none
  }

  fn finish() {
    @finished = trial.propose(@chosen, kitchen.work.name) catch reason {
      @objection = reason
      Window.scroll_into_view("objection")
      return
    }
  }

  <form class="slices chooser" aria-label="Your order" on.submit={finish()}>
    <div class="rows" role="radiogroup" aria-labelledby="chooser-title">
      <SlicesHeading id="chooser-title" title="Choose the slice"/>
      for y, row in trial.sheet.rows key y {
        <label class="choice">
          <input type="radio" name="slice" checked={y == @chosen} on.change={kitchen.keep_row(y)}/>
          <b>"Slice {row_name(y)}"</b>
          <SliceDiagram stacks={row}/>
        </label>
      }
    </div>
    <div class="finish">
      <label>
        "Name, up to {max_name_length} characters"
        <input
          dir="auto"
          autocomplete="off"
          placeholder={suggested_name(trial, @chosen)}
          aria-invalid={@objection == :name_too_long}
          value={kitchen.work.name}
          on.input={kitchen.keep_name(value)}
        />
      </label>
      <button class="primary">"Finish the order"</button>
    </div>
    if @objection is some(reason) {
      <p id="objection" class="objection" role="alert">{explain(reason)}</p>
    }
  </form>
  if @finished is some(proposal) {
    <NewOrder proposal={proposal} moves={trial.moves.size} on.close={@finished = none}/>
  }
}

fn suggested_name(trial: Trial, row: Int) -> Text {
  puzzle = trial.puzzle(row) catch _ { return default_name }
  home_orders.name_if_blank(puzzle)
}

fn explain(objection: Objection) -> Text {
  match objection {
    :already_there => "The first sheet already has that slice, so there'd be nothing to do."
    :name_too_long => "That name is too long. It can have up to {max_name_length} characters."
  }
}
