// The buttons at the end of each grid line.
import icons { Icon }
import ../rules/sheet { Part, Sheet, Side }
import ../scene/camera { picture_height, picture_width }
import ../scene/tool { handle_place, handle_size, line_end }
import ../state/baker
import ../state/hand
import ./words

pub view Handles(sheet: Sheet) {
  for part in sheet.parts() key "{part.side.name} {part.line}" {
    <Handle sheet={sheet} part={part}/>
  }
}

view Handle(sheet: Sheet, part: Part) {
  live move = baker.tool.used_on(part)
  live place = handle_place(sheet, part)

  <button
    class="plain handle {baker.tool.name} {part.side.name}"
    class.hinted={baker.hinted_move == @move}
    aria-label={words.move_name(sheet, @move)}
    style.left="{@place.x * 100.0 / picture_width}%"
    style.top="{@place.y * 100.0 / picture_height}%"
    style.width="{handle_size * 100.0 / picture_width}%"
    on.pointermove={if not event.touch { hand.consider(@move) }}
    on.pointerleave={hand.look_away()}
    on.focus={hand.consider(@move)}
    on.blur={hand.look_away()}
    on.click={baker.play(@move)}
  >
    <span class="knob">
      <Icon name={if baker.tool == :fold { icons.redo } else { icons.arrow_left_from_line }}/>
    </span>
  </button>
}

// These go in the picture, and lead from each line to its handles.
pub view Leaders(sheet: Sheet) {
  for i, part in sheet.parts() key i {
    to = handle_place(sheet, part)
    from = match part.side {
      :left | :back => line_end(sheet, part)
      :right => handle_place(sheet, Part { ..part, side: :left })
      :front => handle_place(sheet, Part { ..part, side: :back })
    }

    <line class="leader" x1={from.x} y1={from.y} x2={to.x} y2={to.y}/>
  }
}
