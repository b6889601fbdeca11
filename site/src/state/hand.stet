// A move that the player has begun but not made, by resting on its handle or dragging the sheet.
import ../rules/sheet { Move, Sheet }
import ../scene/camera { Point, picture_width }
import ../scene/drag { Drag, Intent, can_grab, place_under }
import ../scene/easing { ease }
import ../scene/tool { Tool }
import ./timeline { Timeline }

const preview_reach = 0.12

data Grip { pointer: Int, sheet: Sheet, drag: Drag }

var grip: Grip? = none

// The move whose handle is under the pointer or has the focus, and how far it has lifted.
var considered: Move? = none
var lift = 0.0

pub fn intent(tool: Tool) -> Intent? {
  if @grip is some(held) { return held.drag.intent(tool, held.sheet) }
  Intent { move: try @considered, reach: @lift }
}

pub fn consider(move: Move) {
  if @considered == move { return }
  @considered = move
  raise()
}

action raise() {
  restart if running

  @lift = 0.0
  var timeline = Timeline(180ms)
  while await timeline.advance() { @lift = preview_reach * ease(timeline.progress) }
  @lift = preview_reach
}

pub fn look_away() { @considered = none }

fn point_of(event: PointerEvent) -> Point {
  scale = picture_width / event.width
  Point { x: event.x * scale, y: event.y * scale }
}

pub fn is_holding(event: PointerEvent) -> Bool { @grip?.pointer == event.id }

pub fn can_take_hold(sheet: Sheet, event: PointerEvent) -> Bool {
  is_second_finger = @grip is not none and not is_holding(event)
  event.button == 0
    and not is_second_finger
    and can_grab(sheet, place_under(sheet, point_of(event)))
}

pub fn take_hold(sheet: Sheet, event: PointerEvent) {
  place = place_under(sheet, point_of(event))
  @grip = Grip { pointer: event.id, sheet, drag: Drag { from: place, to: place } }
}

pub fn pull(event: PointerEvent) {
  if is_holding(event) and edit @grip is some(held) {
    held.drag.pull_to(held.sheet, point_of(event))
  }
}

pub fn let_go() {
  @grip = none
  @considered = none
}
