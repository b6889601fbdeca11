// What the player is doing at the bench. The controls all act through here.
import ../rules/hints { Hint }
import ../rules/sheet { Move, Refusal }
import ../scene/camera { Point, picture_width }
import ../scene/drag { Drag, Intent, can_grab, place_under }
import ../scene/space { Vector }
import ../scene/easing { ease }
import ../scene/motion { Motion }
import ../scene/tool { Tool }
import ./game
import ./sound { Sound }
import ./timeline { Timeline }

const preview_reach = 0.12

pub var tool = Tool.fold
pub var refusal: Refusal? = none
pub var hint: Hint? = none
pub live hinted_move: Move? = if @hint is some(:make(move, _)) { move } else { none }

// A move changes the game at once, and this only shows it, so it's safe to cut short.
var playing: Motion? = none

// The move whose handle is under the pointer or has the focus, and how far it has begun.
var considered: Move? = none
var lift = 0.0

data Grip { pointer: Int, drag: Drag }

var grip: Grip? = none

live intent = if @grip is some(held) {
  held.drag.intent(@tool, game.sheet)
} else {
  @considered.map(move => Intent { move, reach: @lift })
}

pub live is_busy = @playing is not none
pub live motion = if @is_busy { @playing } else { preview() }

fn preview() -> Motion? {
  Intent { move, reach } = try @intent
  after = game.sheet.after(move) catch _ { return none }
  Motion { before: game.sheet, move, after, reach }
}

pub fn consider(move: Move) {
  if @considered == move { return }
  @refusal = none
  @considered = move
  raise()
}

action raise() {
  restart if running

  @lift = 0.0
  var timeline = Timeline(180ms)
  while await timeline.advance() { @lift = preview_reach * ease(timeline.progress) }
  @lift = preview_reach
}

pub fn look_away() { @considered = none }

fn place_of(event: PointerEvent) -> Vector {
  scale = picture_width / event.width
  place_under(game.sheet, Point { x: event.x * scale, y: event.y * scale })
}

pub fn grab(event: PointerEvent) {
  place = place_of(event)
  is_second_finger = @grip is some(held) and held.pointer != event.id
  if event.button != 0 or is_second_finger or not can_grab(game.sheet, place) { return }
  tidy()
  @grip = Grip { pointer: event.id, drag: Drag { from: place, to: place } }
}

pub fn pull(event: PointerEvent) {
  place = place_of(event)
  if edit @grip is some(held) and held.pointer == event.id { held.drag.to = place }
}

pub fn release(event: PointerEvent) {
  if @grip?.pointer != event.id { return }
  if @intent is some(asked) { play(asked.move) }
  let_go()
}

pub fn let_go() { @grip = none }

pub fn choose(chosen: Tool) {
  tidy()
  @tool = chosen
}

pub fn play(move: Move) {
  if @is_busy { return }
  reach = if @motion is some(begun) and begun.move == move { begun.reach } else { 0.0 }
  before = game.sheet
  tidy()
  game.play(move) catch reason {
    @refusal = reason
    sound.play(:refusal)
    return
  }

  sound.play(sound_of(move))
  animate(Motion { before, move, after: game.sheet, reach })
}

table sound_of(move: Move) -> Sound {
  :fold(_) => :fold
  :trim(_) => :trim
  :roll    => :roll
}

table time_for(move: Move) -> Duration {
  :fold(_) => 750ms
  :trim(_) => 500ms
  :roll    => 1s
}

action animate(start: Motion) {
  restart if running

  @playing = start
  var timeline = Timeline(time_for(start.move))
  while await timeline.advance() { @playing = Motion { ..start, progress: timeline.progress } }
  @playing = none
}

pub fn ask_for_hint() {
  tidy()
  @hint = hints.hint_for(game.sheet, game.order)
  if @hinted_move is some(:fold(_)) { @tool = :fold }
  if @hinted_move is some(:trim(_)) { @tool = :trim }
}

pub fn undo() {
  tidy()
  game.undo_move()
}

pub fn redo() {
  tidy()
  game.redo_move()
}

pub fn start_over() {
  choose(:fold)
  game.start_over()
}

// Forgets whatever was about the sheet as it stood.
pub fn tidy() {
  animate.stop()
  @playing = none
  @considered = none
  @grip = none
  @hint = none
  @refusal = none
}
