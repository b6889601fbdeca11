// What the player is doing at the bench. The controls all act through here.
import ../rules/sheet { Move, Refusal }
import ../scene/easing { ease }
import ../scene/motion { Motion }
import ../scene/tool { Tool }
import ./game
import ./timeline { Timeline }

const preview_reach = 0.12

pub var tool = Tool.fold
pub var refusal: Refusal? = none

// A move changes the game at once, and this only shows it, so it's safe to cut short.
var playing: Motion? = none

// The move whose handle is under the pointer or has the focus, and how far it has begun.
pub var considered: Move? = none
var lift = 0.0

pub live is_busy = @playing is not none
pub live motion = if @is_busy { @playing } else { preview() }

fn preview() -> Motion? {
  move = try @considered
  after = game.sheet.after(move) catch _ { return none }
  Motion { before: game.sheet, move, after, reach: @lift }
}

pub fn consider(move: Move) {
  if @considered == move { return }
  @refusal = none
  @considered = move
  raise()
}

action raise() {
  restart if running

  @lift = 0.0
  var timeline = Timeline(180ms)
  while await timeline.advance() { @lift = preview_reach * ease(timeline.progress) }
  @lift = preview_reach
}

pub fn look_away() { @considered = none }

pub fn choose(chosen: Tool) {
  tidy()
  @tool = chosen
}

pub fn play(move: Move) {
  if @is_busy { return }
  reach = if @motion is some(begun) and begun.move == move { begun.reach } else { 0.0 }
  before = game.sheet
  tidy()
  game.play(move) catch reason {
    @refusal = reason
    return
  }

  animate(Motion { before, move, after: game.sheet, reach })
}

table time_for(move: Move) -> Duration {
  :fold(_) => 750ms
  :trim(_) => 500ms
  :roll    => 1s
}

action animate(start: Motion) {
  restart if running

  @playing = start
  var timeline = Timeline(time_for(start.move))
  while await timeline.advance() { @playing = Motion { ..start, progress: timeline.progress } }
  @playing = none
}

pub fn undo() {
  tidy()
  game.undo_move()
}

pub fn redo() {
  tidy()
  game.redo_move()
}

pub fn start_over() {
  choose(:fold)
  game.start_over()
}

// Forgets whatever was about the sheet as it stood.
fn tidy() {
  animate.stop()
  @playing = none
  @considered = none
  @refusal = none
}
