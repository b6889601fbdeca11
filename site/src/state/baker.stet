// What the player is doing at the bench.
import ../rules/hints { Hint }
import ../rules/job { Obstacle }
import ../rules/sheet { Move }
import ../scene/motion { Motion }
import ../scene/tool { Tool }
import ./game
import ./hand
import ./sound { Sound }
import ./timeline { Timeline }

pub var tool = Tool.fold

// What came of the last press, which the bench tells the player. A maker's moves are dropped when
// a new filling stops a roll.
pub type Remark = refused(Obstacle) | dropped(count: Int) | hinted(Hint)

pub var remark: Remark? = none
pub live dropped_moves = if @remark is some(:dropped(count)) { count } else { 0 }
pub live hinted_move: Move? = if @remark is some(:hinted(:make(move, _))) { move } else { none }

// A move changes the game at once, and this only shows it, so it's safe to cut short.
var playing: Motion? = none

pub live is_busy = @playing is not none
pub live motion = if @is_busy { @playing } else { preview() }

fn preview() -> Motion? {
  intent = try hand.intent(@tool)
  before = try game.sheet
  after = before.after(intent.move) catch _ { return none }
  Motion { before, move: intent.move, after, reach: intent.reach }
}

pub fn grab(event: PointerEvent) {
  sheet = game.sheet else return
  if not hand.can_take_hold(sheet, event) { return }
  forget_motion_and_remark()
  hand.take_hold(sheet, event)
}

pub fn release(event: PointerEvent) {
  if not hand.is_holding(event) { return }
  if hand.intent(@tool) is some(intent) { play(intent.move) }
  hand.let_go()
}

pub fn choose(chosen: Tool) {
  forget_motion_and_remark()
  @tool = chosen
}

pub fn play(move: Move) {
  reach = if @motion is some(begun) and begun.move == move { begun.reach } else { 0.0 }
  before = game.sheet else return
  forget_motion_and_remark()
  after = game.play(move) catch reason {
    @remark = :refused(reason)
    sound.play(:refusal)
    return
  }

  sound.play(sound_of(move))
  animate(Motion { before, move, after, reach })
}

// The Roll button stays where it is, so it hears both halves of a double click or a double tap.
pub fn press_roll() {
  if allow_for_double_click.running { return }
  play(:roll)
  allow_for_double_click()
}

action allow_for_double_click() {
  restart if running

  await sleep(500ms)
}

table sound_of(move: Move) -> Sound {
  :fold(_) => :fold
  :trim(_) => :trim
  :roll    => :roll
}

table time_for(move: Move) -> Duration {
  :fold(_) => 750ms
  :trim(_) => 500ms
  :roll    => 1s
}

action animate(start: Motion) {
  restart if running

  @playing = start
  var timeline = Timeline(time_for(start.move))
  while await timeline.advance() { @playing = Motion { ..start, progress: timeline.progress } }
  @playing = none
}

pub fn ask_for_hint() {
  attempt = game.attempt else return
  forget_motion_and_remark()
  @remark = :hinted(hints.next_hint(attempt))
  if @hinted_move is some(:fold(_)) { @tool = :fold }
  if @hinted_move is some(:trim(_)) { @tool = :trim }
}

pub fn undo() {
  forget_motion_and_remark()
  game.undo_move()
}

pub fn redo() {
  forget_motion_and_remark()
  game.redo_move()
}

pub fn start_over() {
  choose(:fold)
  game.start_over()
}

pub fn resize(length: Int, depth: Int) {
  forget_motion_and_remark()
  game.resize(length, depth)
}

// It can take several presses to reach a filling, and the later ones mustn't hide a loss.
pub fn change_filling(x: Int, y: Int) {
  forget_motion()
  dropped = @dropped_moves + game.change_filling(x, y)
  @remark = if dropped > 0 { :dropped(dropped) } else { none }
}

// Lets go of a move that has been begun, and cuts short one that's being shown.
fn forget_motion() {
  allow_for_double_click.stop()
  animate.stop()
  @playing = none
  hand.let_go()
}

pub fn forget_motion_and_remark() {
  forget_motion()
  @remark = none
}
