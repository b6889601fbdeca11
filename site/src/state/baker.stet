// What the player is doing at the bench. The controls all act through here.
import ../rules/sheet { Move, Refusal }
import ../scene/tool { Tool }
import ./game

pub var tool = Tool.fold
pub var refusal: Refusal? = none

pub fn choose(chosen: Tool) {
  tidy()
  @tool = chosen
}

pub fn play(move: Move) {
  tidy()
  game.play(move) catch reason { @refusal = reason }
}

pub fn undo() {
  tidy()
  game.undo_move()
}

pub fn redo() {
  tidy()
  game.redo_move()
}

pub fn start_over() {
  choose(:fold)
  game.start_over()
}

// Forgets whatever was about the sheet as it stood.
fn tidy() { @refusal = none }
