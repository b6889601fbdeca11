// Baking the sheet, and serving a slice of it.
import ../rules/judging { Verdict }
import ../rules/layers { Row }
import ./baker
import ./game
import ./shop
import ./sound
import ./timeline { Timeline }

pub data Serving { row: Int, slice: Row, verdict: Verdict, moves: Size }

// This is none while the player is at the bench.
pub var serving: Serving? = none
pub var progress = 0.0

pub live is_ready = cut().verdict == :perfect

fn cut() -> Serving {
  row = judging.best_row(game.sheet, game.order.slice)
  slice = game.sheet.rows[row]
  Serving { row, slice, verdict: judging.judge(slice, game.order.slice), moves: game.moves }
}

pub fn bake() {
  if @serving is not none { return }
  baker.tidy()
  served = cut()
  if served.verdict == :perfect { shop.note_served(game.order.id, served.moves) }
  @serving = served
  watch()
}

action watch() {
  restart if running

  @progress = 0.0
  var timeline = Timeline(4s)
  while await timeline.advance() { @progress = timeline.progress }
  serve()
}

pub fn hurry() {
  watch.stop()
  serve()
}

fn serve() {
  @progress = 1.0
  sound.play(if @is_ready { :applause } else { :refusal })
}

pub fn leave() {
  watch.stop()
  @serving = none
}
