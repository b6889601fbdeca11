// Baking the sheet, and serving a slice of it.
import ../rules/attempt { Serving }
import ./baker
import ./game
import ./shop
import ./sound
import ./timeline { Timeline }

// This is none while the player is at the bench.
pub var serving: Serving? = none
pub var progress = 0.0

pub live is_ready = game.attempt?.cut().verdict == :perfect

pub fn bake() {
  if @serving is not none { return }
  attempt = game.attempt else return
  baker.forget_motion_and_remark()
  served = attempt.cut()
  if served.verdict == :perfect {
    shop.note_served(attempt.order().id, served.moves)
    shop.forget_draft(attempt)
  }

  @serving = served
  watch()
}

action watch() {
  restart if running

  @progress = 0.0
  var timeline = Timeline(4s)
  while await timeline.advance() { @progress = timeline.progress }
  serve()
}

pub fn hurry() {
  watch.stop()
  serve()
}

fn serve() {
  @progress = 1.0
  sound.play(if @is_ready { :applause } else { :refusal })
}

pub fn leave() {
  watch.stop()
  @serving = none
}
