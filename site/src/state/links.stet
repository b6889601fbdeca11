// Opening a home-made order from its link.
import worker
import ../rules/home_made { Design, Link }
import ../rules/menu { Order }
import ../rules/shelf { Entry }
import ./game
import ./shop

// This is false while a link is still being checked.
pub var is_no_good = false

pub fn open(link: Link?) {
  @is_no_good = false
  game.put_away()
  if link?.design() is some(design) and await solve(design) is some(order) {
    shop.list(Entry.of(design, order.par))
    game.take_up(order)
  } else {
    @is_no_good = true
  }
}

// The search runs off the page's thread, unless the worker's script can't be loaded.
pub fn solve(design: Design) -> Order? {
  if await worker.run(() => design.solved()) is some(answer) { answer } else { design.solved() }
}
