// Making a home-made order, and opening one from its link.
import browser
import router
import worker
import ../rules/home_made { Design, Link }
import ../rules/menu { Order }
import ../rules/shelf { Entry }
import ./game
import ./shop

// This is false while a link is still being checked.
pub var is_no_good = false

pub fn open(link: Link?) {
  @is_no_good = false
  game.put_away()
  if link?.design() is some(design) and await solve(design) is some(order) {
    shop.list(Entry.of(design, order.par))
    game.take_up(order)
  } else {
    @is_no_good = true
  }
}

pub fn make(design: Design) -> Order {
  is_named = home_made.is_named(shop.notes.name)
  order = await solve(design) else panic("the maker's own moves fill it")

  // A blank name is settled only now, since another tab may have listed the puzzle meanwhile.
  name = shop.list_made(Entry.of(design, order.par), is_named)

  // The name is used up, so that the next order doesn't take it by accident.
  shop.keep_name("")
  Order { ..order, name }
}

pub fn to_share(link: Link) -> Text {
  "{window.origin}{router.url.cut('#').0.cut('?').0}{shop.address_of(link)}"
}

// The search runs off the page's thread, unless the worker's script can't be loaded.
fn solve(design: Design) -> Order? {
  if await worker.run(() => design.solved()) is some(answer) { answer } else { design.solved() }
}
