// The saved scores and half-made pastries, and which order the page's address asks for.
import locale
import router
import storage
import time
import ../rules/attempt { Attempt }
import ../rules/drafts { Drafts }
import ../rules/menu { Order }
import ../rules/scores { Scores }
import ../rules/special

live saved = storage.slot("scores", Scores())
pub live record = @saved.value

pub fn note_served(id: Text, moves: Size) { @saved.change(it => it.record(id, moves)) }

live saved_drafts = storage.slot("drafts", Drafts())
pub live drafts = @saved_drafts.value

pub fn keep_draft(attempt: Attempt) { @saved_drafts.change(it => it.keep(attempt)) }
pub fn forget_draft(served: Attempt) { @saved_drafts.change(it => it.forget(served)) }

pub fn link_to(id: Str) -> Href { "?order={id}" }

pub live requested_id = router.query("order") else ""

// An address that names no order gets the first one that's waiting.
pub fn requested_order() -> Order {
  if special.with_id(@requested_id) is some(order) { return order }
  if menu.orders.first_where(it => it.id == @requested_id) is some(order) { return order }
  @record.next_waiting() else menu.orders[0]
}

pub fn open_special() {
  today = locale.local_date(Clock.now()) else time.date(Clock.now())
  router.push(link_to(special.id_for(today)))
}
