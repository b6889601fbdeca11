// All that's saved of the player's work, and what the page's address asks for.
import locale
import router
import storage
import time
import ../rules/attempt { Attempt }
import ../rules/drafts { Drafts }
import ../rules/home_made { Design, Link, Puzzle }
import ../rules/menu { Order }
import ../rules/scores { Scores }
import ../rules/shelf { Entry, Shelf }
import ../rules/special
import ../rules/trial { Proposal }

live saved = storage.slot("scores", Scores())
pub live record = @saved.value

pub fn note_served(id: Text, moves: Size) { @saved.change(it => it.record(id, moves)) }

live saved_drafts = storage.slot("drafts", Drafts())
pub live drafts = @saved_drafts.value

pub fn keep_draft(attempt: Attempt) { @saved_drafts.change(it => it.keep(attempt)) }
pub fn forget_draft(served: Attempt) { @saved_drafts.change(it => it.forget(served)) }

live saved_shelf = storage.slot("home-made", Shelf())
pub live listed = @saved_shelf.value.entries

pub fn list(entry: Entry) { @saved_shelf.change(it => it.put(entry)) }
pub fn unlist(id: Text) { @saved_shelf.change(it => it.remove(id)) }
pub fn name_if_blank(puzzle: Puzzle) -> Text { @saved_shelf.value.name_for(puzzle, :blank) }

pub fn list_made(proposal: Proposal, par: Size) -> Design {
  @saved_shelf.change(it => it.put_made(proposal.puzzle, proposal.name, par))
}

pub const kitchen_address: Href = "?kitchen"

pub fn link_to(id: Str) -> Href { "?order={id}" }

// The version comes last, so that a link that's cut short can't pass for another puzzle's.
pub fn address_of(link: Link) -> Href {
  "?sheet={link.sheet}&slice={link.slice}&name={link.name}&v=1"
}

// A link is none if part of it is missing.
pub type Request = order(id: Text) | home_made(Link?) | kitchen

pub live request = read_address()

fn read_address() -> Request {
  if router.query("order") is some(id) { return :order(id) }
  if router.query("kitchen") is not none { return :kitchen }
  if router.query("sheet") is none and router.query("slice") is none { return :order("") }
  :home_made(read_link())
}

fn read_link() -> Link? {
  if router.query("v") != "1" { return none }
  Link {
    sheet: try router.query("sheet"),
    slice: try router.query("slice"),
    name: try router.query("name"),
  }
}

// An address that names no order gets the first one that's waiting.
pub fn order_for(id: Str) -> Order {
  if special.with_id(id) is some(order) { return order }
  if menu.orders.first_where(it => it.id == id) is some(order) { return order }
  @record.next_waiting() else menu.orders[0]
}

pub fn open_special() {
  today = locale.local_date(Clock.now()) else time.date(Clock.now())
  router.push(link_to(special.id_for(today)))
}
