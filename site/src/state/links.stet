// Every address that the page reads or writes.
import browser
import locale
import router
import time
import ../rules/home_made { Link }
import ../rules/special

// A link is none if part of it is missing.
pub type Request = order(id: Text) | home_made(Link?) | kitchen

pub live request = read_address()

fn read_address() -> Request {
  if router.query("order") is some(id) { return :order(id) }
  if router.query("kitchen") is not none { return :kitchen }
  if router.query("sheet") is none and router.query("slice") is none { return :order("") }
  :home_made(read_link())
}

fn read_link() -> Link? {
  if router.query("v") != "1" { return none }
  Link {
    sheet: try router.query("sheet"),
    slice: try router.query("slice"),
    name: try router.query("name"),
  }
}

pub const to_kitchen: Href = "?kitchen"

pub fn to_order(id: Str) -> Href { "?order={id}" }

pub fn to_todays_special() -> Href {
  today = locale.local_date(Clock.now()) else time.date(Clock.now())
  to_order(special.id_for(today))
}

// The version comes last, so that a link that's cut short can't pass for another puzzle's.
pub fn to_home_made(link: Link) -> Href {
  "?sheet={link.sheet}&slice={link.slice}&name={link.name}&v=1"
}

// This is the whole address, for a friend.
pub fn to_share(link: Link) -> Text {
  "{window.origin}{router.url.cut('#').0.cut('?').0}{to_home_made(link)}"
}
