// The kitchen, when it's open in several tabs of one browser.
import test_tabs { BrowserTab, css, open_blank_tab }
import ../helpers {
  diagram, finish, lay_out, listed, moves, name_field, name_on_card, open_muted, par_on_card, play,
  radio, slices,
}

with test_tabs

// Reads back the kitchen, in the form "dbd d / d d | 1 move | Slice A | Name".
fn work_in(tab: BrowserTab) -> Text {
  chosen = tab.texts(css(".choice:has(:checked) b")).join("")
  "{slices(tab)} | {moves(tab)} | {chosen} | {tab.value(name_field)}"
}

const twist = "dcbd d / dad dc | 1 move | Slice A | Twist"
const other = "db dc d d / da d dc d | 0 moves | Slice B | Other"

fn work_in_two_tabs() -> (BrowserTab, BrowserTab) {
  first = open_muted("/")
  lay_out(first, "db dc d / da d dc")
  play(first, ["Fold over the left column"])
  first.type(name_field, "Twist")

  second = open_muted("/?kitchen")
  expect work_in(second) == twist
  play(second, ["4 squares long", radio(1)])
  second.type(name_field, "Other")
  (first, second)
}

test "each tab keeps its own work, and a new one starts from the latest" {
  (first, second) = work_in_two_tabs()
  expect work_in(first) == twist
  second.reload()
  first.reload()
  expect work_in(first) == twist and work_in(second) == other
  play(first, ["Order book", css(".orders li:first-child a")])
  expect name_on_card(first) == "Three-Way Turnover"
  first.back()
  expect work_in(first) == twist and first.is_enabled("Undo")
  expect work_in(open_muted("/?kitchen")) == other
}

test "a tab finishes its own order, which every tab lists" {
  (first, second) = work_in_two_tabs()
  finish(first)
  expect name_on_card(first) == "Twist" and par_on_card(first) == "Par 1"
  expect diagram(first, ".order-card") == "dcbd d"
  expect listed(second) == ["Twist | dcbd d |  | Par 1"] and work_in(second) == other
  play(first, ["Close", radio(1)])
  expect work_in(open_muted("/?kitchen")) == "dcbd d / dad dc | 1 move | Slice B | "
}

test "work that was saved before tabs had their own still comes back" {
  tab = open_blank_tab()
  fold = `{"fold":{"side":"left","line":1}}`
  tab.store(
    :local,
    "kitchen",
    `{"sheet":"db-dc-d_da-d-dc","moves":[` + fold + `],"row":1,"name":"Old"}`,
  )
  tab.visit("/?kitchen")
  expect work_in(tab) == "dcbd d / dad dc | 1 move | Slice B | Old"
}
