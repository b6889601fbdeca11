// The kitchen, when it's open in several tabs of one browser.
import random { Rng }
import test_tabs { BrowserTab, css, open_blank_tab }
import ../helpers {
  diagram, finish, lay_out, listed, name_field, name_on_card, open_muted, par_on_card, play, radio,
  square, work_in,
}

with test_tabs

const twist = "dcbd d / dad dc | 1 move | Slice A | Twist"
const other = "db dc d d / da d dc d | 0 moves | Slice B | Other"

fn work_in_two_tabs() -> (BrowserTab, BrowserTab) {
  first = open_muted("/")
  lay_out(first, "db dc d / da d dc")
  play(first, ["Fold over the left column"])
  first.type(name_field, "Twist")

  second = open_muted("/?kitchen")
  expect work_in(second) == twist
  play(second, ["4 squares long", radio(1)])
  second.type(name_field, "Other")
  (first, second)
}

test "each tab keeps its own work, and a new one starts from the latest" {
  (first, second) = work_in_two_tabs()
  expect work_in(first) == twist
  second.reload()
  first.reload()
  expect work_in(first) == twist and work_in(second) == other
  play(first, ["Order book", css(".orders li:first-child a")])
  expect name_on_card(first) == "Three-Way Turnover"
  first.back()
  expect work_in(first) == twist and first.is_enabled("Undo")
  expect work_in(open_muted("/?kitchen")) == other
}

test "a tab finishes its own order, which every tab lists" {
  (first, second) = work_in_two_tabs()
  finish(first)
  expect name_on_card(first) == "Twist" and par_on_card(first) == "Par 1"
  expect diagram(first, ".order-card") == "dcbd d"
  expect listed(second) == ["Twist | dcbd d |  | Par 1"] and work_in(second) == other
  play(first, ["Close", radio(1)])
  expect work_in(open_muted("/?kitchen")) == "dcbd d / dad dc | 1 move | Slice B | "
}

test "work that was saved before tabs had their own still comes back" {
  tab = open_blank_tab()
  fold = `{"fold":{"side":"left","line":1}}`
  tab.store(
    :local,
    "kitchen",
    `{"sheet":"db-dc-d_da-d-dc","moves":[` + fold + `],"row":1,"name":"Old"}`,
  )
  tab.visit("/?kitchen")
  expect work_in(tab) == "dcbd d / dad dc | 1 move | Slice B | Old"
}

test "a tab whose work can't be saved still keeps it from other tabs, and says so" {
  (first, second) = work_in_two_tabs()
  first.set_storage_full(true)
  play(first, ["Undo", radio(1)])
  expect first.has_text(css("body"), "couldn't be saved")
  first.set_storage_full(false)
  second.type(name_field, "Another")
  play(first, ["Today's special", "Make an order"])
  expect work_in(first) == "db dc d / da d dc | 0 moves | Slice B | Twist"
}

test "opening the kitchen isn't a change, so it's never one that couldn't be saved" {
  tab = open_muted("/")
  tab.set_storage_full(true)
  play(tab, ["Make an order"])
  expect not tab.has_text(css("body"), "couldn't be saved")
}

// The same as `work_in`, with the first sheet too.
fn all_in(tab: BrowserTab) -> Text {
  (count, depth) = (tab.count(css(".square")), tab.count(css(".line")))
  squares = List.filled_by(count, i => tab.name_of(square(i / depth, i % depth)))
  "{work_in(tab)} | {squares.join(", ")}"
}

// Does one of the things that a maker can, which may turn out to change nothing.
fn work_at_random(tab: BrowserTab, edit rng: Rng) {
  match rng.below(8) {
    0 => tab.click(square(rng.below(2), rng.below(2)))
    1 => tab.click(["2 squares long", "3 squares long", "2 rows deep", "3 rows deep"][rng.below(4)])
    2 => tab.click(radio(rng.below(tab.count(css(".choice")))))
    3 => tab.type(name_field, ["", "Twist", "Other"][rng.below(3)])
    4 => {
      button = ["Undo", "Redo", "Start over"][rng.below(3)]
      if tab.is_enabled(button) { tab.click(button) }
    }
    5 => {
      finish(tab)
      if tab.is_visible("Close") { tab.click("Close") }
    }
    else => {
      move = ["Fold over the left column", "Fold over the back row"][rng.below(2)]
      play(tab, [if tab.is_visible(move) { move } else { "Roll" }])
    }
  }
}

fn leave_and_come_back(tab: BrowserTab, edit rng: Rng) {
  match rng.below(3) {
    0 => tab.reload()
    1 => play(tab, ["Today's special", "Make an order"])
    else => {
      tab.visit("/?order=baton")
      tab.click("Make an order")
    }
  }
}

test "a kitchen changes only by what's done in its own tab, and starts as the one last changed" {
  set_time_limit(300s)
  var rng = random.new(each(0..6))
  var tabs = List.filled_by(3, _ => open_muted("/"))

  // What each tab's kitchen should show, or none if it hasn't been opened.
  var expected = List.filled<Text?>(3, none)
  var latest = all_in(open_muted("/?kitchen", browser: "unused"))
  for _ in 0..40 {
    at = rng.below(3)
    if expected[at] is none {
      tabs[at].click("Make an order")
      expected[at] = latest
    } else {
      match rng.below(8) {
        0 => {
          tabs[at].close()
          tabs[at] = open_muted("/")
          expected[at] = none
        }
        1..=2 => leave_and_come_back(tabs[at], edit rng)
        else => {
          work_at_random(tabs[at], edit rng)
          now = all_in(tabs[at])
          if now != expected[at] { latest = now }
          expected[at] = now
        }
      }
    }

    for i, tab in tabs {
      if expected[i] is some(work) { expect all_in(tab) == work }
    }
  }
}
