// Steps and questions that the page tests share.
import test_tabs { BrowserTab, css, open_tab, wait }

pub const first_sheet = "db dc da d d d / db dc da d d d / db dc da d d d"

// The simulated browser has no Web Audio, so a test that makes a sound runs in Chromium, which is
// far slower.
pub fn open_muted(address: Str, browser: Str = "tab") -> BrowserTab {
  tab = open_tab(address, browser: browser)
  tab.store(:local, "muted", "true")
  tab
}

// Presses each button in turn, and lets each move play out.
pub fn play(tab: BrowserTab, buttons: [Str]) {
  tab.set_frame_rate(10)
  for button in buttons {
    tab.click(button)
    wait(1300ms)
  }
}

pub fn bake(tab: BrowserTab) {
  tab.click("Bake")
  tab.click("Skip")
}

// Saves each order's best score under its id, as another tab would.
pub fn store_scores(tab: BrowserTab, best: [(Text, Int)]) {
  entries = best.map(((id, count)) => "\"{id}\":{count}").join(",")
  tab.store(:local, "scores", "\{\"best\":\{{entries}}}")
}

fn only_text(tab: BrowserTab, selector: Str) -> Text {
  texts = tab.texts(css(selector))
  expect texts.size == 1
  texts[0]
}

pub fn moves(tab: BrowserTab) -> Text { only_text(tab, ".moves") }
pub fn rolls(tab: BrowserTab) -> Text { only_text(tab, ".rolls") }
pub fn advice_of(tab: BrowserTab) -> Text { only_text(tab, ".advice") }
pub fn total(tab: BrowserTab) -> Text { only_text(tab, ".total") }
pub fn name_on_card(tab: BrowserTab) -> Text { only_text(tab, ".order-card h2") }
pub fn par_on_card(tab: BrowserTab) -> Text { only_text(tab, ".order-card .par") }

// Reads back the order card's best score, in the form "★★☆ Best 5 moves", or "" if it has none.
pub fn best_on_card(tab: BrowserTab) -> Text {
  (stars, earned) =
    (tab.count(css(".order-card .stars svg")), tab.count(css(".order-card .earned")))
  words = tab.texts(css(".order-card .best")).join("")
  "{"★".repeat(earned)}{"☆".repeat(stars - earned)} {words}".trim()
}

// The first letter of the kind of each of these layers, which have to be siblings.
fn letters(tab: BrowserTab, layers: Str) -> Text {
  List
    .filled_by(tab.count(css(layers)), z => {
      classes = tab.attribute(css("{layers}:nth-child({z + 1})"), "class") else ""
      kind = ["dough", "butter", "chocolate", "almond"].first_where(it => classes.contains(it))
      "{(kind else "?").first_bytes(1)}"
    })
    .join("")
}

// Reads a slice back from what's drawn, in the form "dbd dcd".
pub fn diagram(tab: BrowserTab, within: Str) -> Text {
  count = tab.count(css("{within} .column"))
  List.filled_by(count, x => letters(tab, "{within} .column:nth-child({x + 1}) .layer")).join(" ")
}

// Reads back every slice of the pastry, with "/" between them.
pub fn inside(tab: BrowserTab) -> Text {
  count = tab.count(css(".inside li"))
  List.filled_by(count, y => diagram(tab, ".inside li:nth-child({y + 1})")).join(" / ")
}

// The same, for the slices that a maker can choose from.
pub fn slices(tab: BrowserTab) -> Text {
  count = tab.count(css(".choice"))
  List.filled_by(count, y => diagram(tab, ".choice:nth-of-type({y + 1})")).join(" / ")
}

// Reads back the front edge of each stack on the bench, in the order that they're painted.
pub fn on_bench(tab: BrowserTab) -> Text {
  List
    .filled_by(tab.count(css(".block")), i => {
      block = ".block:nth-child({i + 1})"

      // The second face is the front of the stack, and the fifth is the front of any pat on it.
      letters(tab, "{block} > :nth-child(2) .band") + letters(tab, "{block} > :nth-child(5) .band")
    })
    .join(" ")
}

pub const rye_name = "Zoë's <b>Rye</b> & Fig #1?"

// These are published links, so they have to go on working just as they are.
pub const rye_link = "/?sheet=db-dc-da_d-d-d_d-d-d&slice=dbd-dbd-dcd-dcd-dad-dad&name=Zo%C3%AB%27s%20%3Cb%3ERye%3C%2Fb%3E%20%26%20Fig%20%231%3F&v=1"
pub const bun_link = "/?sheet=db-d_d-d&slice=dbd&name=Bun&v=1"
pub const hardest_link = "/?sheet=da-da-da-db-dc_db-da-da-da-db_da-db-db-da-db&slice=dadabd-dadabd-dad-dad-dabdcbd-dabdcbd&name=Hardest&v=1"

// Par is 2, so these are one too many.
pub const rye_moves: [Str] = [
  "Trim",
  "Trim off the front row",
  "Fold",
  "Fold over the front row",
  "Roll",
]

// Goes to a link, and waits for it to be checked.
pub fn follow(tab: BrowserTab, link: Str) {
  tab.visit(link)
  wait(100ms)
}

// Reads back the book's home-made orders, each in the form "Name | dbd dcd | ★★ | Best 3, par 2".
pub fn listed(tab: BrowserTab) -> List<Text> {
  tab.click("Order book")
  entries = List.filled_by(tab.count(css(".home-made li")), i => {
    entry = ".home-made li:nth-child({i + 1})"
    (name, score) = (tab.texts(css("{entry} b"))[0], tab.texts(css("{entry} .score"))[0])
    "{name} | {diagram(tab, entry)} | {"★".repeat(tab.count(css("{entry} .earned")))} | {score}"
  })

  tab.click("Close")
  entries
}

// A square of the kitchen's first sheet. Each line begins with its row's letter.
pub fn square(x: Int, y: Int) -> Text { css(".line:nth-child({y + 1}) .square:nth-child({x + 2})") }

// Opens the kitchen, and presses its buttons until the first sheet is this one.
pub fn lay_out(tab: BrowserTab, letters: Str) {
  rows = letters.split('/').list().map(row => row.words().list())
  for button in ["Make an order", "{rows[0].size} squares long", "{rows.size} rows deep"] {
    tab.click(button)
  }

  for y, row in rows {
    for x, stack in row {
      wanted = ["dough", "butter", "chocolate", "almond paste"].first_where(
        it => it[0] == stack[stack.size - 1]
      ) else panic("no such layer")
      for _ in 0..3 {
        if not tab.name_of(square(x, y)).ends_with(wanted) { tab.click(square(x, y)) }
      }
    }
  }
}

pub const name_field = "Name, up to 30 characters"

pub fn radio(row: Int) -> Text { css(".choice:nth-of-type({row + 1}) input") }

// Reads back the kitchen, in the form "dbd d / d d | 1 move | Slice A | Name".
pub fn work_in(tab: BrowserTab) -> Text {
  chosen = tab.texts(css(".choice:has(:checked) b")).join("")
  "{slices(tab)} | {moves(tab)} | {chosen} | {tab.value(name_field)}"
}

pub fn finish(tab: BrowserTab) {
  tab.click("Finish the order")
  wait(100ms)
}

// What the dialog says of a finished order's par.
pub fn finding(tab: BrowserTab) -> Text { only_text(tab, ".finding") }

// Opens a whole link in another browser, which has nothing saved.
pub fn open_as_friend(link: Str) -> BrowserTab {
  query = link.cut_text("/?").1 else panic("the link has no query")
  friend = open_tab("/?{query}", browser: "friend")
  wait(100ms)
  friend
}

pub const rye_sheet = "db dc da / d d d / d d d"
pub const hardest_sheet = "da da da db dc / db da da da db / da db db da db"

pub const hardest_moves: [Str] = [
  "Fold over the back row",
  "Fold over the right column",
  "Trim",
  "Trim off the front row",
  "Fold",
  "Fold over the left column",
  "Roll",
]
