import test_tabs { css, open_blank_tab, open_tab, wait }
import ../helpers {
  bake, diagram, first_sheet, follow, inside, listed, moves, name_on_card, open_muted, par_on_card,
  play, rye_link, rye_moves, rye_name, store_scores, total,
}

with test_tabs

test "serving an order leads to the next, which starts afresh" {
  tab = open_muted("/")
  play(tab, ["Fold over the right 3 columns", "Trim"])
  bake(tab)
  tab.click("Next order")
  expect name_on_card(tab) == "Almond Finger" and diagram(tab, ".order-card") == "dad dcd dad"
  expect inside(tab) == "d d d d / da dc da db / d d d d"
  expect moves(tab) == "0 moves" and tab.is_disabled("Undo")
  expect tab.attribute("Fold", "aria-pressed") == "true"
  tab.back()
  expect name_on_card(tab) == "Three-Way Turnover"
}

test "the best score is kept, even if the page is left while the pastry bakes" {
  tab = open_muted("/")
  play(tab, ["Fold over the right 3 columns", "Bake"])
  tab.reload()
  play(tab, ["Fold over the front row", "Trim", "Trim off the right 3 columns"])
  bake(tab)
  tab.visit("/")
  expect name_on_card(tab) == "Almond Finger" and total(tab) == "★ 3/45"
  tab.click("Order book")
  expect tab.texts(css(".score"))[..2] == ["Best 1, par 1", "Par 2"]
  expect tab.count(css(".orders .earned")) == 3
}

test "a half-made pastry is still there after a look at today's special" {
  tab = open_muted("/?order=opera")
  play(tab, ["Fold over the back row", "Roll", "Today's special"])
  tab.back()
  expect inside(tab) == "dcd dcd dbd dbd dad dad" and moves(tab) == "2 moves"
}

test "a wrong pastry earns nothing" {
  tab = open_muted("/")
  bake(tab)
  expect total(tab) == "★ 0/45"
}

test "another order can be chosen while a pastry bakes" {
  tab = open_muted("/")
  play(tab, ["Bake", "Order book"])
  expect diagram(tab, ".orders li:nth-child(5)") == "dacd"
  tab.click(css(".orders li:nth-child(5) a"))
  expect name_on_card(tab) == "Chocolate Kiss" and tab.count(css("dialog")) == 0
  expect tab.is_visible("Bake")
}

test "two tabs both keep their scores" {
  (first, second) = (open_muted("/"), open_muted("/?order=baton"))
  play(first, ["Fold over the right 3 columns"])
  play(second, ["Fold over the back row", "Roll"])
  bake(first)
  bake(second)
  expect total(first) == "★ 6/45" and total(second) == "★ 6/45"
}

test "of two tabs that serve one order, the better score is kept, whichever bakes last" {
  (quick, slow) = (open_muted("/"), open_muted("/"))
  play(quick, ["Fold over the right 3 columns"])
  play(slow, ["Fold over the front row", "Trim", "Trim off the right 3 columns"])
  for tab in each([quick, slow], [slow, quick]) { bake(tab) }
  expect slow.stored(:local, "scores") == `{"best":{"turnover":1}}`
}

test "a save keeps the scores of another tab that this one hasn't heard from yet" {
  tab = open_muted("/")
  play(tab, ["Fold over the right 3 columns"])
  tab.store(:local, "scores", `{"best":{"opera":6}}`, is_heard: false)
  bake(tab)
  expect tab.stored(:local, "scores") == `{"best":{"opera":6,"turnover":1}}`
}

test "a strange address, or scores that can't be read, still give a game" {
  tab = open_muted("/")
  tab.store(:local, "scores", `{"best":{"turnover":-4}}`)
  tab.visit("/?order=pizza")
  expect name_on_card(tab) == "Three-Way Turnover" and total(tab) == "★ 0/45"
}

test "today's special can be served, and its address gives a friend the same one" {
  tab = open_muted("/")
  tab.click("Today's special")
  friend = open_tab(tab.address(), browser: "friend")
  expect tab.address().contains("special-") and inside(friend) == inside(tab)
  expect diagram(friend, ".order-card") == diagram(tab, ".order-card")

  for _ in 0..4 { play(tab, ["Hint", css(".hinted")]) }
  bake(tab)
  expect tab.is_visible("Served in 4 moves. Par is 4.")
}

// A test's clock starts on 2027-03-01, at 09:00 UTC.
test "today's special goes by the player's own calendar" {
  (zone, day) = each(("Europe/Paris", "2027-03-01"), ("Pacific/Honolulu", "2027-02-28"))
  tab = open_blank_tab()
  tab.set_time_zone(zone)
  tab.visit("/")
  tab.click("Today's special")
  expect tab.address().ends_with("?order=special-{day}")
}

// The page draws it up in JavaScript, where special.tests runs native code.
test "a special's address gives its fixed puzzle, and its score is saved under that address" {
  tab = open_muted("/?order=special-2027-01-08")
  expect name_on_card(tab) == "Friday Strudel"
  expect inside(tab) == "d da dc d / dc db da d / d db d d"
  expect diagram(tab, ".order-card") == "dbcdad dbcdad dacd dacd"

  for _ in 0..4 { play(tab, ["Hint", css(".hinted")]) }
  bake(tab)
  expect tab.stored(:local, "scores") == `{"best":{"special-2027-01-08":4}}`
  expect total(tab) == "★ 0/45"
}

test "choosing the order that has just been baked goes back to its bench" {
  tab = open_muted("/")
  bake(tab)
  play(tab, ["Order book", css(".ticket[aria-current]")])
  expect tab.is_visible("Bake")
}

test "the last order ends the book, and can be tried again" {
  tab = open_muted("/")
  store_scores(tab, menu.orders[1..].map(order => (order.id, 9)))
  play(tab, ["Fold over the right 3 columns"])
  bake(tab)
  expect tab.is_visible("You've served every order in the book. Bravo, chef!")
  expect total(tab) == "★ 17/45"
  tab.click("Try again")
  expect inside(tab) == first_sheet and moves(tab) == "0 moves"
  tab.visit("/")
  expect name_on_card(tab) == "Three-Way Turnover"
}

const bun_link = "/?sheet=db-d_d-d&slice=dbd&name=Bun&v=1"
const bun = "Bun | dbd |  | Par 1"
const rye = "{rye_name} | dbd dbd dcd dcd dad dad"

test "the book lists each home-made puzzle once, under its latest name, with the latest first" {
  tab = open_muted("/")
  expect listed(tab).is_empty()
  follow(tab, rye_link)
  play(tab, rye_moves)
  bake(tab)
  follow(tab, bun_link)
  expect listed(tab) == [bun, "{rye} | ★★ | Best 3, par 2"]
  follow(tab, "/?sheet=db-dc-da_d-d-d_d-d-d&slice=dad-dad-dcd-dcd-dbd-dbd&name=Again&v=1")
  expect listed(tab) == ["Again | dad dad dcd dcd dbd dbd | ★★ | Best 3, par 2", bun]

  play(tab, ["Order book", css(".home-made li:nth-child(2) a")])
  expect name_on_card(tab) == "Bun" and listed(tab)[0] == bun
}

test "removing a home-made order keeps its score and its pastry, and its link still works" {
  tab = open_muted("/")
  follow(tab, rye_link)
  play(tab, ["Fold over the back row", "Roll"])
  bake(tab)
  play(tab, ["Try again", "Fold over the back row"])
  follow(tab, bun_link)
  tab.click("Order book")
  tab.press_in("Remove {rye_name}", "enter")
  expect tab.is_focused(css(".home-made"))
  tab.click("Close")
  expect listed(tab) == [bun]
  follow(tab, rye_link)
  expect listed(tab) == ["{rye} | ★★★ | Best 2, par 2", bun] and moves(tab) == "1 move"
}

test "two tabs that open links at once both list theirs, and choosing the one in hand puts it first" {
  (first, second) = (open_muted(rye_link), open_muted(bun_link))
  wait(100ms)
  expect listed(first) == [bun, "{rye} |  | Par 2"]
  play(first, ["Order book", css(".ticket[aria-current]")])
  expect listed(second) == ["{rye} |  | Par 2", bun]
}

test "a par that's been changed in storage doesn't reach the order's card" {
  tab = open_muted(bun_link)
  wait(100ms)
  saved = tab.stored(:local, "home-made") else panic("nothing is listed")
  tab.store(:local, "home-made", saved.replace(`"par":1`, `"par":4`))
  expect listed(tab) == ["Bun | dbd |  | Par 4"]
  follow(tab, bun_link)
  expect par_on_card(tab) == "Par 1" and listed(tab) == [bun]
}

test "a double click removes only one home-made order" {
  set_time_limit(120s)
  tab = open_muted("/")
  tab.resize(1280, 1400)
  for link in [rye_link, bun_link] { follow(tab, link) }
  tab.click("Order book")
  tab.double_click("Remove Bun")
  expect tab.texts(css(".home-made b")) == [rye_name]
}
