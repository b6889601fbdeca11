// Saving scores and half-made pastries, and what becomes of storage that's full or damaged.
import test_tabs { css }
import ../helpers {
  bake, best_on_card, first_sheet, inside, listed, moves, name_on_card, open_muted, play, total,
}

with test_tabs

test "the best score is kept, even if the page is left while the pastry bakes" {
  tab = open_muted("/")
  play(tab, ["Fold over the right 3 columns", "Bake"])
  tab.reload()
  play(tab, ["Fold over the front row", "Trim", "Trim off the right 3 columns"])
  bake(tab)
  tab.visit("/")
  expect name_on_card(tab) == "Almond Finger" and total(tab) == "★ 3/45"
  tab.click("Order book")
  expect tab.texts(css(".score"))[..2] == ["Best 1, par 1", "Par 2"]
  expect tab.count(css(".orders .earned")) == 3
}

test "a wrong pastry earns nothing" {
  tab = open_muted("/")
  bake(tab)
  expect total(tab) == "★ 0/45"
}

test "two tabs both keep their scores" {
  (first, second) = (open_muted("/"), open_muted("/?order=baton"))
  play(first, ["Fold over the right 3 columns"])
  play(second, ["Fold over the back row", "Roll"])
  bake(first)
  bake(second)
  expect total(first) == "★ 6/45" and total(second) == "★ 6/45"
}

test "of two tabs that serve one order, the better score is kept, whichever bakes last" {
  (quick, slow) = (open_muted("/"), open_muted("/"))
  play(quick, ["Fold over the right 3 columns"])
  play(slow, ["Fold over the front row", "Trim", "Trim off the right 3 columns"])
  for tab in each([quick, slow], [slow, quick]) { bake(tab) }
  expect slow.stored(:local, "scores") == `{"best":{"turnover":1}}`
}

test "a save keeps the scores of another tab that this one hasn't heard from yet" {
  tab = open_muted("/")
  play(tab, ["Fold over the right 3 columns"])
  tab.store(:local, "scores", `{"best":{"opera":6}}`, is_heard: false)
  bake(tab)
  expect tab.stored(:local, "scores") == `{"best":{"opera":6,"turnover":1}}`
}

test "a strange address, or scores that can't be read, still give a game" {
  tab = open_muted("/")
  tab.store(:local, "scores", `{"best":{"turnover":-4}}`)
  tab.visit("/?order=pizza")
  expect name_on_card(tab) == "Three-Way Turnover" and total(tab) == "★ 0/45"
}

test "a half-made pastry is still there after a look at today's special" {
  tab = open_muted("/?order=opera")
  play(tab, ["Fold over the back row", "Roll", "Today's special"])
  tab.back()
  expect inside(tab) == "dcd dcd dbd dbd dad dad" and moves(tab) == "2 moves"
}

test "an order that has been served starts afresh" {
  tab = open_muted("/")
  play(tab, ["Fold over the right 3 columns"])
  bake(tab)
  tab.click("Next order")
  tab.back()
  expect inside(tab) == first_sheet and moves(tab) == "0 moves"
}

test "two tabs that work on different orders both keep their pastries" {
  (first, second) = (open_muted("/?order=kiss"), open_muted("/?order=baton"))
  for tab in [first, second] { play(tab, ["Fold over the back row"]) }
  for tab in [first, second] { tab.reload() }
  expect inside(first) == "dad dcd d" and inside(second) == "dcd dad dcd"
}

test "a tab that changes nothing on its bench leaves another tab's pastry saved" {
  (idle, busy) = (open_muted("/?order=baton"), open_muted("/?order=baton"))
  play(idle, ["Fold over the back row", "Roll"])
  play(busy, ["Fold over the front row"])
  idle.press(each("ctrl+shift+z", "h", "b"))
  idle.click("Today's special")
  busy.reload()
  expect inside(busy) == "dcd dad dcd" and moves(busy) == "1 move"
}

test "serving an order leaves the different pastry that another tab has saved for it" {
  (first, second) = (open_muted("/?order=baton"), open_muted("/?order=baton"))
  play(first, ["Fold over the back row", "Roll"])
  play(second, ["Trim", "Trim off the left column"])
  bake(first)
  expect first.count(css(".receipt .earned")) == 3
  first.reload()
  expect inside(first) == "d d / da dc" and moves(first) == "1 move" and first.is_enabled("Undo")
  expect best_on_card(first) == "★★★ Best 2 moves"
}

test "saved moves are played only as far as the rules allow" {
  (saved_moves, expected) = each(
    (`[{"fold":{"side":"back","line":1}},"roll"]`, "dcd dcd dad dad dcd dcd"),
    (`[{"fold":{"side":"back","line":1}},{"trim":{"side":"left","line":3}},"roll"]`, "dcd dad dcd"),
    (`["roll"]`, "d d d / dc da dc"),
    (`["knead"]`, "d d d / dc da dc"),
  )
  tab = open_muted("/")
  tab.store(:local, "drafts", "\{\"moves\":\{\"baton\":{saved_moves}}}")
  tab.visit("/?order=baton")
  expect inside(tab) == expected
}

test "an order can be served when nothing can be saved, and the player is told" {
  tab = open_muted("/?order=baton")
  tab.set_storage_full(true)
  play(tab, ["Fold over the back row", "Roll"])
  bake(tab)
  expect tab.is_visible("The perfect pastry!") and tab.has_text(css("body"), "couldn't be saved")
  expect best_on_card(tab) == "★★★ Best 2 moves"
}

test "one damaged score hides them all, and their text is kept at the next save" {
  damaged = `{"best":{"baton":4,"kiss":"two"}}`
  tab = open_muted("/")
  tab.store(:local, "scores", damaged)
  tab.visit("/?order=baton")
  expect best_on_card(tab) == "" and tab.stored(:local, "scores") == damaged
  play(tab, ["Fold over the back row", "Roll"])
  bake(tab)
  expect tab.stored(:local, "scores.unread") == damaged
  expect best_on_card(tab) == "★★★ Best 2 moves"
}

test "one damaged pastry hides them all, and their text is kept at the next save" {
  damaged = `{"moves":{"baton":[{"fold":{"side":"back","line":1}}],"kiss":["knead"]}}`
  tab = open_muted("/")
  tab.store(:local, "drafts", damaged)
  tab.visit("/?order=baton")
  expect moves(tab) == "0 moves" and tab.stored(:local, "drafts") == damaged
  play(tab, ["Fold over the front row"])
  expect tab.stored(:local, "drafts.unread") == damaged
}

test "a damaged list or kitchen is taken for an empty one, and its text is kept at the next save" {
  key = each("home-made", "kitchen")
  tab = open_muted("/")
  tab.store(:local, key, "damage")
  play(tab, ["Make an order", "Roll", "Finish the order"])
  expect tab.stored(:local, "{key}.unread") == "damage"
  tab.click("Close")
  expect listed(tab) == ["Home-Made Pastry | d d d d d d |  | Par 1"]
}

test "a second unread text is kept beside the first" {
  key = each("scores", "drafts")
  tab = open_muted("/")
  tab.store(:local, "{key}.unread", "earlier damage")
  tab.store(:local, key, "later damage")
  tab.visit("/?order=baton")
  play(tab, ["Fold over the back row", "Roll"])
  bake(tab)
  expect tab.stored(:local, "{key}.unread") == "earlier damage"
  expect tab.stored(:local, "{key}.unread.2") == "later damage"
}
