import test_tabs { css }
import ../helpers { bake, best_on_card, first_sheet, inside, listed, moves, open_muted, play }

with test_tabs

test "a half-made special is there in a new tab, and can be finished" {
  tab = open_muted("/?order=special-2027-01-08")
  for _ in 0..3 { play(tab, ["Hint", css(".hinted")]) }
  tab.close()

  later = open_muted("/?order=special-2027-01-08")
  play(later, ["Hint", css(".hinted")])
  bake(later)
  expect later.is_visible("Served in 4 moves. Par is 4.")
}

test "an order that has been served starts afresh" {
  tab = open_muted("/")
  play(tab, ["Fold over the right 3 columns"])
  bake(tab)
  tab.click("Next order")
  tab.back()
  expect inside(tab) == first_sheet and moves(tab) == "0 moves"
}

test "two tabs that work on different orders both keep their pastries" {
  (first, second) = (open_muted("/?order=kiss"), open_muted("/?order=baton"))
  for tab in [first, second] { play(tab, ["Fold over the back row"]) }
  for tab in [first, second] { tab.reload() }
  expect inside(first) == "dad dcd d" and inside(second) == "dcd dad dcd"
}

test "a tab that changes nothing on its bench leaves another tab's pastry saved" {
  (idle, busy) = (open_muted("/?order=baton"), open_muted("/?order=baton"))
  play(idle, ["Fold over the back row", "Roll"])
  play(busy, ["Fold over the front row"])
  idle.press(each("ctrl+shift+z", "h", "b"))
  idle.click("Today's special")
  busy.reload()
  expect inside(busy) == "dcd dad dcd" and moves(busy) == "1 move"
}

test "saved moves are played only as far as the rules allow" {
  (saved_moves, expected) = each(
    (`[{"fold":{"side":"back","line":1}},"roll"]`, "dcd dcd dad dad dcd dcd"),
    (`[{"fold":{"side":"back","line":1}},{"trim":{"side":"left","line":3}},"roll"]`, "dcd dad dcd"),
    (`["roll"]`, "d d d / dc da dc"),
    (`["knead"]`, "d d d / dc da dc"),
  )
  tab = open_muted("/")
  tab.store(:local, "drafts", "\{\"moves\":\{\"baton\":{saved_moves}}}")
  tab.visit("/?order=baton")
  expect inside(tab) == expected
}

test "an order can be served when nothing can be saved, and the player is told" {
  tab = open_muted("/?order=baton")
  tab.set_storage_full(true)
  play(tab, ["Fold over the back row", "Roll"])
  bake(tab)
  expect tab.is_visible("The perfect pastry!") and tab.has_text(css("body"), "couldn't be saved")
  expect best_on_card(tab) == "★★★ Best 2 moves"
}

test "one damaged score hides them all, and their text is kept at the next save" {
  damaged = `{"best":{"baton":4,"kiss":"two"}}`
  tab = open_muted("/")
  tab.store(:local, "scores", damaged)
  tab.visit("/?order=baton")
  expect best_on_card(tab) == "" and tab.stored(:local, "scores") == damaged
  play(tab, ["Fold over the back row", "Roll"])
  bake(tab)
  expect tab.stored(:local, "scores.unread") == damaged
  expect best_on_card(tab) == "★★★ Best 2 moves"
}

test "one damaged pastry hides them all, and their text is kept at the next save" {
  damaged = `{"moves":{"baton":[{"fold":{"side":"back","line":1}}],"kiss":["knead"]}}`
  tab = open_muted("/")
  tab.store(:local, "drafts", damaged)
  tab.visit("/?order=baton")
  expect moves(tab) == "0 moves" and tab.stored(:local, "drafts") == damaged
  play(tab, ["Fold over the front row"])
  expect tab.stored(:local, "drafts.unread") == damaged
}

test "a damaged list or kitchen is taken for an empty one, and its text is kept at the next save" {
  key = each("home-made", "kitchen")
  tab = open_muted("/")
  tab.store(:local, key, "damage")
  play(tab, ["Make an order", "Roll", "Finish the order"])
  expect tab.stored(:local, "{key}.unread") == "damage"
  tab.click("Close")
  expect listed(tab) == ["Home-Made Pastry | d d d d d d |  | Par 1"]
}

test "a second unread text is kept beside the first" {
  key = each("scores", "drafts")
  tab = open_muted("/")
  tab.store(:local, "{key}.unread", "earlier damage")
  tab.store(:local, key, "later damage")
  tab.visit("/?order=baton")
  play(tab, ["Fold over the back row", "Roll"])
  bake(tab)
  expect tab.stored(:local, "{key}.unread") == "earlier damage"
  expect tab.stored(:local, "{key}.unread.2") == "later damage"
}
