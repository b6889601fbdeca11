// Choosing a slice and finishing an order, and the card and the link that come of it.
import test_tabs { css, wait }
import ../helpers {
  bake, best_on_card, diagram, finding, finish, follow, hardest_link, hardest_moves, hardest_sheet,
  inside, lay_out, listed, moves, name_field, name_on_card, open_as_friend, open_muted, par_on_card,
  play, radio, rye_link, rye_moves, rye_name, rye_sheet, total,
}

with test_tabs

const rye_slice = "dbd dbd dcd dcd dad dad"

test "an order is made with its true par, and its link opens it for a friend" {
  tab = open_muted("/")
  lay_out(tab, rye_sheet)
  play(tab, rye_moves)
  tab.type(name_field, rye_name)
  tab.reload()
  expect tab.count(css(".choice")) == 1 and diagram(tab, ".choice") == rye_slice
  finish(tab)
  expect finding(tab) == "Par is 2. It can be done in fewer moves than the 3 that you made."
  expect name_on_card(tab) == rye_name and par_on_card(tab) == "Par 2" and best_on_card(tab) == ""
  expect diagram(tab, ".order-card") == rye_slice

  tab.click("Copy link")
  link = tab.copied() else panic("nothing was copied")
  expect link.starts_with("http") and link.ends_with(rye_link) and tab.value("Link") == link
  expect tab.is_visible("Copied.")
  tab.click("Close")
  expect listed(tab) == ["{rye_name} | {rye_slice} |  | Par 2"]
  expect tab.stored(:local, "scores") is none and tab.stored(:local, "drafts") is none

  friend = open_as_friend(link)
  expect name_on_card(friend) == rye_name and inside(friend) == rye_sheet
}

test "the same puzzle, made again, is renamed and keeps its score, and another is listed first" {
  tab = open_muted("/")
  follow(tab, rye_link)
  play(tab, ["Fold over the back row", "Roll"])
  bake(tab)

  lay_out(tab, rye_sheet)
  play(tab, ["Fold over the back row", "Roll", radio(0)])
  tab.type(name_field, "Again")
  finish(tab)
  expect finding(tab) == "Par is 2."
  tab.click("Close")
  again = "Again | {rye_slice} | ★★★ | Best 2, par 2"
  expect listed(tab) == [again]

  play(tab, ["Start over"] + rye_moves + ["Trim", "Trim off the right column"])
  finish(tab)
  tab.click("Close")
  unnamed = "Home-Made Pastry | dbd dbd dcd dcd dad |  | Par 3"
  expect listed(tab) == [unnamed, again]

  play(tab, ["Order book", "Remove Again", "Close"])
  follow(tab, rye_link)
  expect listed(tab) == ["{rye_name} | {rye_slice} | ★★★ | Best 2, par 2", unnamed]
}

test "a slice that the first sheet has is refused, until another is chosen" {
  tab = open_muted("/")
  lay_out(tab, "db d dc / d da d")
  play(tab, ["Trim", "Trim off the front row"])
  finish(tab)
  expect tab.has_text(css(".objection"), "The first sheet already has that slice")
  expect listed(tab).is_empty()
  play(tab, ["Undo", "Fold", "Fold over the back row"])
  expect tab.count(css(".objection")) == 0
  finish(tab)
  expect finding(tab) == "Par is 1." and diagram(tab, ".order-card") == "dbd dad dcd"
}

test "a slice is refused before a name is, and a name that's too long is left as it was typed" {
  (tab, name) = (open_muted("/"), "x".repeat(31))
  lay_out(tab, "d d d / db dc da / d d d")
  play(tab, ["Fold over the front row"])
  tab.type(name_field, name)
  finish(tab)
  expect tab.texts(css(".objection"))
    == ["The first sheet already has that slice, so there'd be nothing to do."]
  tab.click(radio(1))
  expect tab.count(css(".objection")) == 0
  finish(tab)
  expect tab.texts(css(".objection")) == ["That name is too long. It can have up to 30 characters."]
  expect tab.value(name_field) == name and listed(tab).is_empty()
}

test "making and serving the twin of an order in the book leaves that order alone" {
  tab = open_muted("/?order=baton")
  play(tab, ["Fold over the back row"])
  lay_out(tab, "d d d / dc da dc")
  play(tab, ["Fold over the back row", "Roll"])
  finish(tab)
  play(tab, ["Play it"])
  expect name_on_card(tab) == "Home-Made Pastry" and moves(tab) == "0 moves"
  play(tab, ["Fold over the back row", "Roll"])
  bake(tab)
  expect best_on_card(tab) == "★★★ Best 2 moves"
  tab.visit("/?order=baton")
  expect best_on_card(tab) == "" and moves(tab) == "1 move" and total(tab) == "★ 0/45"
}

test "the page shows that it's working out par, and closing the dialog makes nothing" {
  set_time_limit(120s)
  tab = open_muted("/")
  lay_out(tab, hardest_sheet)
  play(tab, hardest_moves)
  tab.type(name_field, "Hardest")
  tab.click("Finish the order")
  expect finding(tab).contains("working out par") and tab.count(css(".spinner")) == 1
  play(tab, ["Close"])
  expect listed(tab).is_empty()
  finish(tab)
  expect finding(tab) == "Par is 5." and tab.value("Link").ends_with(hardest_link)
}

test "the row that's shown as chosen is the one that's made, after a reload or a trim" {
  tab = open_muted("/")
  lay_out(tab, "db d / dc d / da d")
  play(tab, ["Fold over the left column", radio(2)])
  tab.reload()
  (then, row, slice) =
    each((["Fold"].list(), 2, "dad"), (["Trim", "Trim off the back row"].list(), 0, "dcd"))
  for button in then { play(tab, [button]) }
  expect tab.is_checked(radio(row)) and tab.count(css(":checked")) == 1
  finish(tab)
  expect diagram(tab, ".order-card") == slice
}

test "an order can be made and opened from the keyboard" {
  set_time_limit(120s)
  tab = open_muted("/")
  tab.set_frame_rate(10)
  for button in [
    "Make an order",
    "3 rows deep",
    "Row C, square 1: dough",
    "Fold over the left column",
  ] {
    tab.press_in(button, "enter")
  }

  wait(2s)
  tab.focus(radio(0))
  for key in ["down", "down", "tab", "x", "enter"] { tab.press(key) }
  wait(100ms)
  expect tab.is_focused("Copy link")
  for key in ["tab", "enter"] { tab.press(key) }
  wait(100ms)
  expect name_on_card(tab) == "x" and diagram(tab, ".order-card") == "dbd d"
  tab.press("h")
  expect tab.count(css(".hinted")) == 1
}

test "a screen reader is given each row's layers, and each listed order's" {
  tab = open_muted("/")
  lay_out(tab, "db d / d d")
  play(tab, ["Fold over the left column"])
  layers = "From the bottom up: dough, butter, dough"
  expect tab.name_of(radio(0)).starts_with("Slice A") and tab.name_of(radio(0)).ends_with(layers)
  finish(tab)
  play(tab, ["Close", "Order book"])
  name = tab.name_of(css(".home-made a"))
  expect name.contains(layers) and name.contains("0 of 3 stars")
}
