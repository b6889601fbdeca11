// Choosing an order from the book, and its list of home-made orders.
import test_tabs { css, wait }
import ../helpers {
  bake, bun_link, diagram, follow, listed, moves, name_on_card, open_muted, par_on_card, play,
  rye_link, rye_moves, rye_name,
}

with test_tabs

test "another order can be chosen while a pastry bakes" {
  tab = open_muted("/")
  play(tab, ["Bake", "Order book"])
  expect diagram(tab, ".orders li:nth-child(5)") == "dacd"
  tab.click(css(".orders li:nth-child(5) a"))
  expect name_on_card(tab) == "Chocolate Kiss" and tab.count(css("dialog")) == 0
  expect tab.is_visible("Bake")
}

test "choosing the order that has just been baked goes back to its bench" {
  tab = open_muted("/")
  bake(tab)
  play(tab, ["Order book", css(".ticket[aria-current]")])
  expect tab.is_visible("Bake")
}

const bun = "Bun | dbd |  | Par 1"
const rye = "{rye_name} | dbd dbd dcd dcd dad dad"

test "the book lists each home-made puzzle once, under its latest name, with the latest first" {
  tab = open_muted("/")
  expect listed(tab).is_empty()
  follow(tab, rye_link)
  play(tab, rye_moves)
  bake(tab)
  follow(tab, bun_link)
  expect listed(tab) == [bun, "{rye} | ★★ | Best 3, par 2"]
  follow(tab, "/?sheet=db-dc-da_d-d-d_d-d-d&slice=dad-dad-dcd-dcd-dbd-dbd&name=Again&v=1")
  expect listed(tab) == ["Again | dad dad dcd dcd dbd dbd | ★★ | Best 3, par 2", bun]

  play(tab, ["Order book", css(".home-made li:nth-child(2) a")])
  expect name_on_card(tab) == "Bun" and listed(tab)[0] == bun
}

test "removing a home-made order keeps its score and its pastry, and its link still works" {
  tab = open_muted("/")
  follow(tab, rye_link)
  play(tab, ["Fold over the back row", "Roll"])
  bake(tab)
  play(tab, ["Try again", "Fold over the back row"])
  follow(tab, bun_link)
  tab.click("Order book")
  tab.press_in("Remove {rye_name}", "enter")
  expect tab.is_focused(css(".home-made"))
  tab.click("Close")
  expect listed(tab) == [bun]
  follow(tab, rye_link)
  expect listed(tab) == ["{rye} | ★★★ | Best 2, par 2", bun] and moves(tab) == "1 move"
}

test "a removed order stays on the bench, and is listed whenever it's opened again" {
  tab = open_muted("/")
  follow(tab, bun_link)
  play(tab, ["Order book", "Remove Bun", "Close"])
  expect name_on_card(tab) == "Bun" and listed(tab).is_empty()
  tab.reload()
  wait(100ms)
  expect listed(tab) == [bun]
  play(tab, ["Order book", "Remove Bun", "Close", "Today's special"])
  tab.back()
  wait(100ms)
  expect listed(tab) == [bun]

  // This is the same puzzle, and a link renames it even with a blank name.
  follow(tab, "/?sheet=db-d_d-d&slice=ddbbd&name=&v=1")
  expect name_on_card(tab) == "Home-Made Pastry" and par_on_card(tab) == "Par 1"
  expect listed(tab) == ["Home-Made Pastry | dbd |  | Par 1"]
}

test "two tabs that open links at once both list theirs, and choosing the one in hand puts it first" {
  (first, second) = (open_muted(rye_link), open_muted(bun_link))
  wait(100ms)
  expect listed(first) == [bun, "{rye} |  | Par 2"]
  play(first, ["Order book", css(".ticket[aria-current]")])
  expect listed(second) == ["{rye} |  | Par 2", bun]
}

test "a par that's been changed in storage doesn't reach the order's card" {
  tab = open_muted(bun_link)
  wait(100ms)
  saved = tab.stored(:local, "home-made") else panic("nothing is listed")
  tab.store(:local, "home-made", saved.replace(`"par":1`, `"par":4`))
  expect listed(tab) == ["Bun | dbd |  | Par 4"]
  follow(tab, bun_link)
  expect par_on_card(tab) == "Par 1" and listed(tab) == [bun]
}

test "a double click removes only one home-made order" {
  set_time_limit(120s)
  tab = open_muted("/")
  tab.resize(1280, 1400)
  for link in [rye_link, bun_link] { follow(tab, link) }
  tab.click("Order book")
  tab.double_click("Remove Bun")
  expect tab.texts(css(".home-made b")) == [rye_name]
}
