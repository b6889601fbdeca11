import test_tabs { css, open_tab, wait }
import ../helpers {
  bake, best_on_card, diagram, follow, hardest_link, inside, lay_out, listed, moves, name_on_card,
  open_muted, par_on_card, play, rye_link, rye_moves, rye_name, slices, total,
}

with test_tabs

test "a link opens its order with nothing saved, and it's played like any other" {
  tab = open_muted(rye_link)
  wait(100ms)
  expect name_on_card(tab) == rye_name and par_on_card(tab) == "Par 2"
  expect diagram(tab, ".order-card") == "dbd dbd dcd dcd dad dad"
  expect inside(tab) == "db dc da / d d d / d d d" and moves(tab) == "0 moves"

  play(tab, rye_moves)
  follow(tab, rye_link)
  expect moves(tab) == "3 moves"
  bake(tab)
  expect tab.count(css(".receipt .earned")) == 2 and best_on_card(tab) == "★★☆ Best 3 moves"
  play(tab, ["Try again", "Fold over the back row", "Roll"])
  bake(tab)
  expect tab.count(css(".receipt .earned")) == 3 and best_on_card(tab) == "★★★ Best 2 moves"
  expect total(tab) == "★ 0/45"
}

test "five hints fill the hardest kind of order, even with a reload on the way" {
  set_time_limit(120s)
  tab = open_muted(hardest_link)
  wait(100ms)
  expect par_on_card(tab) == "Par 5"
  play(tab, ["Hint", css(".hinted")])
  follow(tab, hardest_link)
  for _ in 0..4 { play(tab, ["Hint", css(".hinted")]) }
  bake(tab)
  expect best_on_card(tab) == "★★★ Best 5 moves"
}

test "a link that's no good says so, offers the book, and saves nothing" {
  tab = open_tab(
    each(
      rye_link.replace("db-dc-da_", "d-d-d_"),
      rye_link.replace("db-dc-da_d-d-d_d-d-d", "db-dc-da-d-d-d_d-d-d-d-d-d_d-d-d-d-d-d"),
      rye_link.replace("name=", "name=Far%20too%20long"),
      rye_link.replace("sheet=", "shet="),
      rye_link.replace("v=1", "v=2"),
    )
  )
  wait(100ms)
  expect tab.is_visible("This link is no good") and tab.count(css(".bench")) == 0
  for key in ["r", "h", "b", "ctrl+z"] { tab.press(key) }
  expect tab.stored_keys(:local).is_empty()
  tab.click("Open the order book")
  expect tab.count(css(".ticket")) == 15 and tab.count(css(".ticket[aria-current]")) == 0
  tab.click(css(".orders li:nth-child(3) a"))
  expect name_on_card(tab) == "Sharing Baton"
  tab.back()
  wait(100ms)
  expect tab.is_visible("This link is no good")
}

test "a link that's cut short never opens another puzzle" {
  set_time_limit(120s)
  tab = open_tab("/")
  for size in "/?sheet".size..rye_link.size {
    follow(tab, rye_link.first_bytes(size))
    expect (size, tab.is_visible("This link is no good")) == (size, true)
  }
}

test "an address that names an order keeps it, whatever else it holds" {
  tab = open_tab("{rye_link}&order=baton")
  expect name_on_card(tab) == "Sharing Baton"
}

test "an address opens its order, else the kitchen, else its link, else the first order waiting" {
  tab = open_muted("/")
  lay_out(tab, "db d / d d")
  play(tab, ["Fold over the left column"])
  follow(tab, "/?kitchen&sheet=db-d_d-d&slice=dbd&name=Bun&v=1")
  expect slices(tab) == "dbd / d" and moves(tab) == "1 move" and listed(tab).is_empty()
  follow(tab, "/?kitchen&order=kiss")
  expect name_on_card(tab) == "Chocolate Kiss"
  follow(tab, "/?slice=dbd")
  expect tab.is_visible("This link is no good")
  tab.click("Make an order")
  expect slices(tab) == "dbd / d" and moves(tab) == "1 move"
  follow(tab, "/?name=Bun&v=1")
  expect name_on_card(tab) == "Three-Way Turnover" and tab.address().ends_with("/?order=turnover")
}

test "the page shows that it's checking a link, and can be left meanwhile" {
  tab = open_tab(rye_link)
  expect tab.has_text(css(".notice"), "trying this order out") and tab.count(css(".spinner")) == 1
  tab.click("Today's special")
  wait(1s)
  expect tab.address().contains("special-") and par_on_card(tab) == "Par 4"
}

test "only the same puzzle shares a score and a half-made pastry" {
  (other, is_same) = each(
    ("sheet=db-dc-da_d-d-d_d-d-d&slice=dad-dad-dcd-dcd-dbd-dbd", true),
    ("sheet=db-dc-da_d-d-d_d-d-d&slice=dbd-dcd-dad", false),
    ("sheet=db-dc-da_d-d-d&slice=dbd-dbd-dcd-dcd-dad-dad", false),
  )
  tab = open_muted(rye_link)
  wait(100ms)
  play(tab, ["Fold over the back row", "Roll"])
  bake(tab)
  play(tab, ["Try again", "Fold over the back row"])

  follow(tab, "/?{other}&name=Other&v=1")
  expect name_on_card(tab) == "Other"
  expect (best_on_card(tab), moves(tab))
    == if is_same { ("★★★ Best 2 moves", "1 move") } else { ("", "0 moves") }
  play(tab, ["Fold over the left column"])
  follow(tab, rye_link)
  expect moves(tab) == if is_same { "2 moves" } else { "1 move" }
}
