import test_tabs { css, wait }
import ../helpers {
  advice_of, bake, best_on_card, bun_link, diagram, first_sheet, follow, inside, moves,
  name_on_card, open_muted, play, store_scores, total,
}
import ../rules/menu

with test_tabs

test "a pastry rises, and only then opens to be judged" {
  tab = open_muted("/")
  play(tab, ["Fold over the right 3 columns"])
  expect advice_of(tab) == "That's just what was ordered. Into the oven with it!"
  play(tab, ["Bake"])
  expect tab.is_visible("Rising…")
    and tab.count(css(".seam")) == 0
    and tab.count(css(".outcome")) == 0
  wait(4s)
  expect tab.is_visible("The perfect pastry!") and tab.is_visible("Served in 1 move. Par is 1.")
  expect tab.count(css(".receipt .earned")) == 3 and tab.count(css(".seam")) == 6
}

test "the knife finds the right slice, and extra moves cost a star" {
  tab = open_muted("/")
  play(tab, ["Fold over the front row", "Trim", "Trim off the right 3 columns"])
  bake(tab)
  expect tab.is_visible("Cut through slice B") and tab.is_visible("Served in 2 moves. Par is 1.")
  expect tab.count(css(".receipt .earned")) == 2
}

test "a wrong pastry is sent back, and the sheet is as it was left" {
  tab = open_muted("/")
  play(tab, ["Fold over the back row"])
  bake(tab)
  expect tab.is_visible("The slice is 3 squares too long.")
    and tab.count(css(".receipt .stars")) == 0
  tab.click("Back to the bench")
  expect inside(tab) == "dbd dcd dad d d d / db dc da d d d"
}

test "each bake gets its own verdict, and the card keeps the best" {
  tab = open_muted("/")
  play(tab, ["Trim", "Trim off the right 3 columns"])
  bake(tab)
  expect tab.is_visible("3 stacks have the wrong layers.")
  play(tab, ["Back to the bench", "Trim off the left column"])
  bake(tab)
  expect tab.is_visible("The slice is 1 square too short.")
  play(tab, ["Back to the bench", "Undo", "Fold", "Fold over the back row"])
  bake(tab)
  expect tab.is_visible("Delicious!") and tab.count(css(".receipt .earned")) == 2

  play(tab, ["Try again", "Trim", "Trim off the right column", "Trim off the right 2 columns"])
  play(tab, ["Trim off the front row", "Fold", "Fold over the back row"])
  bake(tab)
  expect tab.is_visible("Worth the wait!") and tab.count(css(".receipt .earned")) == 1
  expect best_on_card(tab) == "★★☆ Best 2 moves"
}

test "a column that matches the order doesn't count" {
  tab = open_muted("/?order=kiss")
  play(tab, ["Fold over the right 2 columns", "Trim", "Trim off the back row"])
  expect inside(tab) == "d dacd" and diagram(tab, ".order-card") == "dacd"
  bake(tab)
  expect tab.is_visible("The slice is 1 square too long.") and best_on_card(tab) == ""
}

test "the cut faces show what was baked, the right way up and mirrored" {
  set_time_limit(120s)
  tab = open_muted("/")
  tab.set_reduced_motion(true)
  play(tab, ["Fold over the left column"])
  expect inside(tab).starts_with("dcbd da d d d /")
  play(tab, ["Bake"])
  [butter, chocolate, almond] = ["butter", "chocolate", "almond"].map(
    it => tab.bounding_box(css(".half.back .{it}"))
  ) else panic("three fillings")
  expect butter.y < chocolate.y
    and butter.x.is_near(chocolate.x, 2.0)
    and almond.x > butter.x + 30.0
  expect tab.bounding_box(css(".half.front .almond")).x
    < tab.bounding_box(css(".half.front .butter")).x
}

test "serving an order leads to the next, which starts afresh" {
  tab = open_muted("/")
  play(tab, ["Fold over the right 3 columns", "Trim"])
  bake(tab)
  tab.click("Next order")
  expect name_on_card(tab) == "Almond Finger" and diagram(tab, ".order-card") == "dad dcd dad"
  expect inside(tab) == "d d d d / da dc da db / d d d d"
  expect moves(tab) == "0 moves" and tab.is_disabled("Undo")
  expect tab.attribute("Fold", "aria-pressed") == "true"
  tab.back()
  expect name_on_card(tab) == "Three-Way Turnover"
}

test "a home-made order leads to the first that's waiting in the book, and adds no stars" {
  tab = open_muted("/")
  play(tab, ["Fold over the right 3 columns"])
  bake(tab)
  follow(tab, bun_link)
  play(tab, ["Fold over the left column"])
  bake(tab)
  expect tab.count(css(".receipt .earned")) == 3
  tab.click("Next order")
  expect name_on_card(tab) == "Almond Finger" and tab.address().ends_with("/?order=finger")
  expect total(tab) == "★ 3/45"
}

test "the last order ends the book, and can be tried again" {
  tab = open_muted("/")
  store_scores(tab, menu.orders[1..].map(order => (order.id, 9)))
  play(tab, ["Fold over the right 3 columns"])
  bake(tab)
  expect tab.is_visible("You've served every order in the book. Bravo, chef!")
  expect total(tab) == "★ 17/45"
  tab.click("Try again")
  expect inside(tab) == first_sheet and moves(tab) == "0 moves"
  tab.visit("/")
  expect name_on_card(tab) == "Three-Way Turnover"
}
