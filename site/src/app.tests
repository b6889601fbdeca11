import test_tabs { css, open_tab }
import ./helpers {
  advice_of, bake, bun_link, diagram, finding, finish, inside, name_field, name_on_card, on_bench,
  open_muted, par_on_card, play, square, total,
}

with test_tabs

test "the first screen shows the first order, and what's inside its sheet" {
  tab = open_tab("/")
  expect name_on_card(tab) == "Three-Way Turnover"
  expect par_on_card(tab) == "Par 1"
  expect diagram(tab, ".order-card") == "dbd dcd dad"
  expect inside(tab) == "db dc da d d d / db dc da d d d / db dc da d d d"
  expect on_bench(tab) == "db dc da d d d db dc da d d d db dc da d d d"
  expect tab.texts(css(".summary")) == ["3 too long", "3 too long", "3 too long"]
}

test "the two examples in README.md run as shown" {
  tab = open_muted("/")
  play(tab, ["Fold over the right 3 columns"])
  expect tab.texts(css(".summary")) == ["Just right", "Just right", "Just right"]
  bake(tab)
  expect tab.is_visible("The perfect pastry!") and total(tab) == "★ 3/45"
  tab.click("Next order")

  play(tab, ["Make an order", "2 squares long", square(0, 0), "Fold over the left column"])
  tab.type(name_field, "Bun")
  finish(tab)
  tab.click("Copy link")
  expect finding(tab) == "Par is 1." and tab.copied()?.ends_with(bun_link) == true
}

test "the sound stays off once it's turned off" {
  tab = open_tab("/")
  expect tab.attribute("Sound", "aria-pressed") == "true"
  tab.click("Sound")
  tab.reload()
  expect tab.attribute("Sound", "aria-pressed") == "false"
}

test "every kind of move can be made with the sound on" {
  set_time_limit(120s)
  tab = open_tab("/?order=plait")
  play(tab, ["Roll", "Fold over the back row", "Roll", "Trim", "Trim off the left 3 columns"])
  bake(tab)
  expect tab.is_visible("The perfect pastry!")
}

test "nothing that's pressed at random breaks the page" {
  set_time_limit(300s)
  tab = open_muted("/?order=plait")
  tab.set_frame_rate(4)
  tab.run_random_steps(60)
}

test "the page says that a slice is a row, from left to right" {
  tab = open_tab(each("/?order=bow-tie", "/?order=special-2027-01-08"))
  expect advice_of(tab)
    == "Make one row, sliced from left to right, match the order card. Then bake it."
  expect tab.texts(css(".inside h2")) == ["Inside your pastry each row, left to right"]
  tab.click("How to play")
  expect tab.has_text(css("dialog"), "A slice is one lettered row, cut from left to right.")
  expect tab.has_text(css("dialog"), "A cut from back to front doesn't count.")
}

test "the help explains the kitchen" {
  tab = open_tab("/")
  tab.click("How to play")
  expect tab.has_text(css("dialog"), "Lay out a first sheet, make up to 5 moves, and choose a row")
}

test "nothing that's pressed at random breaks the kitchen" {
  set_time_limit(300s)
  tab = open_muted("/?kitchen")
  tab.set_frame_rate(4)
  tab.run_random_steps(60)
}
