import test_tabs { BrowserTab, css, wait }
import ../helpers {
  bake, best_on_card, diagram, open_muted, par_on_card, play, store_scores, total,
}
import ../rules/menu

with test_tabs

const friday = "/?order=special-2027-01-08"

const in_par: List<Text> = [
  "Fold over the left column",
  "Fold over the back row",
  "Fold over the right column",
  "Roll",
]

fn serve_in_five(tab: BrowserTab) {
  play(tab, in_par + ["Trim", "Trim off the front row"])
  bake(tab)
  expect tab.is_visible("Served in 5 moves. Par is 4.")
}

test "a special's card shows its best score from when it's first served, and keeps it" {
  tab = open_muted(friday)
  expect par_on_card(tab) == "Par 4" and best_on_card(tab) == ""
  serve_in_five(tab)
  expect par_on_card(tab) == "Par 4" and best_on_card(tab) == "★★☆ Best 5 moves"
  expect total(tab) == "★ 0/45"

  play(tab, ["Try again"] + in_par)
  bake(tab)
  expect best_on_card(tab) == "★★★ Best 4 moves"

  tab.click("Try again")
  serve_in_five(tab)
  expect best_on_card(tab) == "★★★ Best 4 moves"
  tab.click("Try again")
  bake(tab)
  expect tab.is_visible("Not quite what was ordered") and best_on_card(tab) == "★★★ Best 4 moves"

  tab.reload()
  expect best_on_card(tab) == "★★★ Best 4 moves"
  tab.visit("/?order=special-2027-01-09")
  expect par_on_card(tab) == "Par 4" and best_on_card(tab) == ""
  tab.back()
  expect best_on_card(tab) == "★★★ Best 4 moves"

  // This one changes the order without loading the page again.
  tab.click("Today's special")
  expect best_on_card(tab) == ""
  tab.back()
  expect best_on_card(tab) == "★★★ Best 4 moves"
}

test "scores that were already saved show on the cards, and only the book's are in the total" {
  tab = open_muted("/")
  tab.store(:local, "scores", `{"best":{"special-2027-01-09":7,"baton":4}}`)
  tab.visit("/?order=special-2027-01-09")
  expect best_on_card(tab) == "★☆☆ Best 7 moves"
  tab.visit("/?order=baton")
  expect best_on_card(tab) == "★★☆ Best 4 moves" and total(tab) == "★ 2/45"
  tab.click("Order book")
  expect tab.texts(css(".score"))[2] == "Best 4, par 2" and tab.count(css(".orders .earned")) == 2
}

test "each card agrees with its order's ticket in the book" {
  set_time_limit(120s)

  // Every fifth order is unserved, and the others are from 0 to 3 moves over par.
  var scores = List<(Text, Int)>()
  for index, order in menu.orders {
    if index % 5 < 4 { scores.push((order.id, order.par + index % 5)) }
  }

  tab = open_muted("/")
  store_scores(tab, scores)
  for index, order in menu.orders {
    ticket = ".orders li:nth-child({index + 1})"
    tab.click("Order book")
    (score, earned) = (tab.texts(css("{ticket} .score")), tab.count(css("{ticket} .earned")))
    tab.click(css("{ticket} a"))
    expect par_on_card(tab) == "Par {order.par}"
    if index % 5 == 4 {
      expect score == [par_on_card(tab)] and earned == 0 and best_on_card(tab) == ""
    } else {
      (best, stars) = (order.par + index % 5, ["★★★", "★★☆", "★★☆", "★☆☆"][index % 5])
      expect score == ["Best {best}, par {order.par}"]
        and "★".repeat(earned) == stars.replace("☆", "")
      expect best_on_card(tab) == "{stars} Best {best.with_noun("move", "moves")}"
    }
  }
}

test "a card shows a score from another tab, if it's for the same order" {
  (baker, same, other) = (open_muted(friday), open_muted(friday), open_muted("/"))
  serve_in_five(baker)
  expect best_on_card(same) == "★★☆ Best 5 moves" and best_on_card(other) == ""
}

test "a screen reader is given the stars and the moves" {
  tab = open_muted(friday)
  serve_in_five(tab)
  expect tab.name_of(css(".order-card .best [role=img]")) == "2 of 3 stars"
  expect tab.screen().contains("(2 of 3 stars) Best 5 moves")
}

test "a best score fits on a phone's card, beside the longest names" {
  set_time_limit(120s)
  id = each("turnover", "special-2027-01-13")
  tab = open_muted("/?order={id}")
  tab.resize(390, 800)
  store_scores(tab, [(id, 1000)])
  expect best_on_card(tab) == "★☆☆ Best 1000 moves"
  expect not tab.overflows_horizontally(css("html"))

  (card, best) = (tab.bounding_box(css(".order-card")), tab.bounding_box(css(".order-card .best")))
  expect card.x < best.x and best.x + best.width < card.x + card.width <= 390.0
  for neighbor in ["h2", ".par", ".wish"] {
    expect not best.overlaps(tab.bounding_box(css(".order-card {neighbor}")))
  }
}

test "a home-made card shows every layer of a very tall slice, and all of a long name" {
  set_time_limit(120s)
  (tall, name) = ("dbcdbadcadacdcadacdabdcbd", "W".repeat(30))
  sheet = "da-db-dc-da-db_dc-da-db-dc-da_db-dc-da-db-dc"
  tab = open_muted("/?sheet={sheet}&slice={tall}-dabd-dabd&name={name}&v=1")
  tab.resize(each(390, 1280), 800)
  wait(100ms)
  expect diagram(tab, ".order-card") == "{tall} dabd dabd"
  frame = tab.bounding_box(css(".order-card .column:first-child .layers"))
  for layer in tab.bounding_boxes(css(".order-card .column:first-child .layer")) {
    expect layer.height >= 5.0
      and frame.y <= layer.y
      and layer.y + layer.height <= frame.y + frame.height
  }

  expect not tab.overflows_horizontally(css("html"))
  expect not tab.overflows_horizontally(css(".order-card"))
}
