// Opening and serving the day's special.
import test_tabs { css, open_blank_tab, open_tab }
import ../helpers { bake, diagram, inside, name_on_card, open_muted, play, total }

with test_tabs

test "today's special can be served, and its address gives a friend the same one" {
  tab = open_muted("/")
  tab.click("Today's special")
  friend = open_tab(tab.address(), browser: "friend")
  expect tab.address().contains("special-") and inside(friend) == inside(tab)
  expect diagram(friend, ".order-card") == diagram(tab, ".order-card")

  for _ in 0..4 { play(tab, ["Hint", css(".hinted")]) }
  bake(tab)
  expect tab.is_visible("Served in 4 moves. Par is 4.")
}

// A test's clock starts on 2027-03-01, at 09:00 UTC.
test "today's special goes by the player's own calendar" {
  (zone, day) = each(("Europe/Paris", "2027-03-01"), ("Pacific/Honolulu", "2027-02-28"))
  tab = open_blank_tab()
  tab.set_time_zone(zone)
  tab.visit("/")
  tab.click("Today's special")
  expect tab.address().ends_with("?order=special-{day}")
}

// The page draws it up in JavaScript, where special.tests runs native code.
test "a special's address gives its fixed puzzle, and its score is saved under that address" {
  tab = open_muted("/?order=special-2027-01-08")
  expect name_on_card(tab) == "Friday Strudel"
  expect inside(tab) == "d da dc d / dc db da d / d db d d"
  expect diagram(tab, ".order-card") == "dbcdad dbcdad dacd dacd"

  for _ in 0..4 { play(tab, ["Hint", css(".hinted")]) }
  bake(tab)
  expect tab.stored(:local, "scores") == `{"best":{"special-2027-01-08":4}}`
  expect total(tab) == "★ 0/45"
}

test "a half-made special is there in a new tab, and can be finished" {
  tab = open_muted("/?order=special-2027-01-08")
  for _ in 0..3 { play(tab, ["Hint", css(".hinted")]) }
  tab.close()

  later = open_muted("/?order=special-2027-01-08")
  play(later, ["Hint", css(".hinted")])
  bake(later)
  expect later.is_visible("Served in 4 moves. Par is 4.")
}
