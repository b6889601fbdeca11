// The name that a home-made order gets when it's finished.
import test_tabs { BrowserTab, css, wait }
import ../helpers {
  finish, follow, lay_out, listed, name_field, name_on_card, open_muted, play, radio,
}

with test_tabs

fn suggestion(tab: BrowserTab) -> Text { tab.attribute(name_field, "placeholder") else "" }

// Finishes the order, closes its card, and returns its link.
fn finish_as(tab: BrowserTab, typed: Str) -> Text {
  tab.type(name_field, typed)
  finish(tab)
  link = tab.value("Link")
  tab.click("Close")
  link
}

test "finishing again with a blank name keeps the listed one, until that's renamed or removed" {
  tab = open_muted("/")
  lay_out(tab, "db dc da / d d d")
  play(tab, ["Fold over the back row"])
  link = finish_as(tab, "Twist")
  expect tab.value(name_field) == "" and link.ends_with("&name=Twist&v=1")
  for _ in 0..2 {
    expect finish_as(tab, "") == link and listed(tab) == ["Twist | dbd dcd dad |  | Par 1"]
    expect suggestion(tab) == "Twist"
    tab.reload()
  }

  _ = finish_as(tab, "Plait")
  plait = "Plait | dbd dcd dad |  | Par 1"
  expect listed(tab) == [plait]
  play(tab, ["Roll"])
  expect suggestion(tab) == "Home-Made Pastry"
  _ = finish_as(tab, "")
  rolled = "Home-Made Pastry | dbd dbd dcd dcd dad dad |  | Par 2"
  expect listed(tab) == [rolled, plait]

  play(tab, ["Order book", "Remove Plait", "Close", "Undo"])
  _ = finish_as(tab, "")
  expect listed(tab) == ["Home-Made Pastry | dbd dcd dad |  | Par 1", rolled]
}

test "a name of spaces keeps the name of the same puzzle, read from the other end" {
  tab = open_muted("/")
  lay_out(tab, "db dc / d d / dc db")
  play(tab, ["Fold over the back row"])
  _ = finish_as(tab, "Pair")
  play(tab, ["Undo", "Fold over the front row", radio(1)])
  tab.type(name_field, "  ")
  finish(tab)
  expect name_on_card(tab) == "Pair" and tab.value("Link").ends_with("=dcd-dbd&name=Pair&v=1")
  expect tab.attribute("Play it", "href")?.ends_with("&name=Pair&v=1") == true
  tab.click("Close")
  expect listed(tab) == ["Pair | dcd dbd |  | Par 1"]
}
