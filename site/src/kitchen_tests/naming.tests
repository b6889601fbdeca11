// The name that a home-made order gets when it's finished.
import json
import random
import test_tabs { BrowserTab, css, wait }
import ../helpers {
  finish, follow, lay_out, listed, moves, name_field, name_on_card, open_as_friend, open_muted,
  play, radio,
}
import ../rules/home_made { Link }
import ../rules/shelf { Entry, Shelf }

with test_tabs

fn suggestion(tab: BrowserTab) -> Text { tab.attribute(name_field, "placeholder") else "" }

// Finishes the order, closes its card, and returns its link.
fn finish_as(tab: BrowserTab, typed: Str) -> Text {
  tab.type(name_field, typed)
  finish(tab)
  link = tab.value("Link")
  tab.click("Close")
  link
}

test "finishing again with a blank name keeps the listed one, until that's renamed or removed" {
  tab = open_muted("/")
  lay_out(tab, "db dc da / d d d")
  play(tab, ["Fold over the back row"])
  link = finish_as(tab, "Twist")
  expect tab.value(name_field) == "" and link.ends_with("&name=Twist&v=1")
  for _ in 0..2 {
    expect finish_as(tab, "") == link and listed(tab) == ["Twist | dbd dcd dad |  | Par 1"]
    expect suggestion(tab) == "Twist"
    tab.reload()
  }

  _ = finish_as(tab, "Plait")
  plait = "Plait | dbd dcd dad |  | Par 1"
  expect listed(tab) == [plait]
  play(tab, ["Roll"])
  expect suggestion(tab) == "Home-Made Pastry"
  _ = finish_as(tab, "")
  rolled = "Home-Made Pastry | dbd dbd dcd dcd dad dad |  | Par 2"
  expect listed(tab) == [rolled, plait]

  play(tab, ["Order book", "Remove Plait", "Close", "Undo"])
  _ = finish_as(tab, "")
  expect listed(tab) == ["Home-Made Pastry | dbd dcd dad |  | Par 1", rolled]
}

test "a name of spaces keeps the name of the same puzzle, read from the other end" {
  tab = open_muted("/")
  lay_out(tab, "db dc / d d / dc db")
  play(tab, ["Fold over the back row"])
  _ = finish_as(tab, "Pair")
  play(tab, ["Undo", "Fold over the front row", radio(1)])
  tab.type(name_field, "  ")
  finish(tab)
  expect name_on_card(tab) == "Pair" and tab.value("Link").ends_with("=dcd-dbd&name=Pair&v=1")
  expect tab.attribute("Play it", "href")?.ends_with("&name=Pair&v=1") == true
  tab.click("Close")
  expect listed(tab) == ["Pair | dcd dbd |  | Par 1"]
}

test "a listed name that's been damaged by hand doesn't spoil a new link" {
  tab = open_muted("/?kitchen")
  play(tab, ["Roll"])
  _ = finish_as(tab, "Long")
  saved = tab.stored(:local, "home-made") else panic("nothing is listed")
  tab.store(:local, "home-made", saved.replace("Long", "x".repeat(31)))
  expect finish_as(tab, "").ends_with("&name=Home-Made%20Pastry&v=1")
}

// This takes no time, unlike opening a link, so it can land while par is being worked out.
fn list_from_another_tab(tab: BrowserTab, slice: Str, name: Str) {
  design = Link { sheet: "db-d_dc-d_da-d", slice, name }.design() else panic("not a design")
  var shelf = json.decode<Shelf>(tab.stored(:local, "home-made") else "\{}")
  shelf.put(Entry.of(design, 1))
  tab.store(:local, "home-made", json.encode(shelf))
}

// Each row of the kitchen's sheet is a puzzle, and `names` has those that should be listed.
test "only a typed name or a link renames a listed order, whatever another tab does meanwhile" {
  set_time_limit(300s)
  (maker, other) = (open_muted("/"), open_muted("/"))
  lay_out(maker, "db d / dc d / da d")
  play(maker, ["Fold over the left column"])
  var rng = random.new(each(0..4)), names = Map<Text, Text>()
  for step in 0..15 {
    row = rng.below(3)
    slice = ["dbd", "dcd", "dad"][row]
    is_named = rng.below(3) == 0
    choices: List<Text> = if is_named {
      ["Typed{step}", "Home-Made Pastry"]
    } else {
      ["", " \u{3000}"]
    }

    typed = choices[rng.below(2)]
    maker.click(radio(row))
    maker.type(name_field, typed)
    suggested = suggestion(maker)
    was_listed_as = "{names.get(slice) else "Home-Made Pastry"}"

    maker.click("Finish the order")
    if rng.below(4) == 0 {
      list_from_another_tab(maker, slice, "Late{step}")
      names[slice] = "Late{step}"
    }

    expect maker.count(css(".spinner")) == 1
    wait(100ms)
    if is_named { names[slice] = typed }
    name = "{names.get_or_insert(slice, "Home-Made Pastry")}"
    expect name_on_card(maker) == name and suggested == was_listed_as
    expect maker.value("Link").ends_with("&name={name.replace(" ", "%20")}&v=1")
    maker.click("Close")

    match rng.below(4) {
      0 => {
        play(other, ["Order book", css(".home-made li:first-child button"), "Close"])
        _ = names.swap_remove(slice)
      }
      1 => {
        follow(other, "/?sheet=db-d_dc-d_da-d&slice={slice}&name=Linked{step}&v=1")
        names[slice] = "Linked{step}"
      }
      else => {}
    }

    entries = names.map((it, called) => "{called} | {it} |  | Par 1")
    expect listed(other).sorted() == entries.sorted()
  }
}

test "any name of up to 30 characters comes through its link as typed, and a longer one is refused" {
  name = each(
    "a+b=c&v=2&order=baton %41 100%",
    "🥐".repeat(30),
    "\"שלום\" \\ ../",
    " x",
    "..",
    "a\u{0}b\u{7f}c",
  )
  tab = open_muted("/?kitchen")
  play(tab, ["Roll"])
  tab.type(name_field, "x".repeat(31))
  finish(tab)
  expect tab.has_text(css(".objection"), "too long") and tab.count(css("dialog")) == 0
  tab.type(name_field, name)
  tab.press_in(name_field, "enter")
  wait(100ms)
  friend = open_as_friend(tab.value("Link"))
  saved = json.decode<Shelf>(friend.stored(:local, "home-made") else "")
  expect saved.entries.map(it => it.link.name) == [name] and name_on_card(friend) == name.trim()
}

test "typing a name sets off no shortcut" {
  tab = open_muted("/?kitchen")
  play(tab, ["Fold over the back row", "Roll", "Undo"])
  for key in ["t", "r", "b", "h", "ctrl+z", "ctrl+shift+z"] {
    tab.press_in(name_field, key)
    expect moves(tab) == "1 move" and tab.attribute("Fold", "aria-pressed") == "true"
  }

  tab.press_in("Fold", "r")
  expect moves(tab) == "2 moves"
}
