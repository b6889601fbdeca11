// Laying out the kitchen's first sheet, and changing its size.
import test_tabs { css }
import ../helpers { lay_out, moves, on_bench, open_muted, play, slices }

with test_tabs

test "a square goes through each filling, and keeps it when the sheet is resized" {
  tab = open_muted("/?kitchen")
  for (was, now) in [
    ("dough", "db"), ("butter", "dc"), ("chocolate", "da"), ("almond paste", "d"),
  ] {
    tab.press_in("Row B, square 1: {was}", "enter")
    expect on_bench(tab) == "d d d {now} d d"
  }

  lay_out(tab, "db dc da / da d db")
  play(tab, ["2 squares long", "3 rows deep", "4 squares long"])
  expect on_bench(tab) == "db dc d d da d d d d d d d"
  expect tab.texts(css(".size button")) == ["2", "3", "4", "5", "2", "3"]
  expect tab.texts(css(".size [aria-pressed=true]")) == ["4", "3"]
}

test "changing the size clears the moves, and choosing the size that it has doesn't" {
  tab = open_muted("/?kitchen")
  play(tab, ["Fold over the back row", "Roll", "Undo", "3 squares long", "Make an order"])
  expect moves(tab) == "1 move"
  tab.click(each("4 squares long", "3 rows deep"))
  expect moves(tab) == "0 moves" and tab.is_disabled("Undo") and tab.is_disabled("Redo")
  tab.reload()
  expect moves(tab) == "0 moves"
}

test "a longer sheet keeps the fillings, and none of the moves" {
  tab = open_muted("/")
  lay_out(tab, "db dc da / d d d")
  play(tab, ["Fold over the back row", "3 squares long"])
  expect moves(tab) == "1 move"
  tab.click("4 squares long")
  expect slices(tab) == "db dc da d / d d d d" and moves(tab) == "0 moves"
  expect tab.is_disabled("Undo")
}

test "the card says what becomes of the moves" {
  tab = open_muted("/?kitchen")
  expect tab.has_text(css(".layout"), "change its filling, and your moves are made again.")
  expect tab.has_text(css(".layout"), "Changing the size clears them.")
  expect tab.has_text(css(".layout"), "A filling can stop a roll.")
}
