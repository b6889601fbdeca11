import test_tabs { BrowserTab, css, wait }
import ../helpers {
  advice_of, hardest_moves, hardest_sheet, lay_out, moves, on_bench, open_muted, play, rolls,
  rye_link, rye_moves, rye_sheet, slices,
}

with test_tabs

test "the kitchen opens from any order, and has no Hint or Bake" {
  tab = open_muted(each("/", "/?order=special-2027-01-08", rye_link))
  wait(100ms)
  play(tab, [each("Hint", "Bake"), "Make an order"])
  expect on_bench(tab) == "d d d d d d" and moves(tab) == "0 moves"
  for key in ["h", "b"] { tab.press(key) }
  expect not tab.is_visible("Hint") and not tab.is_visible("Bake") and not tab.is_visible("Skip")
  expect advice_of(tab) == "Fold, trim and roll, in up to 5 moves. Then choose a slice."
  tab.back()
  wait(100ms)
  expect tab.is_visible("Hint") and tab.is_visible("Bake")
}

test "a square goes through each filling, and keeps it when the sheet is resized" {
  tab = open_muted("/?kitchen")
  for (was, now) in [
    ("dough", "db"), ("butter", "dc"), ("chocolate", "da"), ("almond paste", "d"),
  ] {
    tab.press_in("Row B, square 1: {was}", "enter")
    expect on_bench(tab) == "d d d {now} d d"
  }

  lay_out(tab, "db dc da / da d db")
  play(tab, ["2 squares long", "3 rows deep", "4 squares long"])
  expect on_bench(tab) == "db dc d d da d d d d d d d"
  expect tab.texts(css(".size button")) == ["2", "3", "4", "5", "2", "3"]
  expect tab.texts(css(".size [aria-pressed=true]")) == ["4", "3"]
}

test "the kitchen keeps the usual rules, and its work survives a reload" {
  tab = open_muted("/")
  lay_out(tab, rye_sheet)
  play(tab, ["Roll"])
  expect advice_of(tab).contains("would stick to the pin") and rolls(tab) == "3 of 3 rolls left"
  play(tab, rye_moves)
  tab.reload()
  expect moves(tab) == "3 moves" and rolls(tab) == "2 of 3 rolls left"
  expect on_bench(tab) == "dbd dbd dcd dcd dad dad"
  play(tab, ["Start over"])
  expect on_bench(tab) == rye_sheet.replace("/ ", "")
  play(tab, ["Undo", "Undo", "Undo", "Redo"])
  tab.reload()
  expect on_bench(tab) == "dbd dcd dad" and tab.stored(:local, "drafts") is none
}

test "changing the size clears the moves, and choosing the size that it has doesn't" {
  tab = open_muted("/?kitchen")
  play(tab, ["Fold over the back row", "Roll", "Undo", "3 squares long", "Make an order"])
  expect moves(tab) == "1 move"
  tab.click(each("4 squares long", "3 rows deep"))
  expect moves(tab) == "0 moves" and tab.is_disabled("Undo") and tab.is_disabled("Redo")
  tab.reload()
  expect moves(tab) == "0 moves"
}

test "a longer sheet keeps the fillings, and none of the moves" {
  tab = open_muted("/")
  lay_out(tab, "db dc da / d d d")
  play(tab, ["Fold over the back row", "3 squares long"])
  expect moves(tab) == "1 move"
  tab.click("4 squares long")
  expect slices(tab) == "db dc da d / d d d d" and moves(tab) == "0 moves"
  expect tab.is_disabled("Undo")
}

test "the card says what becomes of the moves" {
  tab = open_muted("/?kitchen")
  expect tab.has_text(css(".layout"), "change its filling, and your moves are made again.")
  expect tab.has_text(css(".layout"), "Changing the size clears them.")
  expect tab.has_text(css(".layout"), "A filling can stop a roll.")
}

const refilled_row = "dcd dcd dcd dcd dbad dbad"

fn fold_roll_and_change_two_fillings() -> BrowserTab {
  tab = open_muted("/")
  lay_out(tab, "db dc da / d d d")
  play(tab, ["Fold over the back row", "Roll"])
  tab.click("Row A, square 1: butter")
  expect tab.is_visible("Row A, square 1: chocolate") and slices(tab) == "dcd dcd dcd dcd dad dad"
  expect moves(tab) == "2 moves" and rolls(tab) == "2 of 3 rolls left"
  tab.click("Row B, square 3: dough")
  expect tab.is_visible("Row B, square 3: butter") and slices(tab) == refilled_row
  tab
}

test "changing a filling makes the moves again, and that survives a reload" {
  tab = fold_roll_and_change_two_fillings()
  tab.reload()
  expect slices(tab) == refilled_row and moves(tab) == "2 moves"
  expect tab.is_visible("Row A, square 1: chocolate") and tab.is_visible("Row B, square 3: butter")
}

test "Undo takes back the moves that were made again, and not the filling" {
  tab = fold_roll_and_change_two_fillings()
  tab.click("Undo")
  expect slices(tab) == "dcd dcd dbad"
  expect moves(tab) == "1 move" and rolls(tab) == "3 of 3 rolls left"
  tab.click("Undo")
  expect slices(tab) == "dc dc da / d d db" and moves(tab) == "0 moves" and tab.is_disabled("Undo")
  play(tab, ["Redo", "Redo"])
  expect slices(tab) == refilled_row
}

test "changing a filling forgets Redo, and whatever came before Start over" {
  tab = open_muted("/?kitchen")
  play(tab, ["Roll", "Start over", "Fold over the back row", "Roll", "Undo"])
  tab.click("Row A, square 1: dough")
  expect slices(tab) == "dbd d d" and moves(tab) == "1 move" and tab.is_disabled("Redo")
  tab.click("Undo")
  expect slices(tab) == "db d d / d d d" and tab.is_disabled("Undo")
}

test "a change of filling shows at once, even in the middle of a move" {
  tab = open_muted("/?kitchen")
  play(tab, ["Fold over the back row"])
  tab.click("Roll")
  wait(each(300ms, 2s))
  tab.click("Row A, square 1: dough")
  for _ in 0..3 {
    expect on_bench(tab) == "dbd dbd dd dd dd dd" and tab.count(css(".handle")) == 10
    wait(100ms)
  }
}

// Row C is still uncovered when the sheet is rolled.
test "a new filling is never rolled while it lies on top" {
  tab = open_muted("/")
  lay_out(tab, "db d / d d / d d")
  play(tab, ["Fold over the back row", "Roll", "Fold over the left column"])
  tab.click("Row C, square 2: dough")
  for _ in 0..2 {
    expect slices(tab) == "dbd d / d db" and moves(tab) == "1 move"
    expect rolls(tab) == "3 of 3 rolls left" and tab.is_disabled("Redo")
    tab.reload()
  }
}

test "the bench says how many moves a new filling has cost" {
  (count, what) = each(
    (1, "a roll was"),
    (2, "a roll and the move after it were"),
    (3, "a roll and the 2 moves after it were"),
  )
  tab = open_muted("/?kitchen")
  play(tab, ["Roll", "Fold over the back row", "Fold over the left column"][..count])
  tab.click("Row A, square 1: dough")
  expect advice_of(tab) == "The new filling would stick to the pin, so {what} dropped."
  expect tab.count(css(".refused")) == 1 and moves(tab) == "0 moves"
}

test "the notice of a dropped roll outlasts more presses of squares, until work goes on" {
  tab = open_muted("/")
  lay_out(tab, "db d / d d / d d")
  play(tab, ["Fold over the back row", "Roll", "Row B, square 2: dough"])
  expect moves(tab) == "2 moves" and tab.count(css(".refused")) == 0
  for was in ["dough", "butter", "chocolate", "almond paste"] {
    tab.click("Row C, square 1: {was}")
    expect advice_of(tab).ends_with("so a roll was dropped.") and moves(tab) == "1 move"
  }

  play(tab, [each("Roll", "Undo", "4 squares long")])
  expect advice_of(tab).starts_with("Fold, trim and roll") and tab.count(css(".refused")) == 0
}

// The fold's overhang turns row A's last square upside down, and the second fold turns it up again.
test "a new filling that only a later roll would meet keeps the earlier roll" {
  tab = open_muted("/?kitchen")
  play(tab, ["Fold over the right 2 columns", "Roll", "Fold over the back row", "Roll"])
  tab.click("Row A, square 3: dough")
  expect slices(tab) == "db db d d" and moves(tab) == "3 moves"
  expect rolls(tab) == "2 of 3 rolls left" and advice_of(tab).ends_with("a roll was dropped.")
}

test "a sixth move is refused, with the reason" {
  tab = open_muted("/")
  lay_out(tab, hardest_sheet)
  play(tab, hardest_moves + ["Trim"])
  expect advice_of(tab) == "That's all 5 moves. Choose a slice, or undo a move."
  play(tab, [each("Trim off the left column", "Roll")])
  expect advice_of(tab).starts_with("A home-made order can't take more than 5 moves.")
  expect moves(tab) == "5 moves" and tab.count(css(".block")) == 6
}

test "saved work is taken up only as far as the kitchen allows" {
  (roll, trim) = (`"roll"`, `{"trim":{"side":"left","line":2}}`)
  six = [roll, trim, roll, trim, roll, trim].join(",")
  (sheet, made, squares) =
    each(("d-d_d-d", "5 moves", 8), ("db-d_d-d", "0 moves", 4), ("d_d", "5 moves", 24))
  tab = open_muted("/")
  tab.store(:local, "kitchen", "\{\"sheet\":\"{sheet}\",\"moves\":[{six}]}")
  tab.click("Make an order")
  expect moves(tab) == made and tab.count(css(".block")) == squares
}

test "a single square can still be a maker's slice" {
  tab = open_muted("/")
  lay_out(tab, "db d / d d")
  play(tab, ["Fold over the back row", "Fold over the left column"])
  expect advice_of(tab) == "There's only one square left. Choose it as the slice, or undo a move."
}
