// Making moves at the kitchen's bench.
import test_tabs { css, wait }
import ../helpers {
  advice_of, hardest_moves, hardest_sheet, lay_out, moves, name_field, on_bench, open_muted, play,
  radio, rolls, rye_link, rye_moves, rye_sheet, work_in,
}

with test_tabs

test "the kitchen opens from any order, and has no Hint or Bake" {
  tab = open_muted(each("/", "/?order=special-2027-01-08", rye_link))
  wait(100ms)
  play(tab, [each("Hint", "Bake"), "Make an order"])
  expect on_bench(tab) == "d d d d d d" and moves(tab) == "0 moves"
  for key in ["h", "b"] { tab.press(key) }
  expect not tab.is_visible("Hint") and not tab.is_visible("Bake") and not tab.is_visible("Skip")
  expect advice_of(tab) == "Fold, trim and roll, in up to 5 moves. Then choose a slice."
  tab.back()
  wait(100ms)
  expect tab.is_visible("Hint") and tab.is_visible("Bake")
}

test "the kitchen keeps the usual rules, and its work survives a reload" {
  tab = open_muted("/")
  lay_out(tab, rye_sheet)
  play(tab, ["Roll"])
  expect advice_of(tab).contains("would stick to the pin") and rolls(tab) == "3 of 3 rolls left"
  play(tab, rye_moves)
  tab.reload()
  expect moves(tab) == "3 moves" and rolls(tab) == "2 of 3 rolls left"
  expect on_bench(tab) == "dbd dbd dcd dcd dad dad"
  play(tab, ["Start over"])
  expect on_bench(tab) == rye_sheet.replace("/ ", "")
  play(tab, ["Undo", "Undo", "Undo", "Redo"])
  tab.reload()
  expect on_bench(tab) == "dbd dcd dad" and tab.stored(:local, "drafts") is none
}

test "a sixth move is refused, with the reason" {
  tab = open_muted("/")
  lay_out(tab, hardest_sheet)
  play(tab, hardest_moves + ["Trim"])
  expect advice_of(tab) == "That's all 5 moves. Choose a slice, or undo a move."
  play(tab, [each("Trim off the left column", "Roll")])
  expect advice_of(tab).starts_with("A home-made order can't take more than 5 moves.")
  expect moves(tab) == "5 moves" and tab.count(css(".block")) == 6
}

test "saved work is taken up only as far as the kitchen allows" {
  (roll, trim) = (`"roll"`, `{"trim":{"side":"left","line":2}}`)
  six = [roll, trim, roll, trim, roll, trim].join(",")
  (sheet, made, squares) =
    each(("d-d_d-d", "5 moves", 8), ("db-d_d-d", "0 moves", 4), ("d_d", "5 moves", 24))
  tab = open_muted("/")
  tab.store(:local, "kitchen", "\{\"sheet\":\"{sheet}\",\"moves\":[{six}]}")
  tab.click("Make an order")
  expect moves(tab) == made and tab.count(css(".block")) == squares
}

test "a single square can still be a maker's slice" {
  tab = open_muted("/")
  lay_out(tab, "db d / d d")
  play(tab, ["Fold over the back row", "Fold over the left column"])
  expect advice_of(tab) == "There's only one square left. Choose it as the slice, or undo a move."
}

test "slice A stands in while the chosen row is gone, and the name stays throughout" {
  tab = open_muted("/")
  lay_out(tab, "db d / dc d / da d")
  play(tab, ["Fold over the left column", radio(2)])
  tab.type(name_field, "Bun")
  play(tab, ["Trim", "Trim off the back row"])
  expect work_in(tab) == "dcd / dad | 2 moves | Slice A | Bun"
  tab.click("Undo")
  expect work_in(tab) == "dbd / dcd / dad | 1 move | Slice C | Bun"
  tab.click("2 rows deep")
  expect work_in(tab) == "db d / dc d | 0 moves | Slice A | Bun"
  tab.click("3 rows deep")
  expect work_in(tab) == "db d / dc d / d d | 0 moves | Slice C | Bun"
}
