// Which of the things that the bench could say comes first.
import test_tabs { css, wait }
import ../helpers { advice_of, open_muted, play }

with test_tabs

test "resting on an arrow takes the place of a hint, and not of a refusal" {
  (button, said, while_resting) = each(
    ("Hint", "Fold over the back row. You can finish", "Fold over the left column"),
    ("Roll", "That filling would stick", "That filling would stick"),
  )
  tab = open_muted("/?order=baton")
  play(tab, [button])
  tab.hover("Fold over the left column")
  wait(1s)
  expect advice_of(tab).starts_with(while_resting)
  tab.hover("Bake")
  expect advice_of(tab).starts_with(said)
}

test "a single square after a maker's fifth move is told that there are no more" {
  tab = open_muted("/?kitchen")
  play(tab, ["Roll", "Trim", "Trim off the back row", "Trim off the left 3 columns"])
  play(tab, ["Trim off the left column", "Trim off the left column"])
  expect tab.count(css(".block")) == 1
  expect advice_of(tab) == "That's all 5 moves. Choose a slice, or undo a move."
}
