import test_tabs { BrowserTab, css, wait }
import ../helpers { advice_of, bake, first_sheet, inside, moves, on_bench, open_muted, play, rolls }

with test_tabs

test "a fold is drawn layer by layer, and its slices are shown merged" {
  tab = open_muted("/")
  play(tab, ["Fold over the back row"])
  expect on_bench(tab) == "dbbd dccd daad dd dd dd db dc da d d d"
  expect inside(tab) == "dbd dcd dad d d d / db dc da d d d"
  expect moves(tab) == "1 move"
}

test "each slice says how it compares with the order" {
  tab = open_muted("/")
  play(tab, ["Fold over the front row", "Trim", "Trim off the right 3 columns"])
  expect inside(tab) == "db dc da / dbd dcd dad"
  expect tab.texts(css(".summary")) == ["3 wrong", "Just right"]
  expect tab.count(css(".mark")) == 6 and tab.count(css(".perfect .mark.right")) == 3
  expect tab.count(css(".mark.right")) == 3

  play(tab, ["Trim off the left column"])
  expect tab.texts(css(".summary")) == ["1 too short", "1 too short"]
  expect moves(tab) == "3 moves"
}

// Reads the marks under the first slice by their drawings. A tick has one stroke, and a cross two.
fn first_marks(tab: BrowserTab) -> Text {
  List
    .filled_by(tab.count(css(".inside li:first-child .mark")), x => {
      mark = ".inside li:first-child .column:nth-child({x + 1}) .mark"
      drawing = tab.attribute(css("{mark} path"), "d") else panic("the mark has no drawing")
      is_tick = drawing.bytes.count(it => it == 'M') == 1
      expect is_tick == (tab.count(css("{mark}.right")) == 1)
      if is_tick { "✓" } else { "✗" }
    })
    .join("")
}

test "each mark stands under its own stack, whichever face is the better" {
  (fold, slice, marks) = each(
    ("Fold over the right 2 columns", "db dcd dad /", "✗✓✓"),
    ("Fold over the left 3 columns", "dad dcd bd /", "✓✓✗"),
  )
  tab = open_muted("/")
  play(tab, ["Trim", "Trim off the right column", "Fold"])
  expect first_marks(tab) == "" and tab.texts(css(".summary"))[0] == "2 too long"
  play(tab, [fold])
  expect inside(tab).starts_with(slice)
  expect first_marks(tab) == marks and tab.texts(css(".summary"))[0] == "1 wrong"
  bake(tab)
  expect tab.is_visible("1 stack has the wrong layers.")
}

test "a roll over exposed filling is refused, with a reason, and costs no move" {
  tab = open_muted("/")
  play(tab, ["Roll"])
  expect advice_of(tab).contains("would stick to the pin")
  expect inside(tab) == first_sheet and moves(tab) == "0 moves" and tab.is_disabled("Undo")

  play(tab, ["Fold over the right 3 columns", "Roll"])
  expect not advice_of(tab).contains("would stick to the pin")
  expect inside(tab).starts_with("dbd dbd dcd dcd dad dad /")
}

test "a roll that wouldn't fit on the bench says so" {
  tab = open_muted("/")
  play(tab, ["Fold over the right 3 columns", "Roll", "Roll", "Roll"])
  expect advice_of(tab).contains("only 12 squares long") and moves(tab) == "3 moves"
}

test "a fourth roll would tear the dough, until one of the three is undone" {
  tab = open_muted("/?order=croissant")
  play(tab, [
    "Fold over the left column",
    "Roll",
    "Roll",
    "Roll",
    "Fold over the left 4 columns",
    "Roll",
  ])
  expect advice_of(tab).contains("only be rolled 3 times") and moves(tab) == "5 moves"
  play(tab, ["Undo", "Undo", "Roll"])
  expect tab.count(css(".refused")) == 0 and moves(tab) == "4 moves"
}

test "the bench counts the rolls that are left, even if it has no room for them" {
  tab = open_muted("/")
  play(tab, ["Roll", "Fold over the right 3 columns"])
  expect rolls(tab) == "3 of 3 rolls left"
  play(tab, ["Roll", "Roll", "Roll"])
  expect rolls(tab) == "1 of 3 rolls left" and advice_of(tab).contains("no room")
  play(tab, ["Undo"])
  expect rolls(tab) == "2 of 3 rolls left"
}

test "on a single square with its filling exposed, the advice is only to go back" {
  tab = open_muted("/")
  play(tab, ["Trim", "Trim off the right 5 columns"])
  expect advice_of(tab).starts_with("Pull the spare part away")
  play(tab, ["Trim off the front 2 rows", each("Trim", "Fold")])
  expect advice_of(tab) == "There's only one square left. Undo a move, or start over."
  play(tab, ["Roll"])
  expect advice_of(tab) == "That filling would stick to the pin. Undo a move, or start over."
}

test "on a single square, the advice is to roll only while a roll is left" {
  tab = open_muted("/")
  play(tab, ["Trim", "Trim off the left 5 columns", "Trim off the front 2 rows"])
  for _ in 0..3 {
    expect advice_of(tab) == "There's only one square left. Roll it out, or undo a move."
    play(tab, ["Roll", "Trim off the left column"])
  }

  expect advice_of(tab) == "There's only one square left. Undo a move, or start over."
}

test "a single square that fills the order is still sent to the oven" {
  tab = open_muted("/?order=kiss")
  for _ in 0..2 { play(tab, ["Hint", css(".hinted")]) }
  play(tab, ["Trim", "Trim off the back row"])
  expect inside(tab) == "dacd" and advice_of(tab).ends_with("Into the oven with it!")
}

test "moves can be undone and redone, and so can starting over" {
  tab = open_muted("/")
  play(tab, ["Fold over the back row", "Fold over the front row", "Undo"])
  expect inside(tab) == "dbd dcd dad d d d / db dc da d d d" and moves(tab) == "1 move"
  play(tab, ["Redo"])
  expect inside(tab) == "dbdbd dcdcd dadad d d d" and tab.is_disabled("Redo")
  play(tab, ["Start over"])
  expect inside(tab) == first_sheet and moves(tab) == "0 moves"
  play(tab, ["Undo"])
  expect inside(tab) == "dbdbd dcdcd dadad d d d" and moves(tab) == "2 moves"
}

test "resting on a handle names its move, and doesn't make it" {
  tab = open_muted("/")
  tab.hover("Fold over the left 2 columns")
  wait(1s)
  expect advice_of(tab) == "Fold over the left 2 columns"
  expect inside(tab) == first_sheet and moves(tab) == "0 moves"
  tab.hover("Roll")
  expect on_bench(tab) == first_sheet.replace("/ ", "")
}

test "a double click rolls only once" {
  set_time_limit(120s)
  tab = open_muted("/")
  play(tab, ["Fold over the right 3 columns"])
  tab.double_click("Roll")
  expect tab.count(css(".rolling-pin")) == 1
  wait(2s)
  expect moves(tab) == "2 moves" and tab.count(css(".rolling-pin")) == 0
}

test "a double click rolls only once with reduced motion too" {
  set_time_limit(120s)
  tab = open_muted("/")
  tab.set_reduced_motion(true)
  play(tab, ["Fold over the right 3 columns"])
  tab.click("Roll")
  wait(150ms)
  tab.click("Roll")
  expect moves(tab) == "2 moves"
}

test "Roll works while a fold is still landing" {
  tab = open_muted("/?order=baton")
  tab.click("Fold over the back row")
  wait(650ms)
  tab.click("Roll")
  expect inside(tab) == "dcd dcd dad dad dcd dcd" and moves(tab) == "2 moves"
}

test "Undo in the middle of a fold puts the sheet straight back" {
  tab = open_muted("/")
  tab.click("Fold over the back row")
  wait(300ms)
  tab.click("Undo")
  wait(100ms)
  expect on_bench(tab) == first_sheet.replace("/ ", "") and moves(tab) == "0 moves"
}

test "with reduced motion, a move is over at once" {
  set_time_limit(120s)
  tab = open_muted("/")
  tab.set_reduced_motion(true)
  tab.click("Fold over the right 3 columns")
  wait(50ms)
  expect on_bench(tab) == "dbd dcd dad dbd dcd dad dbd dcd dad"
}

test "a hint picks the tool and lights the control, until the sheet changes" {
  tab = open_muted("/?order=finger")
  play(tab, ["Trim", "Hint"])
  expect advice_of(tab) == "Fold over the back row. You can finish in 2 moves."
  play(tab, [css(".hinted")])
  expect tab.count(css(".hinted")) == 0
  play(tab, ["Hint"])
  expect advice_of(tab) == "Trim off the right column, and it's ready."
  play(tab, [css(".hinted"), "Hint"])
  expect inside(tab) == "dad dcd dad / d d d" and advice_of(tab).contains("but bake it")
}

test "a hint says to go back once the filling has been thrown away" {
  tab = open_muted("/?order=finger")
  play(tab, ["Trim", "Trim off the front 2 rows", "Hint"])
  expect advice_of(tab).contains("Undo a move")
}

// Five more moves would earn two stars, but Undo brings three back within reach.
test "a hint says to go back when the only way on is a long search away" {
  set_time_limit(120s)
  tab = open_muted("/?order=quilt")
  play(tab, ["Fold over the left 3 columns", "Hint"])
  expect advice_of(tab).contains("Undo a move") and tab.count(css(".hinted")) == 0
}

test "the hardest order can be played through by its hints" {
  set_time_limit(120s)
  tab = open_muted("/?order=opera")
  for _ in 0..6 { play(tab, ["Hint", css(".hinted")]) }
  expect tab.texts(css(".summary")) == ["Just right"] and moves(tab) == "6 moves"
}

test "layers are drawn from the bottom up, on the bench and in a diagram" {
  set_time_limit(120s)
  tab = open_muted("/")
  play(tab, ["Fold over the left column"])
  stack = each(".block:first-child > :nth-child(2)", ".inside li:first-child")
  butter = tab.bounding_box(css("{stack} .butter"))
  expect butter.y < tab.bounding_box(css("{stack} .chocolate")).y
}

test "a handle stands by the line that it folds along" {
  set_time_limit(120s)
  tab = open_muted("/")

  // This is the front edge of the front left square.
  edge = tab.bounding_box(css(".block:nth-child(13) > :nth-child(2)"))
  handle = tab.bounding_box("Fold over the left column")
  expect handle.x < edge.x + edge.width < handle.x + 1.5 * handle.width
  expect edge.y < handle.y < edge.y + handle.height
  expect tab.bounding_box("Fold over the back row").y
    < tab.bounding_box("Fold over the front row").y
}

test "on a phone, each arrow of a 12-square sheet is 24 px across, and overlaps no other" {
  set_time_limit(120s)
  tab = open_muted("/")
  tab.resize(390, 800)
  play(tab, ["Fold over the right 3 columns", "Roll", "Roll", each("Fold", "Trim")])
  (arrows, bench) = (tab.bounding_boxes(css(".handle")), tab.bounding_box(css(".bench")))
  expect arrows.size == 26
  for i, arrow in arrows {
    expect arrow.width >= 24.0 and arrow.height >= 24.0
    expect bench.x <= arrow.x and arrow.x + arrow.width <= bench.x + bench.width
    expect not arrows[..i].any(other => other.overlaps(arrow))
  }
}
