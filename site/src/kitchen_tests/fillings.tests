// Changing a filling once moves have been made.
import random { Rng }
import test_tabs { BrowserTab, css, wait }
import ../helpers {
  advice_of, bake, best_on_card, finding, finish, follow, hardest_moves, hardest_sheet, inside,
  lay_out, listed, moves, name_field, name_on_card, on_bench, open_muted, par_on_card, play, radio,
  rolls, rye_link, rye_moves, rye_sheet, slices, square,
}
import ../rules/plain { Pastry, pastry_of }

with test_tabs

const refilled_row = "dcd dcd dcd dcd dbad dbad"

fn fold_roll_and_change_two_fillings() -> BrowserTab {
  tab = open_muted("/")
  lay_out(tab, "db dc da / d d d")
  play(tab, ["Fold over the back row", "Roll"])
  tab.click("Row A, square 1: butter")
  expect tab.is_visible("Row A, square 1: chocolate") and slices(tab) == "dcd dcd dcd dcd dad dad"
  expect moves(tab) == "2 moves" and rolls(tab) == "2 of 3 rolls left"
  tab.click("Row B, square 3: dough")
  expect tab.is_visible("Row B, square 3: butter") and slices(tab) == refilled_row
  tab
}

test "changing a filling makes the moves again, and that survives a reload" {
  tab = fold_roll_and_change_two_fillings()
  tab.reload()
  expect slices(tab) == refilled_row and moves(tab) == "2 moves"
  expect tab.is_visible("Row A, square 1: chocolate") and tab.is_visible("Row B, square 3: butter")
}

test "Undo takes back the moves that were made again, and not the filling" {
  tab = fold_roll_and_change_two_fillings()
  tab.click("Undo")
  expect slices(tab) == "dcd dcd dbad"
  expect moves(tab) == "1 move" and rolls(tab) == "3 of 3 rolls left"
  tab.click("Undo")
  expect slices(tab) == "dc dc da / d d db" and moves(tab) == "0 moves" and tab.is_disabled("Undo")
  play(tab, ["Redo", "Redo"])
  expect slices(tab) == refilled_row
}

test "changing a filling forgets Redo, and whatever came before Start over" {
  tab = open_muted("/?kitchen")
  play(tab, ["Roll", "Start over", "Fold over the back row", "Roll", "Undo"])
  tab.click("Row A, square 1: dough")
  expect slices(tab) == "dbd d d" and moves(tab) == "1 move" and tab.is_disabled("Redo")
  tab.click("Undo")
  expect slices(tab) == "db d d / d d d" and tab.is_disabled("Undo")
}

test "a change of filling shows at once, even in the middle of a move" {
  tab = open_muted("/?kitchen")
  play(tab, ["Fold over the back row"])
  tab.click("Roll")
  wait(each(300ms, 2s))
  tab.click("Row A, square 1: dough")
  for _ in 0..3 {
    expect on_bench(tab) == "dbd dbd dd dd dd dd" and tab.count(css(".handle")) == 10
    wait(100ms)
  }
}

// Row C is still uncovered when the sheet is rolled.
test "a new filling is never rolled while it lies on top" {
  tab = open_muted("/")
  lay_out(tab, "db d / d d / d d")
  play(tab, ["Fold over the back row", "Roll", "Fold over the left column"])
  tab.click("Row C, square 2: dough")
  for _ in 0..2 {
    expect slices(tab) == "dbd d / d db" and moves(tab) == "1 move"
    expect rolls(tab) == "3 of 3 rolls left" and tab.is_disabled("Redo")
    tab.reload()
  }
}

test "the bench says how many moves a new filling has cost" {
  (count, what) = each(
    (1, "a roll was"),
    (2, "a roll and the move after it were"),
    (3, "a roll and the 2 moves after it were"),
  )
  tab = open_muted("/?kitchen")
  play(tab, ["Roll", "Fold over the back row", "Fold over the left column"][..count])
  tab.click("Row A, square 1: dough")
  expect advice_of(tab) == "The new filling would stick to the pin, so {what} dropped."
  expect tab.count(css(".refused")) == 1 and moves(tab) == "0 moves"
}

test "the notice of a dropped roll outlasts more presses of squares, until work goes on" {
  tab = open_muted("/")
  lay_out(tab, "db d / d d / d d")
  play(tab, ["Fold over the back row", "Roll", "Row B, square 2: dough"])
  expect moves(tab) == "2 moves" and tab.count(css(".refused")) == 0
  for was in ["dough", "butter", "chocolate", "almond paste"] {
    tab.click("Row C, square 1: {was}")
    expect advice_of(tab).ends_with("so a roll was dropped.") and moves(tab) == "1 move"
  }

  play(tab, [each("Roll", "Undo", "4 squares long")])
  expect advice_of(tab).starts_with("Fold, trim and roll") and tab.count(css(".refused")) == 0
}

test "a refusal takes the place of the notice, and the next press of a square clears both" {
  tab = open_muted("/")
  lay_out(tab, "d d / d d / d d")
  play(tab, [radio(2), "Roll", "Trim", "Trim off the back row"])
  expect tab.is_checked(radio(0))
  tab.click(square(0, 0))
  expect moves(tab) == "0 moves" and tab.is_checked(radio(2))
  expect advice_of(tab).ends_with("so a roll and the move after it were dropped.")
  tab.click("Roll")
  expect advice_of(tab)
    == "That filling would stick to the pin. Cover it or trim it off before you roll."
  tab.click(square(0, 0))
  expect slices(tab) == "dc d / d d / d d"
  expect advice_of(tab) == "Pull the spare part away, or press the arrow that points to it."
}

// The fold's overhang turns row A's last square upside down, and the second fold turns it up again.
test "a new filling that only a later roll would meet keeps the earlier roll" {
  tab = open_muted("/?kitchen")
  play(tab, ["Fold over the right 2 columns", "Roll", "Fold over the back row", "Roll"])
  tab.click("Row A, square 3: dough")
  expect slices(tab) == "db db d d" and moves(tab) == "3 moves"
  expect rolls(tab) == "2 of 3 rolls left" and advice_of(tab).ends_with("a roll was dropped.")
}

test "changing a filling keeps the chosen row, the name and the focus" {
  tab = open_muted("/")
  lay_out(tab, "db dc d / da d dc")
  play(tab, ["Fold over the left column", radio(1)])
  tab.type(name_field, "Twist")
  play(tab, ["Trim", "Trim off the right column", "Undo"])
  tab.press_in("Row B, square 2: dough", "enter")
  expect tab.is_focused("Row B, square 2: butter")
  expect slices(tab) == "dcbd d / dbad dc" and moves(tab) == "1 move" and tab.is_disabled("Redo")
  expect tab.is_checked(radio(1)) and tab.value(name_field) == "Twist"
}

test "a change of filling gives a new link and par, and leaves the last order as it was" {
  set_time_limit(120s)
  tab = open_muted("/")
  lay_out(tab, hardest_sheet)
  play(tab, hardest_moves)
  tab.type(name_field, "First")
  finish(tab)
  expect finding(tab) == "Par is 5."
  tab.click("Close")

  row = "dadabd dadabd dad dad dabdabd dabdabd"
  tab.click("Row A, square 5: chocolate")
  expect tab.is_visible("Row A, square 5: almond paste")
  play(tab, ["Roll"])
  expect advice_of(tab).starts_with("A home-made order can't take more than 5 moves.")
  expect moves(tab) == "5 moves" and slices(tab) == row
  tab.type(name_field, "Second")
  finish(tab)
  expect finding(tab) == "Par is 4. It can be done in fewer moves than the 5 that you made."
  expect tab.value("Link").contains("?sheet=da-da-da-db-da_db-da-da-da-db_da-db-db-da-db&")
  tab.click("Close")

  expect listed(tab)
    == ["Second | {row} |  | Par 4", "First | dadabd dadabd dad dad dabdcbd dabdcbd |  | Par 5"]
  play(tab, ["Order book", css(".home-made li:nth-child(2) a")])
  expect name_on_card(tab) == "First" and par_on_card(tab) == "Par 5"
  expect inside(tab) == hardest_sheet
}

test "it's the new first sheet that mustn't have the slice" {
  tab = open_muted("/")
  lay_out(tab, "da d / d d")
  play(tab, ["Fold over the back row", "Row A, square 1: almond paste"])
  expect tab.is_visible("Row A, square 1: dough") and moves(tab) == "1 move"
  expect slices(tab) == "d d"
  finish(tab)
  expect tab.has_text(css(".objection"), "The first sheet already has that slice")
  tab.click("Row A, square 1: dough")
  expect slices(tab) == "dbd d" and tab.count(css(".objection")) == 0
  finish(tab)
  expect finding(tab) == "Par is 1."
}

test "changing a filling touches no order, score or half-made pastry" {
  tab = open_muted("/")
  lay_out(tab, rye_sheet)
  play(tab, rye_moves)
  finish(tab)
  play(tab, ["Play it"] + rye_moves)
  bake(tab)
  play(tab, ["Try again", "Fold over the back row", "Make an order"])
  keys = ["home-made", "scores", "drafts"]
  before = keys.map(key => tab.stored(:local, key))
  expect before.all(it => it is not none)

  tab.click("Row A, square 1: butter")
  expect slices(tab) == "dcd dcd dcd dcd dad dad"
  expect keys.map(key => tab.stored(:local, key)) == before
  follow(tab, rye_link)
  expect inside(tab) == "dbd dcd dad / d d d" and best_on_card(tab) == "★★☆ Best 3 moves"
}

// The rest plays random sessions in the kitchen and on a model, and compares them after every step.

// A move is its button's label. `lists` has all that Undo and Redo can reach, and `at` is the list
// of moves that's on the bench.
data Model { first: Pastry, lists: List<List<Text>> = [[]], at: Int = 0, dropped: Int = 0 }

fn Model.made(self) -> List<Text> { @lists[@at] }

// Returns none if one of the moves is refused.
fn Model.after(self, labels: [Text]) -> Pastry? {
  var pastry = @first
  for label in labels {
    pastry = (try pastry.choices().first_where(it => it.label == label)).makes
  }

  pastry
}

fn Model.now(self) -> Pastry { @after(@made()) else panic("a move was refused") }

fn Model.go_to(edit self, labels: [Text]) {
  @at += 1
  @lists.truncate(@at)
  @lists.push(labels.list())
}

fn Model.make_again(edit self) {
  made = @made()
  @lists = List.filled_by(made.size + 1, n => made[..n].list()).filter(it => @after(it) is not none)
  @at = @lists.size - 1
}

table next_filling(stack: Str) -> Str {
  "d"  => "db"
  "db" => "dc"
  "dc" => "da"
  else => "d"
}

fn press_square(tab: BrowserTab, edit model: Model, edit rng: Rng) {
  (x, y) = (rng.below(model.first.rows[0].size), rng.below(model.first.rows.size))
  tab.click(square(x, y))
  made = model.made().size
  model.first.rows[y][x] = "{next_filling(model.first.rows[y][x])}"
  model.make_again()
  model.dropped += made - model.made().size
}

// A roll is made whenever it can be, half of the time, since that's what a filling can stop.
fn make_move(tab: BrowserTab, edit model: Model, edit rng: Rng) {
  labels = model.now().choices().map(it => it.label)
  label = if labels.has("Roll") and rng.below(2) == 0 { "Roll" } else { rng.choice(labels) else "" }
  if label.is_empty() or model.made().size == 5 { return }
  tab.click(if label.starts_with("Trim") { "Trim" } else { "Fold" })
  tab.click(label)
  model.go_to(model.made() + [label])
  model.dropped = 0
}

fn take_step(tab: BrowserTab, edit model: Model, edit rng: Rng) {
  match rng.below(20) {
    0..=6 => return press_square(tab, edit model, edit rng)
    7..=13 => return make_move(tab, edit model, edit rng)
    14..=15 if model.at > 0 => {
      tab.click("Undo")
      model.at -= 1
    }
    16..=17 if model.at + 1 < model.lists.size => {
      tab.click("Redo")
      model.at += 1
    }
    18 if model.made().size > 0 => {
      tab.click("Start over")
      model.go_to([])
    }
    else => {
      tab.reload()
      model.make_again()
    }
  }

  model.dropped = 0
}

fn expect_same(tab: BrowserTab, model: Model) {
  expect slices(tab) == model.now().inside()
  expect moves(tab) == model.made().size.with_noun("move", "moves")
  expect rolls(tab) == "{3 - model.now().rolls} of 3 rolls left"
  expect tab.is_enabled("Undo") == (model.at > 0)
  expect tab.is_enabled("Redo") == (model.at + 1 < model.lists.size)
  expect advice_of(tab).ends_with("dropped.") == (model.dropped > 0)
  if model.dropped > 2 {
    expect advice_of(tab).contains("the {model.dropped - 1} moves after")
  }
}

test "the kitchen agrees with a plain model as fillings are changed" {
  set_time_limit(300s)
  seed = each(0..6)
  first = ["d d / d d", "db d d / d d d / d d d", "d d d d d / d d d d d / d d d d d"][seed % 3]
  tab = open_muted("/")
  lay_out(tab, first)
  var rng = random.new(seed), model = Model { first: pastry_of(first) }
  for _ in 0..40 {
    take_step(tab, edit model, edit rng)
    expect_same(tab, model)
  }
}
