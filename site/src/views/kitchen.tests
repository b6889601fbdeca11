// Plays random sessions in the kitchen and on a model, and compares them after every step.
import random { Rng }
import test_tabs { BrowserTab }
import ../helpers { advice_of, lay_out, moves, open_muted, rolls, slices, square }
import ../rules/plain { Pastry, pastry_of }

with test_tabs

// A move is its button's label. `lists` has all that Undo and Redo can reach, and `at` is the list
// of moves that's on the bench.
data Model { first: Pastry, lists: List<List<Text>> = [[]], at: Int = 0, dropped: Int = 0 }

fn Model.made(self) -> List<Text> { @lists[@at] }

// Returns none if one of the moves is refused.
fn Model.after(self, labels: [Text]) -> Pastry? {
  var pastry = @first
  for label in labels {
    pastry = (try pastry.choices().first_where(it => it.label == label)).makes
  }

  pastry
}

fn Model.now(self) -> Pastry { @after(@made()) else panic("a move was refused") }

fn Model.go_to(edit self, labels: [Text]) {
  @at += 1
  @lists.truncate(@at)
  @lists.push(labels.list())
}

fn Model.make_again(edit self) {
  made = @made()
  @lists = List.filled_by(made.size + 1, n => made[..n].list()).filter(it => @after(it) is not none)
  @at = @lists.size - 1
}

table next_filling(stack: Str) -> Str {
  "d"  => "db"
  "db" => "dc"
  "dc" => "da"
  else => "d"
}

fn press_square(tab: BrowserTab, edit model: Model, edit rng: Rng) {
  (x, y) = (rng.below(model.first.rows[0].size), rng.below(model.first.rows.size))
  tab.click(square(x, y))
  made = model.made().size
  model.first.rows[y][x] = "{next_filling(model.first.rows[y][x])}"
  model.make_again()
  model.dropped += made - model.made().size
}

// A roll is made whenever it can be, half of the time, since that's what a filling can stop.
fn make_move(tab: BrowserTab, edit model: Model, edit rng: Rng) {
  labels = model.now().choices().map(it => it.label)
  label = if labels.has("Roll") and rng.below(2) == 0 { "Roll" } else { rng.choice(labels) else "" }
  if label.is_empty() or model.made().size == 5 { return }
  tab.click(if label.starts_with("Trim") { "Trim" } else { "Fold" })
  tab.click(label)
  model.go_to(model.made() + [label])
  model.dropped = 0
}

fn take_step(tab: BrowserTab, edit model: Model, edit rng: Rng) {
  match rng.below(20) {
    0..=6 => return press_square(tab, edit model, edit rng)
    7..=13 => return make_move(tab, edit model, edit rng)
    14..=15 if model.at > 0 => {
      tab.click("Undo")
      model.at -= 1
    }
    16..=17 if model.at + 1 < model.lists.size => {
      tab.click("Redo")
      model.at += 1
    }
    18 if model.made().size > 0 => {
      tab.click("Start over")
      model.go_to([])
    }
    else => {
      tab.reload()
      model.make_again()
    }
  }

  model.dropped = 0
}

fn expect_same(tab: BrowserTab, model: Model) {
  expect slices(tab) == model.now().inside()
  expect moves(tab) == model.made().size.with_noun("move", "moves")
  expect rolls(tab) == "{3 - model.now().rolls} of 3 rolls left"
  expect tab.is_enabled("Undo") == (model.at > 0)
  expect tab.is_enabled("Redo") == (model.at + 1 < model.lists.size)
  expect advice_of(tab).ends_with("dropped.") == (model.dropped > 0)
  if model.dropped > 2 {
    expect advice_of(tab).contains("the {model.dropped - 1} moves after")
  }
}

test "the kitchen agrees with a plain model as fillings are changed" {
  set_time_limit(300s)
  seed = each(0..6)
  first = ["d d / d d", "db d d / d d d / d d d", "d d d d d / d d d d d / d d d d d"][seed % 3]
  tab = open_muted("/")
  lay_out(tab, first)
  var rng = random.new(seed), model = Model { first: pastry_of(first) }
  for _ in 0..40 {
    take_step(tab, edit model, edit rng)
    expect_same(tab, model)
  }
}
