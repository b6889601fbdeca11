// Plays random sessions on the page and on a model, and compares them after every step.
import json
import random { Rng }
import test_tabs { BrowserTab, css }
import ../helpers { advice_of, bake, best_on_card, inside, moves, open_muted, rolls, total }
import ../rules/plain { Pastry, pastry_of }
import ../rules/scores { Scores }

with test_tabs

// These two are small, so that random play often fills them. Each has a par of 2.
table Puzzle | number: Int | letters: Str        | slice: Str {
  baton      | 3           | "d d d / dc da dc"  | "dcd dcd dad dad dcd dcd"
  kiss       | 5           | "da dc d / da dc d" | "dacd"
}

type Step =
  | move(pick: u8)
  | roll
  | dawdle
  | follow_hints
  | undo
  | redo
  | rewind
  | start_over
  | bake
  | reload
  | open(Puzzle)

data Position { pastry: Pastry, moves: Int = 0 }

// `positions` has all that Undo and Redo can reach, and `at` is the one on the bench.
// `set_aside` has the positions that led to each pastry that was left.
data Model {
  puzzle: Puzzle,
  positions: List<Position>,
  at: Int = 0,
  best: Map<Text, Size> = Map(),
  set_aside: Map<Puzzle, List<Position>> = Map(),
}

fn first_position(puzzle: Puzzle) -> Position { Position { pastry: pastry_of(puzzle.letters) } }

fn Model.new(puzzle: Puzzle) -> Model { Model { puzzle, positions: [first_position(puzzle)] } }

fn Model.now(self) -> Position { @positions[@at] }

fn Model.go_to(edit self, position: Position) {
  @at += 1
  @positions.truncate(@at)
  @positions.push(position)
}

// A move that isn't among the choices is refused, and changes nothing.
fn Model.make(edit self, label: Str) {
  choice = @now().pastry.choices().first_where(it => it.label == label) else return
  @go_to(Position { pastry: choice.makes, moves: @now().moves + 1 })
}

fn Model.begin(edit self, puzzle: Puzzle) {
  @set_aside[@puzzle] = @positions[@at - @now().moves..=@at].list()
  @puzzle = puzzle
  @positions = @set_aside.get(puzzle) else [first_position(puzzle)]
  @at = @positions.size - 1
}

fn take_step(tab: BrowserTab, edit model: Model, step: Step) {
  match step {
    :move(pick) => {
      choices = model.now().pastry.choices()
      if choices.size > 0 {
        make(tab, edit model, choices[Int(pick) % choices.size].label)
      }
    }
    :roll => make(tab, edit model, "Roll")
    :dawdle => dawdle(tab, edit model)
    :follow_hints => follow_hints(tab, edit model)
    :undo => if model.at > 0 {
      tab.click("Undo")
      model.at -= 1
    }
    :redo => if model.at + 1 < model.positions.size {
      tab.click("Redo")
      model.at += 1
    }
    :rewind => while model.at > 0 {
      take_step(tab, edit model, :undo)
      expect_same(tab, model)
    }
    :start_over => if model.now().moves > 0 {
      tab.click("Start over")
      model.go_to(first_position(model.puzzle))
    }
    :bake => serve(tab, edit model)
    :reload => {
      tab.reload()
      model.begin(model.puzzle)
    }
    :open(puzzle) => {
      tab.click("Order book")
      tab.click(css(".orders li:nth-child({puzzle.number}) a"))
      if puzzle != model.puzzle { model.begin(puzzle) }
    }
  }
}

// Choosing a tool cuts the last move's animation short, so there's no need to wait for it.
fn make(tab: BrowserTab, edit model: Model, label: Str) {
  tab.click(if label.starts_with("Trim") { "Trim" } else { "Fold" })
  tab.click(label)
  model.make(label)
}

// Takes the long way round, which earns a poor score for a later one to improve on.
fn dawdle(tab: BrowserTab, edit model: Model) {
  for _ in 0..3 {
    ways = model.now().pastry.choices().filter_map(choice => {
      (try choice.makes.fewest_moves(model.puzzle.slice, 3), choice.label)
    })

    (_, longest) = ways.max() else return
    make(tab, edit model, longest)
  }
}

// Finishes the order and bakes it, if there's still a short way.
fn follow_hints(tab: BrowserTab, edit model: Model) {
  needed = model.now().pastry.fewest_moves(model.puzzle.slice, 4) else return
  for left in reverse 1..=needed {
    tab.click("Hint")
    expect advice_of(tab).contains(if left == 1 { "it's ready" } else { "in {left} moves" })
    model.make(tab.name_of(css(".hinted")))
    tab.click(css(".hinted"))
  }

  expect model.now().pastry.has_slice(model.puzzle.slice)
  serve(tab, edit model)
}

fn serve(tab: BrowserTab, edit model: Model) {
  (id, made) = (model.puzzle.name, model.now().moves)
  bake(tab)
  if not model.now().pastry.has_slice(model.puzzle.slice) {
    tab.click("Back to the bench")
    return
  }

  expect tab.is_visible("Served in {made} moves. Par is 2.")
  expect tab.count(css(".receipt .earned")) == stars_for(made)
  model.best[id] = min(made, model.best.get(id) else made)
  expect best_on_card(tab) == model.card()
  tab.click("Try again")
  model.go_to(first_position(model.puzzle))
}

table stars_for(made: Int) -> Int {
  2     => 3
  3..=4 => 2
  else  => 1
}

fn Model.card(self) -> Text {
  best = @best.get(@puzzle.name) else return ""
  "{"★".repeat(stars_for(best))}{"☆".repeat(3 - stars_for(best))} Best {best} moves"
}

fn expect_same(tab: BrowserTab, model: Model) {
  expect inside(tab) == model.now().pastry.inside()
  expect moves(tab) == model.now().moves.with_noun("move", "moves")
  expect rolls(tab) == "{3 - model.now().pastry.rolls} of 3 rolls left"
  expect tab.is_enabled("Undo") == (model.at > 0)
  expect tab.is_enabled("Redo") == (model.at + 1 < model.positions.size)
  expect tab.is_enabled("Start over") == (model.now().moves > 0)
  expect json.decode<Scores>(tab.stored(:local, "scores") else "\{}").best == model.best
  expect total(tab) == "★ {model.best.values().sum(it => stars_for(it))}/45"
  expect best_on_card(tab) == model.card()
}

// Steps that shorten the history are rare, so that it has time to grow.
fn random_step(edit rng: Rng) -> Step {
  match rng.below(30) {
    0..=5 => :move(u8(rng.below(256)))
    6..=7 => :roll
    8..=11 => :dawdle
    12..=14 => :undo
    15 => :rewind
    16..=19 => :redo
    20..=21 => :start_over
    22..=25 => :follow_hints
    26..=27 => :bake
    28 => :reload
    else => :open(Puzzle.all[rng.below(Puzzle.all.size)])
  }
}

// Reading the page back is slow, so this plays a few long sessions in place of hundreds of short
// ones. To search further, make the seed a parameter, and run it with --for.
test "the page agrees with a plain model through a long session" {
  set_time_limit(300s)
  seed = each(0..8)
  puzzle = Puzzle.all[seed % Puzzle.all.size]
  tab = open_muted("/?order={puzzle.name}")
  var rng = random.new(seed), model = Model(puzzle)
  for _ in 0..50 {
    take_step(tab, edit model, random_step(edit rng))
    expect_same(tab, model)
  }
}

test "however a pastry came about, and however it's left, it's there to come back to" {
  set_time_limit(120s)
  tab = open_muted("/?order=baton")
  var model = Model(:baton)
  last: List<Step> = each(
    [],
    [:undo],
    [:undo, :redo],
    [:undo, :move(0)],
    [:start_over],
    [:start_over, :undo],
    [:bake],
  )
  leave: List<Step> = each([:reload], [:open(:kiss), :move(1), :open(:baton)])
  first: List<Step> = [:move(1), :move(5)]
  for step in first + last + leave { take_step(tab, edit model, step) }
  expect_same(tab, model)
  take_step(tab, edit model, :rewind)
}
