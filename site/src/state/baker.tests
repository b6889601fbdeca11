// What a press does mustn't depend on what's being animated.
import test_tabs { BrowserTab, css, wait }
import ../helpers { inside, moves, open_muted }
import ./keys

with test_tabs

// `midway` is a time at which the move is still being animated.
table Control | tool: Str | label: Str                  | midway: Duration | makes: Str {
  fold        | "Fold"    | "Fold over the left column" | 600ms            | "dadcd dcd"
  trim        | "Trim"    | "Trim off the left column"  | 300ms            | "dad dcd"
  roll        | "Fold"    | "Roll"                      | 600ms            | "dcd dcd dad dad dcd dcd"
}

// The sheet is then "dcd dad dcd", on which each of those moves could be made twice.
fn open_covered(tool: Str, browser: Str = "tab") -> BrowserTab {
  tab = open_muted("/?order=baton", browser: browser)
  helpers.play(tab, ["Fold over the back row", tool])
  tab
}

type Gesture = double_click(gap: Duration) | hold(key: Text)

fn perform(tab: BrowserTab, gesture: Gesture, target: Str) {
  match gesture {
    :double_click(gap) => {
      tab.hover(target)
      for _ in 0..2 {
        tab.pointer_down()
        tab.pointer_up()
        wait(gap)
      }
    }
    :hold(key) => {
      tab.focus(target)
      tab.key_down(key)
      for _ in 0..8 {
        wait(250ms)
        tab.key_repeat(key)
      }

      tab.key_up(key)
    }
  }
}

test "one gesture makes one move, with or without animation" {
  set_time_limit(120s)
  control = each(Control.all)
  tab = open_covered(control.tool)
  tab.set_reduced_motion(each(false, true))

  var gestures: List<Gesture> = [
    :double_click(120ms),
    :double_click(400ms),
    :hold("enter"),
    :hold("space"),
  ]
  if control == :roll { gestures.push(:hold("r")) }
  for gesture in gestures {
    perform(tab, gesture, control.label)
    expect (gesture, inside(tab), moves(tab)) == (gesture, control.makes, "2 moves")
    helpers.play(tab, ["Undo"])
  }
}

test "Undo and Redo go on for as long as their keys are held" {
  tab = open_covered("Fold")
  helpers.play(tab, ["Roll", "Roll"])
  tab.key_down("ctrl")
  perform(tab, :hold("z"), "Roll")
  expect moves(tab) == "0 moves"
  tab.key_down("shift")
  perform(tab, :hold("z"), "Roll")
  expect moves(tab) == "3 moves"
}

type Press = button(Text) | key(Text)

// All that shows once the dust has settled, if `press` comes this long after a move.
fn outcome(first: Control, delay: Duration, press: Press) -> Text {
  tab = open_covered(first.tool, browser: "after {delay}")
  tab.click(first.label)
  wait(delay)
  expect tab.is_visible(css(".handle")) == (delay > first.midway)
  match press {
    :button(label) => tab.click(label)
    :key(key) => tab.press(key)
  }

  if tab.is_visible("Skip") { tab.press("enter") }
  wait(1300ms)
  screen = tab.screen()
  tab.close()
  screen
}

test "every button and key does the same during a move's animation as after it" {
  set_time_limit(120s)
  first = each(Control.all)
  buttons = ["Fold", "Trim", "Roll", "Bake", "Hint", "Undo", "Start over"]
  press = each(
    buttons.map(it => Press.button(it))
      + keys.commands.map(it => Press.key(it.keys.replace("mod", "ctrl")))
  )
  expect outcome(first, first.midway, press) == outcome(first, 1300ms, press)
}
