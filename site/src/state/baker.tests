// What a press does mustn't depend on what's being animated.
import test_tabs { BrowserTab, wait }
import ../helpers { inside, moves, open_muted }

with test_tabs

table Control | tool: Str | label: Str                  | makes: Str {
  fold        | "Fold"    | "Fold over the left column" | "dadcd dcd"
  trim        | "Trim"    | "Trim off the left column"  | "dad dcd"
  roll        | "Fold"    | "Roll"                      | "dcd dcd dad dad dcd dcd"
}

// The sheet is then "dcd dad dcd", on which each of those moves could be made twice.
fn open_covered(tool: Str) -> BrowserTab {
  tab = open_muted("/?order=baton")
  helpers.play(tab, ["Fold over the back row", tool])
  tab
}

type Gesture = double_click(gap: Duration) | hold(key: Text)

fn perform(tab: BrowserTab, gesture: Gesture, target: Str) {
  match gesture {
    :double_click(gap) => {
      tab.hover(target)
      for _ in 0..2 {
        tab.pointer_down()
        tab.pointer_up()
        wait(gap)
      }
    }
    :hold(key) => {
      tab.focus(target)
      tab.key_down(key)
      for _ in 0..8 {
        wait(250ms)
        tab.key_repeat(key)
      }

      tab.key_up(key)
    }
  }
}

test "one gesture makes one move, with or without animation" {
  set_time_limit(120s)
  control = each(Control.all)
  tab = open_covered(control.tool)
  tab.set_reduced_motion(each(false, true))

  var gestures: List<Gesture> = [
    :double_click(120ms),
    :double_click(400ms),
    :hold("enter"),
    :hold("space"),
  ]
  if control == :roll { gestures.push(:hold("r")) }
  for gesture in gestures {
    perform(tab, gesture, control.label)
    expect (gesture, inside(tab), moves(tab)) == (gesture, control.makes, "2 moves")
    helpers.play(tab, ["Undo"])
  }
}

test "Undo and Redo go on for as long as their keys are held" {
  tab = open_covered("Fold")
  helpers.play(tab, ["Roll", "Roll"])
  tab.key_down("ctrl")
  perform(tab, :hold("z"), "Roll")
  expect moves(tab) == "0 moves"
  tab.key_down("shift")
  perform(tab, :hold("z"), "Roll")
  expect moves(tab) == "3 moves"
}
