// The keyboard's shortcuts.
import widgets/shortcuts { Command }
import ./baker
import ./game
import ./hand
import ./oven

pub type Shortcut = fold | trim | roll | bake | hint | undo | redo

pub const commands: List<Command<Shortcut>> = [
  Command { id: Shortcut.fold, label: "Fold tool", keys: "f" },
  Command { id: Shortcut.trim, label: "Trim tool", keys: "t" },
  Command { id: Shortcut.roll, label: "Roll", keys: "r" },
  Command { id: Shortcut.bake, label: "Bake", keys: "b" },
  Command { id: Shortcut.hint, label: "Hint", keys: "h" },
  Command { id: Shortcut.undo, label: "Undo", keys: "mod+z" },
  Command { id: Shortcut.redo, label: "Redo", keys: "mod+shift+z" },
]

var listener = shortcuts.Listener()

pub fn press(event: KeyEvent) {
  // The sheet is out of reach once it's in the oven.
  if oven.serving is not none or game.is_idle { return }
  if event.key == "Escape" { hand.let_go() }
  shortcut = @listener.press(event, commands) else return
  if event.repeat and shortcut is not :undo | :redo { return }
  match shortcut {
    :fold => baker.choose(:fold)
    :trim => baker.choose(:trim)
    :roll => baker.play(:roll)
    :bake => oven.bake()
    :hint => baker.ask_for_hint()
    :undo => baker.undo()
    :redo => baker.redo()
  }
}
