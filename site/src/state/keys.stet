// The keyboard's shortcuts.
import widgets/shortcuts { Command, Listener }
import ./plan
import ./sailing

type Shortcut = undo | redo

const planning_commands: List<Command<Shortcut>> = [
  Command { id: :undo, label: "Undo", keys: "mod+z" },
  Command { id: :redo, label: "Redo", keys: "mod+shift+z" },
]

var listener = Listener()

pub fn press(event: KeyEvent) {
  // Undo would change the rig of a duck that's at sea.
  if sailing.is_launched { return }
  shortcut = @listener.press(event, planning_commands) else return
  match shortcut {
    :undo => plan.undo_change()
    :redo => plan.redo_change()
  }
}
