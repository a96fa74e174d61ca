// The keyboard's shortcuts.
import widgets/shortcuts { Command }
import ./map/drawing
import ./state/selection
import ./state/workspace

pub type Action = undo | redo | delete | cancel

pub live all: List<Command<Action>> = [
  Command { id: Action.undo, label: "Undo", keys: "mod+z" },
  Command { id: Action.redo, label: "Redo", keys: "mod+shift+z" },
  Command { id: Action.delete, label: "Delete the picked screen or arrow", keys: "delete" },
  Command { id: Action.cancel, label: "Cancel a drag, or finish editing", keys: "escape" },
]

pub fn run(chosen: Action) {
  was_dragging = drawing.grip is not none
  drawing.cancel()
  match chosen {
    :undo => workspace.undo_edit()
    :redo => workspace.redo_edit()
    :delete => selection.delete()
    :cancel => if not was_dragging { selection.pick(none) }
  }
}
