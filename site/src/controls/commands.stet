// The page's keyboard shortcuts.
import widgets/shortcuts { Command }
import ../state/board
import ../state/drill
import ../state/tools { Tool }

pub type Shortcut = pick(Tool) | undo | redo | cancel

pub live commands = Tool.all.map(it => Command {
  id: Shortcut.pick(it),
  label: it.label,
  keys: it.keys,
})
  + [
    Command { id: Shortcut.undo, label: "Undo", keys: "mod+z" },
    Command { id: Shortcut.redo, label: "Redo", keys: "mod+shift+z" },
    Command { id: Shortcut.cancel, label: "Cancel a stroke, or end an accident", keys: "escape" },
  ]

var listener = shortcuts.Listener()

pub fn press(event: KeyEvent) {
  shortcut = @listener.press(event, @commands) else return
  match shortcut {
    :pick(tool) => tools.choose(tool)
    :undo => board.step_back()
    :redo => board.step_forward()
    :cancel => {
      board.cancel_stroke()
      drill.end()
    }
  }
}
