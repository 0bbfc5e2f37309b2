// The page's keyboard shortcuts.
import widgets/shortcuts { Command }
import ./calendar
import ./cases
import ./drafting
import ./painting { Brush }

pub type Action = pick(Brush) | step(days: Int) | undo | redo | cancel

pub const commands: List<Command<Action>> = [
  Command { id: :pick(:disturbed), label: "Paint disturbed", keys: "d" },
  Command { id: :pick(:quiet), label: "Paint quiet", keys: "q" },
  Command { id: :pick(:empty), label: "Paint empty", keys: "e" },
  Command { id: :pick(:eraser), label: "Erase paint", keys: "x" },
  Command { id: :step(-1), label: "The night before", keys: "," },
  Command { id: :step(1), label: "The night after", keys: "." },
  Command { id: :undo, label: "Undo", keys: "mod+z" },
  Command { id: :redo, label: "Redo", keys: "mod+shift+z" },
  Command { id: :cancel, label: "Cancel a stroke or a source", keys: "escape" },
]

var listener = shortcuts.Listener()

pub fn press(event: KeyEvent) {
  action = @listener.press(event, commands) else return
  match action {
    :pick(brush) => painting.pick(brush)
    :step(days) => calendar.step(days)
    :undo => cases.undo()
    :redo => cases.redo()
    :cancel => {
      painting.cancel()
      drafting.close()
    }
  }
}
