// The keyboard shortcuts.
import widgets/shortcuts { Command }
import ./game
import ./screen

pub type Action = end_month | undo | report | help

pub const commands: List<Command<Action>> = [
  Command { id: :end_month, label: "End the month", keys: "e" },
  Command { id: :undo, label: "Undo this month's last decision", keys: "mod+z" },
  Command { id: :report, label: "Open the annual chart", keys: "a" },
  Command { id: :help, label: "Show this help", keys: "?" },
]

pub fn run(action: Action) {
  match action {
    :end_month => screen.end_month()
    :undo => game.undo()
    :report => screen.open(:report)
    :help => screen.open(:help)
  }
}
