// Playing from the keyboard.
import widgets/shortcuts { Command }
import ./play
import ./views/board

pub type Action =
  | rub_wool
  | rub_plastic
  | previous_square
  | next_square
  | next_reach
  | undo
  | start_over
  | hint

// If this is a constant, the claims in app.stet get stuck on whether its keys are well formed.
pub live commands: List<Command<Action>> = [
  Command { id: :rub_wool, label: "Rub on wool", keys: "left" },
  Command { id: :rub_plastic, label: "Rub on plastic", keys: "right" },
  Command { id: :previous_square, label: "Previous square", keys: "up" },
  Command { id: :next_square, label: "Next square", keys: "down" },
  Command { id: :next_reach, label: "A thing's reach", keys: "t" },
  Command { id: :undo, label: "Undo", keys: "z" },
  Command { id: :start_over, label: "Start over", keys: "r" },
  Command { id: :hint, label: "Hint", keys: "h" },
]

var listener = shortcuts.Listener()

pub fn press(event: KeyEvent) {
  chosen = @listener.press(event, @commands) else return
  match chosen {
    :rub_wool => play.rub(:wool)
    :rub_plastic => play.rub(:plastic)
    :previous_square => board.move_focus(-1)
    :next_square => board.move_focus(1)
    :next_reach => board.show_next_reach()
    :undo => play.take_back()
    :start_over => play.start_over()
    :hint => play.ask_for_hint()
  }
}
