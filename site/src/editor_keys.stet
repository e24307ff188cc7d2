// Building from the keyboard. None of these but Escape is heard while a name is being typed.
import widgets/shortcuts { Command }
import ./editor
import ./views/plan_board

pub type Action =
  | left
  | right
  | up
  | down
  | next_tool
  | previous_tool
  | move
  | put_back
  | remove
  | flip
  | undo
  | try_it

pub live commands: List<Command<Action>> = [
  Command { id: :left, label: "Left", keys: "left" },
  Command { id: :right, label: "Right", keys: "right" },
  Command { id: :up, label: "Up", keys: "up" },
  Command { id: :down, label: "Down", keys: "down" },
  Command { id: :next_tool, label: "Next piece", keys: "n" },
  Command { id: :previous_tool, label: "Previous piece", keys: "p" },
  Command { id: :move, label: "Pick up, put down", keys: "m" },
  Command { id: :put_back, label: "Put back", keys: "escape" },
  Command { id: :remove, label: "Remove", keys: "delete" },
  Command { id: :remove, label: "Remove", keys: "backspace" },
  Command { id: :flip, label: "Flip", keys: "f" },
  Command { id: :undo, label: "Undo", keys: "z" },
  Command { id: :try_it, label: "Try it", keys: "t" },
]

var listener = shortcuts.Listener()

pub fn press(event: KeyEvent) {
  chosen = @listener.press(event, @commands) else return
  match chosen {
    :left => plan_board.move_focus(-1, 0)
    :right => plan_board.move_focus(1, 0)
    :up => plan_board.move_focus(0, -1)
    :down => plan_board.move_focus(0, 1)
    :next_tool => editor.step_tool(1)
    :previous_tool => editor.step_tool(-1)
    :move => if plan_board.focused_square() is some(square) {
      if editor.held is none { editor.pick_up(square) } else { editor.drop_on(square) }
    }
    :put_back => editor.put_back()
    :remove => if plan_board.focused_square() is some(square) { editor.remove_at(square) }
    :flip => editor.apply(:flip)
    :undo => editor.take_back()
    :try_it => editor.try_it()
  }
}
