// The picture of a room that's being built, with a button over each square.
import browser
import ../art/brush { Pen }
import ../art/building { draw_frame, draw_piece }
import ../art/layout
import ../art/scene { draw_room }
import ../editor
import ../editor_words { describe_piece }
import ../rules/design { Design }
import ../rules/grid { Square, columns, rows, square_at }
import ../rules/pieces { Piece }
import ../rules/plan { Plan, carried }
import ./animation { animate }
import ./pointing { floor_gestures }
import ./spot { Spot }

const allowed_color = "#1d9a6c"
const held_color = "#e69500"
const refused_color = "#dc3440"

// The one square at which Tab stops.
var cursor = Square { x: 0, y: 0 }

live room = editor.made?.room()

fn draw(pen: Pen, time: F64) {
  (some(made), some(shown)) = (editor.made, @room) else return
  draw_room(pen, shown, time)
  if (editor.held, editor.held_piece) is (some(from), some(piece)) {
    draw_frame(pen, piece.area(), held_color)
    if pointing.pointed is some(to) and to != from {
      var rest = copy made.plan
      rest.remove(piece)
      draw_preview(pen, rest, carried(piece, from, to), to, shown.decor, time)
    }

    return
  }

  square = pointing.pointed else return
  under = made.plan.piece_on(square)
  match editor.tool {
    :move => if under is some(piece) { draw_frame(pen, piece.area(), held_color) }
    :remove => if under is some(piece) { draw_frame(pen, piece.area(), refused_color) }
    :add(shape) => if under is none {
      draw_preview(pen, made.plan, editor.new_piece(shape, square), square, shown.decor, time)
    }
  }
}

// `piece` is none if it would be off the floor.
fn draw_preview(pen: Pen, plan: Plan, piece: Piece?, square: Square, decor: Int, time: F64) {
  ghost = piece else return draw_frame(pen, square.area(), refused_color)
  draw_frame(pen, ghost.area(), if fits(plan, ghost) { allowed_color } else { refused_color })
  pen.global_alpha = 0.6
  draw_piece(pen, ghost, decor, time)
  pen.global_alpha = 1.0
}

fn fits(take plan: Plan, piece: Piece) -> Bool {
  plan.add(piece) catch _ { return false }
  true
}

pub fn focused_square() -> Square? {
  if Window.find(".spot:focus", "").is_empty() { none } else { @cursor }
}

// If the focus is elsewhere, it comes back to where it last was on the floor.
pub fn move_focus(dx: Int, dy: Int) {
  if focused_square() is some(from) { @cursor = square_at(from.x + dx, from.y + dy) else from }
  pointing.point_to(@cursor)
  Window.focus_match(".spot", @cursor.y * columns + @cursor.x)
}

pub view PlanBoard(made: Design) {
  live gestures = floor_gestures(made.plan)

  pieces = made.plan.pieces.map(describe_piece)

  <div class="board" on.pointerleave={@gestures.hover(none)}>
    <canvas
      id="room"
      role="img"
      aria-label={if pieces.is_empty() { "an empty floor" } else { pieces.join("; ") }}
      on.mount={await animate(element, layout.width, layout.height, draw)}
    ></canvas>
    for y in 0..rows {
      for x in 0..columns {
        square = Square { x, y }
        piece = made.plan.piece_on(square)
        <Spot
          square={square}
          class.taken={piece is not none}
          aria-label="{square.name()}, {piece?.shape.label else "empty"}"
          tabindex={if square == @cursor { 0 } else { -1 }}
          on.focus={@cursor = square}
          on.blur={if pointing.pointed == square { @gestures.hover(none) }}
          on.pointerenter={@gestures.hover(if event.touch { none } else { square })}
          on.pointerdown={@gestures.press(square, event)}
          on.click={@gestures.click(square, event)}
        />
      }
    }
  </div>
}
