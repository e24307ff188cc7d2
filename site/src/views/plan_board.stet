// The picture of a room that's being built, with a button over each square.
import browser
import ../art/brush { Pen }
import ../art/building { draw_frame, draw_piece }
import ../art/layout { corner_of, square_size }
import ../art/scene { draw_room }
import ../editor
import ../editor_words { describe_piece }
import ../rules/design { Design }
import ../rules/grid { Square, columns, rows }
import ../rules/pieces { Piece }
import ../rules/plan { Plan }
import ./animation { animate }

const allowed_color = "#1d9a6c"
const refused_color = "#dc3440"

// The square on which the tool's effect is previewed. A finger gets no preview, which would linger.
var pointed: Square? = none

live room = editor.made?.room()

fn draw(pen: Pen, time: F64) {
  (some(made), some(shown)) = (editor.made, @room) else return
  draw_room(pen, shown, time)
  square = @pointed else return
  under = made.plan.piece_on(square)
  match editor.tool {
    :remove => if under is some(piece) { draw_frame(pen, piece.area(), refused_color) }
    :add(shape) => if under is none {
      draw_preview(pen, made.plan, editor.new_piece(shape, square), square, shown.decor(), time)
    }
  }
}

// `piece` is none if it would be off the floor.
fn draw_preview(pen: Pen, plan: Plan, piece: Piece?, square: Square, decor: Int, time: F64) {
  ghost = piece else return draw_frame(pen, square.area(), refused_color)
  draw_frame(pen, ghost.area(), if fits(plan, ghost) { allowed_color } else { refused_color })
  pen.global_alpha = 0.6
  draw_piece(pen, ghost, decor, time)
  pen.global_alpha = 1.0
}

fn fits(take plan: Plan, piece: Piece) -> Bool {
  plan.add(piece) catch _ { return false }
  true
}

pub view PlanBoard(made: Design) {
  pieces = made.plan.pieces.map(describe_piece)

  <div class="board" on.pointerleave={@pointed = none}>
    <canvas
      id="room"
      role="img"
      aria-label={if pieces.is_empty() { "an empty floor" } else { pieces.join("; ") }}
      on.mount={await animate(element, layout.width, layout.height, draw)}
    ></canvas>
    for y in 0..rows {
      for x in 0..columns {
        <Cell square={Square { x, y }} piece={made.plan.piece_on(Square { x, y })}/>
      }
    }
  </div>
}

view Cell(square: Square, piece: Piece?) {
  corner = corner_of(square.area())

  <button
    class="spot"
    aria-label="{square.name()}, {piece?.shape.label else "empty"}"
    style.left="{100.0 * corner.x / layout.width}%"
    style.top="{100.0 * corner.y / layout.height}%"
    style.width="{100.0 * square_size / layout.width}%"
    on.pointerenter={@pointed = if event.touch { none } else { square }}
    on.click={editor.use_tool(square)}
  ></button>
}
