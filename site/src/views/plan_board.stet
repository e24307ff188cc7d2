// The picture of a room that's being built, with a button over each square.
import browser
import extra/sortable/dragging
import ../art/brush { Pen }
import ../art/building { draw_frame, draw_piece }
import ../art/layout
import ../art/scene { draw_room }
import ../editor
import ../editor_words { describe_piece }
import ../rules/design { Design }
import ../rules/grid { Square, columns, rows, square_at }
import ../rules/pieces { Piece }
import ../rules/plan { Plan, carried }
import ./animation { animate }
import ./spot { Spot, square_at_pixel }

const allowed_color = "#1d9a6c"
const held_color = "#e69500"
const refused_color = "#dc3440"

// The square on which the tool's effect is previewed. A finger gets no preview, which would linger.
var pointed: Square? = none

// The one square at which Tab stops.
var cursor = Square { x: 0, y: 0 }

live room = editor.made?.room()

fn draw(pen: Pen, time: F64) {
  (some(made), some(shown)) = (editor.made, @room) else return
  draw_room(pen, shown, time)
  if (editor.held, editor.held_piece) is (some(from), some(piece)) {
    draw_frame(pen, piece.area(), held_color)
    if @pointed is some(to) and to != from {
      var rest = copy made.plan
      rest.remove(piece)
      draw_preview(pen, rest, carried(piece, from, to), to, shown.decor, time)
    }

    return
  }

  square = @pointed else return
  under = made.plan.piece_on(square)
  match editor.tool {
    :move => if under is some(piece) { draw_frame(pen, piece.area(), held_color) }
    :remove => if under is some(piece) { draw_frame(pen, piece.area(), refused_color) }
    :add(shape) => if under is none {
      draw_preview(pen, made.plan, editor.new_piece(shape, square), square, shown.decor, time)
    }
  }
}

// `piece` is none if it would be off the floor.
fn draw_preview(pen: Pen, plan: Plan, piece: Piece?, square: Square, decor: Int, time: F64) {
  ghost = piece else return draw_frame(pen, square.area(), refused_color)
  draw_frame(pen, ghost.area(), if fits(plan, ghost) { allowed_color } else { refused_color })
  pen.global_alpha = 0.6
  draw_piece(pen, ghost, decor, time)
  pen.global_alpha = 1.0
}

fn fits(take plan: Plan, piece: Piece) -> Bool {
  plan.add(piece) catch _ { return false }
  true
}

pub fn focused_square() -> Square? {
  if Window.find(".spot:focus", "").is_empty() { none } else { @cursor }
}

// If the focus is elsewhere, it comes back to where it last was on the floor.
pub fn move_focus(dx: Int, dy: Int) {
  if focused_square() is some(from) { @cursor = square_at(from.x + dx, from.y + dy) else from }
  @pointed = @cursor
  Window.focus_match(".spot", @cursor.y * columns + @cursor.x)
}

// A piece can be dragged with any tool.
pub view PlanBoard(made: Design) {
  var pressed: Square? = none

  // If a key flips the floor during a press, the piece that was pressed is no longer there to drag.
  var plan_at_press = Plan()

  // A press is a drag once it has left its square, and until then it may be an unsteady tap.
  var has_dragged = false

  live drag = dragging.drag<Square>(
    on.lift: lift(value),
    on.follow: follow(),
    on.drop: drop(),
    on.cancel: cancel(),
  )

  fn lift(square: Square) {
    @pressed = square
    follow()
  }

  // During a drag, only its own pointer says where the piece would go.
  fn point_to(square: Square?) {
    @pointed = if @drag.is_lifted { dragged_to() } else { square }
  }

  fn dragged_to() -> Square? { square_at_pixel(@drag.pointer.x, @drag.pointer.y) }

  fn follow() {
    @pointed = dragged_to()
    if not @has_dragged and @pressed is some(square) and @pointed != square {
      @has_dragged = true
      if made.plan == @plan_at_press { editor.pick_up(square) }
    }
  }

  fn drop() {
    if @has_dragged { editor.drop_on(@pointed) }
    @pointed = none
  }

  // A drag belongs to the pointer that began it, so another's press or click does nothing.
  fn press(square: Square, event: PointerEvent) {
    if @drag.is_pressed { return }
    @has_dragged = false
    @plan_at_press = made.plan
    if made.plan.piece_on(square) is not none { @drag.begin(square, event.handle, on_handle: true) }
  }

  // A drag that comes back to where it began ends with a click. Enter has no count of clicks.
  fn click(square: Square, event: PointerEvent) {
    if event.click_count == 0 or not (@has_dragged or @drag.is_pressed) { editor.use_tool(square) }
  }

  fn cancel() {
    editor.put_back()
    @pointed = none
  }

  pieces = made.plan.pieces.map(describe_piece)

  <div class="board" on.pointerleave={point_to(none)}>
    <canvas
      id="room"
      role="img"
      aria-label={if pieces.is_empty() { "an empty floor" } else { pieces.join("; ") }}
      on.mount={await animate(element, layout.width, layout.height, draw)}
    ></canvas>
    for y in 0..rows {
      for x in 0..columns {
        square = Square { x, y }
        piece = made.plan.piece_on(square)
        <Spot
          square={square}
          class.taken={piece is not none}
          aria-label="{square.name()}, {piece?.shape.label else "empty"}"
          tabindex={if square == @cursor { 0 } else { -1 }}
          on.focus={@cursor = square}
          on.blur={if @pointed == square { point_to(none) }}
          on.pointerenter={point_to(if event.touch { none } else { square })}
          on.pointerdown={press(square, event)}
          on.click={click(square, event)}
        />
      }
    }
  </div>
}
