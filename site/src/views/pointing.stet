// What a mouse or a finger does on the editor's floor.
import extra/sortable/dragging
import ../editor
import ../rules/grid { Square }
import ../rules/plan { Plan }
import ./spot { square_at_pixel }

// The square on which the tool's effect is previewed, and where a dragged piece would land. A
// finger that isn't dragging gets no preview, which would linger.
pub var pointed: Square? = none

pub fn point_to(square: Square?) { @pointed = square }

// What the latest press has turned out to be. Each begins as one of the first two, and only
// `on_piece` can become `dragged`. It then stays so, for the sake of the click that may follow.
type Press =
  // There's nothing to drag, so its click uses the tool.
  | on_bare_floor
  // It hasn't left its square, so it may be an unsteady tap, whose click uses the tool too.
  | on_piece(square: Square, plan_then: Plan)
  // It has left its square, and its click does nothing. The editor holds the piece until the drop,
  // unless a key puts it back first, and then the rest of the drag moves nothing.
  | dragged

// A piece can be dragged with any tool. `drag` follows the one pointer that pressed it, and until
// that lets go, another's press or click does nothing.
pub helper floor_gestures(plan: Plan) {
  var latest = Press.on_bare_floor

  live drag = dragging.drag<Square>(
    on.lift: follow(),
    on.follow: follow(),
    on.drop: drop(),
    on.cancel: cancel(),
  )

  pub fn press(square: Square, event: PointerEvent) {
    if @drag.is_pressed { return }
    if plan.piece_on(square) is none {
      @latest = :on_bare_floor
    } else {
      @latest = :on_piece(square, plan)
      @drag.begin(square, event.handle, on_handle: true)
    }
  }

  // Enter has no count of clicks, and always uses the tool.
  pub fn click(square: Square, event: PointerEvent) {
    is_tap = @latest is not :dragged and not @drag.is_pressed
    if is_tap or event.click_count == 0 { editor.use_tool(square) }
  }

  // During a drag, only its own pointer says where the piece would go.
  pub fn hover(square: Square?) {
    point_to(if @drag.is_lifted { under_drag() } else { square })
  }

  fn under_drag() -> Square? { square_at_pixel(@drag.pointer.x, @drag.pointer.y) }

  fn follow() {
    point_to(under_drag())
    if @latest is :on_piece(square, plan_then) and @pointed != square {
      // If a key has flipped the floor, the piece that was pressed is no longer there to drag.
      if plan == plan_then { editor.pick_up(square) }
      @latest = :dragged
    }
  }

  fn drop() {
    if @latest is :dragged { editor.drop_on(@pointed) }
    point_to(none)
  }

  fn cancel() {
    editor.put_back()
    point_to(none)
  }
}
