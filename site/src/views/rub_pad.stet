// The card on which the player rubs the balloon, by dragging it or with a button.
import browser
import icons { Icon }
import ../art/brush { Pen }
import ../art/cloths
import ../art/layout { Point }
import ../play
import ../rubbing { Stroke }
import ../rules/game { Cloth }
import ../words { signed }
import ./animation { animate }
import ./board

fn point_of(event: PointerEvent) -> Point {
  Point { x: event.x, y: event.y } * (cloths.width / event.width)
}

pub view RubPad() {
  var stroke: Stroke? = none

  // A drag belongs to the pointer that began it.
  fn is_stray(event: PointerEvent) -> Bool {
    @stroke is some(current) and current.pointer != event.id
  }

  fn begin(event: PointerEvent) {
    if event.button == 0 and not is_stray(event) {
      @stroke = Stroke(event.id, point_of(event), play.attempt.balloon_charge)
    }
  }

  fn follow(event: PointerEvent) {
    var current = @stroke else return
    if is_stray(event) { return }

    // A move can bring a dozen rubs at once, and as many squeaks would be loud.
    for i, cloth in current.move_to(point_of(event), play.attempt.balloon_charge) {
      play.rub(cloth, is_silent: i > 0)
    }

    @stroke = current
    board.aim(event)
  }

  fn finish(event: PointerEvent) {
    current = @stroke else return
    if is_stray(event) { return }
    for cloth in current.rubs_on_release() { play.rub(cloth) }
    if board.square_of(event) is some(square) { play.place(square) }
    let_go()
  }

  fn let_go() {
    @stroke = none
    board.stop_aiming()
  }

  fn draw(pen: Pen, time: F64) {
    cloths.draw_cloths(pen)
    cloths.draw_held_balloon(pen, @stroke?.at else cloths.middle, play.balloon_charge, time)
  }

  <section class="pad panel">
    <canvas
      id="cloths"
      role="img"
      aria-label="Your balloon has a charge of {signed(play.balloon_charge)}"
      on.mount={await animate(element, cloths.width, cloths.height, (pen, time) => draw(pen, time))}
      on.pointerdown={begin(event)}
      on.pointermove={follow(event)}
      on.pointerup={finish(event)}
      on.pointercancel={if not is_stray(event) { let_go() }}
    ></canvas>
    <div class="buttons">
      for cloth in Cloth.all {
        <button on.click={play.rub(cloth)}>
          <Icon name={if cloth.gives < 0 { icons.minus } else { icons.plus }}/>
          "Rub on {cloth.label}"
        </button>
      }
    </div>
  </section>
}
