import browser
import ../art/brush { Pen, fresh_pen }

// Redraws a canvas on every frame. `draw` is given the time in seconds, which stands still for
// someone who has asked for less motion.
pub fn animate(canvas: HTMLCanvasElement, width: F64, height: F64, draw: fn(Pen, F64)) {
  var time = 0.0
  loop {
    if fresh_pen(canvas, width, height) is some(pen) { draw(pen, time) }
    now = await Window.next_frame()
    if not wants_less_motion() { time = now / 1000.0 }
  }
}

fn wants_less_motion() -> Bool { Window.matches_media("(prefers-reduced-motion: reduce)") }
