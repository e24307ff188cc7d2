// The stretch of a drag since its last turn back, and the charge that the balloon showed there.
import ./art/layout { Point }
import ./rules/things { Charge }

// No hand is quite steady, so a turn counts only once it has gone this far.
const wobble = 10.0

// This is a little under a right angle, so that rubbing from side to side and then going straight
// up is a turn.
const turn_degrees = 80.0

// `tip` is as far as the stretch has got, which is where the next turn will have been made.
pub type Stretch {
  turn: Point,
  pub readonly charge_at_turn: Charge,
  tip: Point,
  charge_at_tip: Charge,
}

pub fn Stretch.new(start: Point, charge: Charge) -> Stretch {
  Stretch { turn: start, charge_at_turn: charge, tip: start, charge_at_tip: charge }
}

pub fn Stretch.move_to(edit self, point: Point) {
  (heading, onward) = (@tip - @turn, point - @tip)
  least_advance = heading.length() * onward.length() * turn_degrees.to_radians().cos()
  if heading.x * onward.x + heading.y * onward.y < least_advance {
    if onward.length() < wobble { return }
    @turn = @tip
    @charge_at_turn = @charge_at_tip
  }

  @tip = point
}

// Notes the charge that a move ended with, if it came to the tip or nearly. Any other move may be
// the start of a turn, so it's left out.
pub fn Stretch.note(edit self, from: Point, to: Point, charge: Charge) {
  if (to - @tip).length() < min((from - @tip).length(), wobble / 2.0) { @charge_at_tip = charge }
}
