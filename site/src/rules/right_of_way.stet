// Who moves in a step, and where to, as README.md words it. None of this runs. motion.stet is
// proved to agree with it, so keep the two apart, or one slip would change both.
import ./forces { net_force }
import ./furniture { Furniture, has_room_for }
import ./grid { Area }
import ./things { Thing }

// One square along the stronger of the forces in its row and column. It's none in a tie, or at a
// wall.
pub spec fn ahead_of(thing: Thing, start: [Thing]) -> Area? {
  force = net_force(thing, start)
  if force.x > force.y.abs() { return thing.area.shifted(1, 0) }
  if -force.x > force.y.abs() { return thing.area.shifted(-1, 0) }
  if force.y > force.x.abs() { return thing.area.shifted(0, 1) }
  if -force.y > force.x.abs() { return thing.area.shifted(0, -1) }
  none
}

pub spec fn push_on(thing: Thing, start: [Thing]) -> Int {
  force = net_force(thing, start)
  max(force.x.abs(), force.y.abs())
}

// It's loose, it's being pushed, and the way is clear when the step begins.
pub spec fn is_free_to_move(thing: Thing, start: [Thing], furniture: [Furniture]) -> Bool {
  ahead = ahead_of(thing, start) else return false
  thing.kind.is_loose
    and has_room_for(thing.kind, ahead, furniture)
    and every other in start { other == thing or not other.area.overlaps(ahead) }
}

// Both are free to move, and there's a square that both need.
spec fn are_rivals(a: Thing, b: Thing, start: [Thing], furniture: [Furniture]) -> Bool {
  ahead_of_a = ahead_of(a, start) else return false
  ahead_of_b = ahead_of(b, start) else return false
  a != b
    and is_free_to_move(a, start, furniture)
    and is_free_to_move(b, start, furniture)
    and ahead_of_a.overlaps(ahead_of_b)
}

pub spec fn has_right_of_way(thing: Thing, start: [Thing], furniture: [Furniture]) -> Bool {
  is_free_to_move(thing, start, furniture) and every other in start {
    if are_rivals(thing, other, start, furniture) { push_on(thing, start) > push_on(other, start) }
  }
}
