// Turns the movement of a pointer over the cloths into whole rubs.
import ./art/cloths
import ./art/layout { Point }
import ./rules/game { Cloth }

const distance_per_rub = 55.0

// The wool is the left half of the picture, and the plastic is the right.
pub fn cloth_under(point: Point) -> Cloth? {
  if not (0.0 <= point.x <= cloths.width and 0.0 <= point.y <= cloths.height) { return none }
  if point.x < cloths.middle.x { :wool } else { :plastic }
}

// A stroke keeps to the first cloth that it rubs, so straying over the other doesn't undo its work.
// While it goes straight it may only be carrying the balloon to a rug, so its rubs are `withheld`
// until it turns back or ends on a cloth.
pub type Stroke {
  pub readonly pointer: Int,
  pub readonly at: Point,
  start: Point,
  length: F64 = 0.0,
  toward_next_rub: F64 = 0.0,
  cloth: Cloth? = none,
  withheld: List<Cloth> = [],
}

pub fn Stroke.new(pointer: Int, start: Point) -> Stroke { Stroke { pointer, at: start, start } }

// Returns the rubs that this move completes. The count starts over on leaving a cloth.
pub fn Stroke.move_to(edit self, point: Point) -> List<Cloth> {
  distance = (point - @at).length()
  is_same_cloth = cloth_under(point) == cloth_under(@at)
  @toward_next_rub = if is_same_cloth { @toward_next_rub + distance } else { 0.0 }
  @length += distance
  @at = point
  cloth = cloth_under(point) else {
    @withheld.clear()
    return []
  }

  if (@cloth else cloth) != cloth { return [] }
  while @toward_next_rub >= distance_per_rub {
    @toward_next_rub -= distance_per_rub
    @cloth = cloth
    @withheld.push(cloth)
  }

  if @has_turned_back() { replace(edit @withheld, []) } else { [] }
}

// No hand goes quite straight, so a detour that's shorter than a rub doesn't count.
fn Stroke.has_turned_back(self) -> Bool { @length - (@at - @start).length() >= distance_per_rub }

// A tap is too short for a rub, but it counts as one, so that it doesn't seem to be ignored.
pub fn Stroke.rubs_on_release(self) -> List<Cloth> {
  cloth = cloth_under(@at) else return []
  if @cloth is none { [cloth] } else { @withheld }
}
