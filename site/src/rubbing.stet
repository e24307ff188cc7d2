// Turns the movement of a pointer over the cloths into whole rubs.
import ./art/cloths
import ./art/layout { Point }
import ./rules/game { Cloth }

const distance_per_rub = 55.0

// The wool is the left half of the picture, and the plastic is the right.
pub fn cloth_under(point: Point) -> Cloth? {
  if not (0.0 <= point.x <= cloths.width and 0.0 <= point.y <= cloths.height) { return none }
  if point.x < cloths.middle.x { :wool } else { :plastic }
}

pub data Stroke { pointer: Int, at: Point, distance: F64 = 0.0, has_rubbed: Bool = false }

// Returns the rubs that this move completes. The count starts over on leaving a cloth.
pub fn Stroke.move_to(edit self, point: Point) -> List<Cloth> {
  is_same_cloth = cloth_under(point) == cloth_under(@at)
  @distance = if is_same_cloth { @distance + (point - @at).length() } else { 0.0 }
  @at = point
  cloth = cloth_under(point) else return []

  var rubs = List<Cloth>()
  while @distance >= distance_per_rub {
    @distance -= distance_per_rub
    @has_rubbed = true
    rubs.push(cloth)
  }

  rubs
}
