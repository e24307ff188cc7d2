// Turns the movement of a pointer over the cloths into whole rubs.
import ./art/cloths
import ./art/layout { Point }
import ./rules/game { Cloth }

const distance_per_rub = 55.0

// The wool is the left half of the picture, and the plastic is the right.
pub fn cloth_under(point: Point) -> Cloth? {
  if not (0.0 <= point.x <= cloths.width and 0.0 <= point.y <= cloths.height) { return none }
  if point.x < cloths.middle.x { :wool } else { :plastic }
}

// A stroke keeps to the first cloth that it rubs, so straying over the other doesn't undo its work.
pub data Stroke { pointer: Int, at: Point, distance: F64 = 0.0, cloth: Cloth? = none }

// Returns the rubs that this move completes. The count starts over on leaving a cloth.
pub fn Stroke.move_to(edit self, point: Point) -> List<Cloth> {
  is_same_cloth = cloth_under(point) == cloth_under(@at)
  @distance = if is_same_cloth { @distance + (point - @at).length() } else { 0.0 }
  @at = point
  cloth = cloth_under(point) else return []
  if (@cloth else cloth) != cloth { return [] }

  var rubs = List<Cloth>()
  while @distance >= distance_per_rub {
    @distance -= distance_per_rub
    @cloth = cloth
    rubs.push(cloth)
  }

  rubs
}
