// How hard, and which way, charged things push and pull.
import ./things { Thing }

// A positive x is to the right, and a positive y is toward the front of the room.
pub data Force { x: Int = 0, y: Int = 0 }

// A charge of n reaches n squares. It's felt with a strength of n on the next square, and with one
// less on each square after that.
pub fn strength_at(charge: Int, distance: Int) -> Int { max(0, charge.abs() - distance + 1) }

pub fn force_on(thing: Thing, source: Thing) -> Force {
  spec right = thing.area.right_of(source.area)
  spec down = thing.area.below(source.area)
  spec is_felt = (right == 0) != (down == 0) and right.abs() + down.abs() <= source.charge.abs()
  spec outward = result.x * right + result.y * down

  // Like charges repel, while opposite or uncharged things are attracted.
  claim if is_felt and thing.charge * source.charge > 0 { outward > 0 }
  claim if is_felt and thing.charge * source.charge <= 0 { outward < 0 }

  // A force acts only along a row or a column, and only within reach.
  claim (right != 0 or result.x == 0) and (down != 0 or result.y == 0)
  claim if not is_felt { result == Force {} }

  // It has the source's whole charge on the next square, and one less on each after that.
  claim if is_felt {
    result.x.abs() + result.y.abs() == source.charge.abs() - (right.abs() + down.abs() - 1)
  }

  dx = thing.area.right_of(source.area)
  dy = thing.area.below(source.area)
  if dx != 0 and dy != 0 { return Force {} }
  strength = strength_at(source.charge, dx.abs() + dy.abs())
  away = if thing.charge.sign() == source.charge.sign() { strength } else { -strength }
  Force { x: dx.sign() * away, y: dy.sign() * away }
}

// `things` may include `thing`, which exerts no force on itself.
pub fn net_force(thing: Thing, things: [Thing]) -> Force {
  // Forces add up, and nothing screens one.
  claim result.x == things.sum(source => force_on(thing, source).x)
  claim result.y == things.sum(source => force_on(thing, source).y)

  Force {
    x: things.sum(source => force_on(thing, source).x),
    y: things.sum(source => force_on(thing, source).y),
  }
}
