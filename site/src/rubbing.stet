// Turns the movement of a pointer over the cloths into whole rubs.
import ./art/cloths
import ./art/layout { Point }
import ./rules/game { Cloth }
import ./rules/things { Charge }
import ./stretch { Stretch }

const distance_per_rub = 55.0

// The wool is the left half of the picture, and the plastic is the right.
pub fn cloth_under(point: Point) -> Cloth? {
  if not (0.0 <= point.x <= cloths.width and 0.0 <= point.y <= cloths.height) { return none }
  if point.x < cloths.middle.x { :wool } else { :plastic }
}

// A stroke keeps to the first cloth that it rubs, so straying over the other doesn't undo its work.
// While it goes straight it may only be carrying the balloon to a rug, so its rubs are `withheld`
// until it turns back or ends on a cloth. `charge_on_cloths` counts all of its other rubs.
pub type Stroke {
  pub readonly pointer: Int,
  pub readonly at: Point,
  start: Point,
  stretch: Stretch,
  charge_on_cloths: Charge,
  length: F64 = 0.0,
  toward_next_rub: F64 = 0.0,
  cloth: Cloth? = none,
  withheld: List<Cloth> = [],
}

pub fn Stroke.new(pointer: Int, start: Point, charge: Charge) -> Stroke {
  Stroke { pointer, at: start, start, stretch: Stretch(start, charge), charge_on_cloths: charge }
}

// Off the cloths, the last stretch was carrying. If the stroke comes back, it was rubbing after
// all.
fn Stroke.charge(self) -> Charge {
  if cloth_under(@at) is none { @stretch.charge_at_turn } else { @charge_on_cloths }
}

// Returns the rubs to give a balloon that has this charge. A rub is taken back by one on the other
// cloth, so the ledger accounts for that too.
pub fn Stroke.move_to(edit self, point: Point, charge: Charge) -> List<Cloth> {
  claim if cloth_under(@at) is none {
    charge + result.sum(cloth => cloth.gives) == @stretch.charge_at_turn
  }

  // A key or a button has changed the charge, and that isn't the stroke's to take back.
  if charge != @charge() {
    @stretch = Stretch(@at, charge)
    @charge_on_cloths = charge
  }

  from = @at
  completed = @rub_toward(point)
  @stretch.move_to(point)
  corrections = rubs_between(charge, @charge())
  for cloth in completed {
    // A full balloon takes no more.
    @charge_on_cloths = Charge.of(@charge_on_cloths + cloth.gives) else break
  }

  @stretch.note(from, point, @charge())
  corrections + completed
}

fn rubs_between(from: Int, to: Int) -> List<Cloth> {
  claim result.sum(cloth => cloth.gives) == to - from

  List.filled((to - from).abs(), if to < from { Cloth.wool } else { Cloth.plastic })
}

// Returns the rubs that this move completes. The count starts over on leaving a cloth.
fn Stroke.rub_toward(edit self, point: Point) -> List<Cloth> {
  claim if cloth_under(@at) is none { result.is_empty() }

  distance = (point - @at).length()
  is_same_cloth = cloth_under(point) == cloth_under(@at)
  @toward_next_rub = if is_same_cloth { @toward_next_rub + distance } else { 0.0 }
  @length += distance
  @at = point
  cloth = cloth_under(point) else {
    @withheld.clear()
    return []
  }

  if (@cloth else cloth) != cloth { return [] }
  while @toward_next_rub >= distance_per_rub {
    @toward_next_rub -= distance_per_rub
    @cloth = cloth
    @withheld.push(cloth)
  }

  if @has_turned_back() { replace(edit @withheld, []) } else { [] }
}

// No hand goes quite straight, so a detour that's shorter than a rub doesn't count.
fn Stroke.has_turned_back(self) -> Bool { @length - (@at - @start).length() >= distance_per_rub }

// A tap is too short for a rub, but it counts as one, so that it doesn't seem to be ignored.
pub fn Stroke.rubs_on_release(self) -> List<Cloth> {
  cloth = cloth_under(@at) else return []
  if @cloth is none { [cloth] } else { @withheld }
}
