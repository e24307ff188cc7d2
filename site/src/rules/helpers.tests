import ./grid { Area }
import ./things { Charge, Kind, Thing }

pub fn put(kind: Kind, x: Int, y: Int, charge: Charge = 0) -> Thing {
  Thing { kind, area: Area { x, y }, charge }
}

pub type Near = Int where 0 <= it < 5
pub type Crowd = List<(Kind, Near, Near, Charge)>

// Puts generated things close together, so that many of them touch.
pub fn crowded_corner(crowd: Crowd) -> List<Thing> {
  var things = List<Thing>()
  for (kind, x, y, charge) in crowd {
    thing = put(kind, x, y, charge: if kind == :radiator { 0 } else { charge })
    if things.all(other => other.area != thing.area) { things.push(thing) }
  }

  things
}
