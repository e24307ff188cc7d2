import ./grid { Area }
import ./things { Charge, Kind, Thing }

pub fn put(kind: Kind, x: Int, y: Int, charge: Charge = 0) -> Thing {
  Thing { kind, area: Area { x, y }, charge }
}
