// The things that can hold a charge.
import ./grid { Area }

pub const max_charge = 12

// Charge comes in whole units.
pub type Charge = Int where -max_charge <= it <= max_charge

// A loose thing slides when it's pushed, and one that floats can pass over furniture.
pub table Kind | label: Str      | is_loose: Bool | floats: Bool {
  scrap        | "paper scrap"   | true           | false
  ribbon       | "ribbon"        | true           | false
  balloon      | "stray balloon" | true           | true
  own_balloon  | "your balloon"  | false          | true
  guest        | "guest"         | false          | false
  cat          | "cat"           | false          | false
  radiator     | "radiator"      | false          | false
}

claim every kind: Kind { kind.is_loose == (kind is :scrap | :ribbon | :balloon) }
claim every kind: Kind { kind.floats == (kind is :balloon | :own_balloon) }

pub data Thing { kind: Kind, area: Area, charge: Charge = 0 } where kind != :radiator or charge == 0

pub fn total_charge(things: [Thing]) -> Int { things.sum(thing => thing.charge) }
