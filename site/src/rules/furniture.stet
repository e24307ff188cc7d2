// Furniture never holds a charge and doesn't screen one. It only gets in the way.
import ./grid { Area }
import ./things { Kind }

pub table Style | label: Str {
  party_table   | "table"
  sofa          | "sofa"
  present       | "present"
}

pub data Furniture { style: Style, area: Area }

// Whether the furniture leaves room for this kind of thing to be there.
pub fn has_room_for(kind: Kind, area: Area, furniture: [Furniture]) -> Bool {
  kind.floats or furniture.all(piece => not piece.area.overlaps(area))
}
