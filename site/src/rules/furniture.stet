// Furniture never holds a charge and doesn't screen one. It only gets in the way.
import ./grid { Area }
import ./things { Kind }

pub table Style | label: Str {
  party_table   | "table"
  sofa          | "sofa"
  present       | "present"
}

pub data Furniture { style: Style, area: Area }

// Whether the furniture leaves room for this kind of thing to be there.
pub fn has_room_for(kind: Kind, area: Area, furniture: [Furniture]) -> Bool {
  spec is_on_furniture = any item in furniture { area.overlaps(item.area) }
  claim result == (kind is :balloon | :own_balloon or not is_on_furniture)

  kind.floats or furniture.all(item => not item.area.overlaps(area))
}
