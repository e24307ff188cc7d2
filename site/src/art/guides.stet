// Marks on the floor that help the player to plan.
import browser
import ../rules/floor { Floor }
import ../rules/forces { force_on }
import ../rules/grid { Area, Square, columns, rows }
import ../rules/things { Thing }
import ./brush { Pen, at, box, dot, gold, outline, shape }
import ./charges { charge_color, draw_badge }
import ./layout { center_of, corner_of, size_of, square_size }

// Tints each square on which `source` would be felt, more deeply where it's stronger.
pub fn draw_reach(pen: Pen, source: Thing, floor: Floor) {
  for y in 0..rows {
    for x in 0..columns {
      area = Area { x, y }
      force = force_on(Thing { kind: :scrap, area }, source)
      strength = force.x.abs() + force.y.abs()
      if strength == 0 { continue }
      corner = corner_of(area)

      // A smaller tile leaves the rug showing round it.
      inset = if floor.has_rug_at(Square { x, y }) { 13.0 } else { 4.0 }
      at(pen, corner.x, corner.y, () => {
        tile = square_size - 2.0 * inset
        box(pen, inset, inset, tile, tile, "white", radius: 12.0)
        pen.global_alpha = 0.15 + 0.025 * F64(strength)
        box(pen, inset, inset, tile, tile, charge_color(source.charge), radius: 12.0)
      })
    }
  }
}

// Puts an arrow ahead of each thing that moves between these two positions.
pub fn draw_arrows(pen: Pen, from: [Thing], to: [Thing], time: F64) {
  for i, thing in from {
    if thing.area == to[i].area { continue }
    (center, size) = (center_of(thing.area), size_of(thing.area))
    heading = (center_of(to[i].area) - center) / square_size
    at(pen, center.x + heading.x * size.x / 2.0, center.y + heading.y * size.y / 2.0, () => {
      pen.rotate(heading.y.atan2(heading.x))
      pen.translate(3.0 * (time * 6.0).sin(), 0)
      shape(pen, "M-7 -6H8V-14L24 0L8 14V6H-7Z", gold)
    })
  }
}

pub fn draw_hint(pen: Pen, square: Square, charge: Int, time: F64) {
  center = center_of(square.area())
  radius = 31.0 + 3.0 * (time * 5.0).sin()
  dot(pen, center.x, center.y, radius, "#ffcf3f55")
  outline(pen, color: gold, width: 5.0)
  draw_badge(pen, center.x, center.y, charge)
}
