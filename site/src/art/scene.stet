// The whole picture of a room.
import ../rules/floor { Floor }
import ../rules/rooms { Room }
import ../rules/things { Thing }
import ./brush { Pen }
import ./furnishings { draw_furniture }
import ./guides { draw_reach }
import ./scenery { draw_floor, draw_ring, draw_rug, draw_wall }
import ./sprites { draw_sprites, sprites_at_rest }

// Draws the parts of a room that never move, with the reach of `source` marked on the floor.
pub fn draw_setting(pen: Pen, floor: Floor, decor: Int, time: F64, source: Thing? = none) {
  draw_wall(pen, decor, time)
  draw_floor(pen)
  for rug in floor.rugs { draw_rug(pen, rug) }
  if source is some(thing) { draw_reach(pen, thing, floor) }
  for square in floor.rug_squares() { draw_ring(pen, square) }
  for furniture in floor.furniture { draw_furniture(pen, furniture, time) }
}

// Draws a room as it is before anything has been played.
pub fn draw_room(pen: Pen, room: Room, time: F64) {
  draw_setting(pen, room.floor, room.decor, time)
  draw_sprites(pen, sprites_at_rest(room.floor.things), room.decor, room.goal, time)
}
