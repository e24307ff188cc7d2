// The whole picture of a room.
import ../rules/floor { Floor }
import ./brush { Pen }
import ./furnishings { draw_furniture }
import ./scenery { draw_floor, draw_rug, draw_wall }

// Draws the parts of a room that never move.
pub fn draw_setting(pen: Pen, floor: Floor, room_index: Int, time: F64) {
  draw_wall(pen, room_index, time)
  draw_floor(pen)
  for rug in floor.rugs { draw_rug(pen, rug) }
  for piece in floor.furniture { draw_furniture(pen, piece, time) }
}
