// Single pieces, as they're drawn while a room is being built.
import browser
import ../rules/grid { Area, Square }
import ../rules/pieces { Piece }
import ./brush { Pen, box, outline }
import ./furnishings { draw_furniture }
import ./layout { center_of, corner_of, size_of }
import ./scenery { draw_ring, draw_rug }
import ./sprites { draw_sprites, sprites_at_rest }

pub const sample_width = 132.0
pub const sample_height = 96.0

pub fn draw_piece(pen: Pen, piece: Piece, decor: Int, time: F64) {
  if piece.thing() is some(thing) {
    draw_sprites(pen, sprites_at_rest([thing]), decor, 1, time)
  } else if piece.furniture() is some(furniture) {
    draw_furniture(pen, furniture, time)
  } else {
    draw_rug(pen, piece.area())
    draw_ring(pen, Square { x: piece.x, y: piece.y })
  }
}

// Draws the piece in the middle of its button, and smaller if it wouldn't fit.
pub fn draw_sample(pen: Pen, piece: Piece, decor: Int) {
  (center, size) = (center_of(piece.area()), size_of(piece.area()))
  scale = min(1.05, min(sample_width / size.x, sample_height / size.y))
  pen.translate(sample_width / 2.0, sample_height / 2.0)
  pen.scale(scale, scale)
  pen.translate(-center.x, -center.y)
  draw_piece(pen, piece, decor, 0.0)
}

pub fn draw_frame(pen: Pen, area: Area, color: Str) {
  (corner, size) = (corner_of(area), size_of(area))
  box(pen, corner.x + 2.0, corner.y + 2.0, size.x - 4.0, size.y - 4.0, "{color}26", radius: 14.0)
  outline(pen, color: color, width: 4.0)
}
