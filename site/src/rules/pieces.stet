// The pieces that a player can build a room from.
import json { Json }
import ./furniture { Furniture, Style }
import ./grid { Area, Column, Row, Square, columns, rows }
import ./things { Charge, Kind, Thing }

// A shape with no `kind` and no `style` is a square of rug.
pub table Shape   | label: Str      | width: Int | height: Int | kind: Kind? | style: Style? {
  guest           | "guest"         | 1          | 1           | :guest      | none
  rug             | "rug"           | 1          | 1           | none        | none
  scrap           | "paper scrap"   | 1          | 1           | :scrap      | none
  balloon         | "stray balloon" | 1          | 1           | :balloon    | none
  cat             | "cat"           | 1          | 1           | :cat        | none
  radiator        | "radiator"      | 2          | 1           | :radiator   | none
  ribbon_2_across | "ribbon"        | 2          | 1           | :ribbon     | none
  ribbon_3_across | "ribbon"        | 3          | 1           | :ribbon     | none
  ribbon_2_down   | "ribbon"        | 1          | 2           | :ribbon     | none
  ribbon_3_down   | "ribbon"        | 1          | 3           | :ribbon     | none
  present         | "present"       | 1          | 1           | none        | :present
  sofa_2          | "sofa"          | 2          | 1           | none        | :sofa
  sofa_3          | "sofa"          | 3          | 1           | none        | :sofa
  party_table     | "table"         | 2          | 2           | none        | :party_table
}

pub Shape is Json

// `x` and `y` give its top left square. Only a stray balloon begins with a charge.
pub data Piece { shape: Shape, x: Column, y: Row, charge: Charge = 0 }
  where x + shape.width <= columns
    and y + shape.height <= rows
    and (shape == :balloon or charge == 0)

pub Piece is Json

// Returns none if any of it would be off the floor. Anything but a balloon ignores `charge`.
pub fn piece_at(shape: Shape, x: Int, y: Int, charge: Charge = 0) -> Piece? {
  claim (result is not none) == (0 <= x <= columns - shape.width and 0 <= y <= rows - shape.height)
  claim if result is some(piece) { piece.shape == shape and piece.x == x and piece.y == y }
  claim if result is some(piece) and shape == :balloon { piece.charge == charge }

  if x < 0 or y < 0 or x > columns - shape.width or y > rows - shape.height { return none }
  Piece { shape, x, y, charge: if shape == :balloon { charge } else { 0 } }
}

pub fn Piece.area(self) -> Area {
  Area { x: @x, y: @y, width: @shape.width, height: @shape.height }
}

pub fn Piece.thing(self) -> Thing? {
  Thing { kind: try @shape.kind, area: @area(), charge: @charge }
}

pub fn Piece.furniture(self) -> Furniture? { Furniture { style: try @shape.style, area: @area() } }

pub fn Piece.mirrored(self) -> Piece {
  claim result.shape == @shape and result.charge == @charge
  claim every square: Square {
    result.area().covers(square.mirrored()) == @area().covers(square)
  }

  Piece { ..self, x: columns - @shape.width - @x }
}

// Whether its top left square comes first in reading order.
pub fn Piece.is_before(self, other: Piece) -> Bool {
  @y < other.y or (@y == other.y and @x < other.x)
}
