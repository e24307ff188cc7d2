// Where the squares of the floor are in the picture of a room.
import ../rules/grid { Area, Square, columns, rows, square_at }

pub const square_size = 80.0
pub const margin = 32.0
pub const wall_height = 124.0
pub const floor_width = square_size * F64(columns)
pub const floor_height = square_size * F64(rows)
pub const width = floor_width + 2.0 * margin
pub const height = wall_height + floor_height + margin

pub data Point { x: F64, y: F64 }
pub Point is vector

pub fn Point.length(self) -> F64 { @x.hypot(@y) }

pub fn corner_of(area: Area) -> Point {
  Point { x: margin + F64(area.x) * square_size, y: wall_height + F64(area.y) * square_size }
}

pub fn size_of(area: Area) -> Point {
  Point { x: F64(area.width), y: F64(area.height) } * square_size
}

pub fn center_of(area: Area) -> Point { corner_of(area) + size_of(area) / 2.0 }

pub fn square_under(point: Point) -> Square? {
  x = try ((point.x - margin) / square_size).floor().to_int()
  y = try ((point.y - wall_height) / square_size).floor().to_int()
  square_at(x, y)
}

expect square_under(Point { x: 33.0, y: 125.0 }) == Square { x: 0, y: 0 }
expect square_under(Point { x: 751.0, y: 603.0 }) == Square { x: 8, y: 5 }
expect square_under(Point { x: 31.0, y: 125.0 }) is none
expect square_under(Point { x: 33.0, y: 123.0 }) is none
