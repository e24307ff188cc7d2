// The floor is a grid of squares, and everything on it covers a rectangle of them.

pub const columns = 9
pub const rows = 6

// Columns count from the left, and rows from the back wall.
pub type Column = Int where 0 <= it < columns
pub type Row = Int where 0 <= it < rows

pub data Square { x: Column, y: Row }

pub fn square_at(x: Int, y: Int) -> Square? { Square { x: try Column.of(x), y: try Row.of(y) } }

pub fn Square.area(self) -> Area {
  claim every square: Square { result.covers(square) == (square == self) }

  Area { x: @x, y: @y }
}

// The square that's as far from the other side wall.
pub fn Square.mirrored(self) -> Square {
  claim result.x + @x == 8 and result.y == @y

  Square { x: columns - 1 - @x, y: @y }
}

pub fn column_name(x: Int) -> Text { "ABCDEFGHI"[x..x + 1] }

// A square is named as on a map, so the one at the top left is A1.
pub fn Square.name(self) -> Text { "{column_name(@x)}{@y + 1}" }

type Length = Int where 1 <= it <= columns

pub data Area { x: Column, y: Row, width: Length = 1, height: Length = 1 }
  where x + width <= columns and y + height <= rows

pub spec fn Area.covers(self, square: Square) -> Bool {
  @x <= square.x < @x + @width and @y <= square.y < @y + @height
}

// Returns none if any of it would go into a wall.
pub fn Area.shifted(self, dx: Int, dy: Int) -> Area? {
  claim (result is not none)
    == ((every x in @x..@x + @width { 0 <= x + dx < columns })
      and (every y in @y..@y + @height { 0 <= y + dy < rows }))
  claim if result is some(to) {
    to.x == @x + dx and to.y == @y + dy and to.width == @width and to.height == @height
  }

  (x, y) = (@x + dx, @y + dy)
  if x < 0 or y < 0 or x + @width > columns or y + @height > rows { return none }
  Area { x, y, width: @width, height: @height }
}

// How many squares this is to the right of `other`, between their nearest parts. It's negative if
// this is to the left, and 0 if they have a column in common.
pub fn Area.right_of(self, other: Area) -> Int {
  claim any x in @x..@x + @width { other.x <= x - result < other.x + other.width }
  claim every x in @x..@x + @width {
    every other_x in other.x..other.x + other.width { (x - other_x).abs() >= result.abs() }
  }

  offset(@x, @width, other.x, other.width)
}

// The same for rows, where it's negative if this is above `other`.
pub fn Area.below(self, other: Area) -> Int {
  claim any y in @y..@y + @height { other.y <= y - result < other.y + other.height }
  claim every y in @y..@y + @height {
    every other_y in other.y..other.y + other.height { (y - other_y).abs() >= result.abs() }
  }

  offset(@y, @height, other.y, other.height)
}

fn offset(start: Int, length: Int, other_start: Int, other_length: Int) -> Int {
  if start >= other_start + other_length { return start - (other_start + other_length - 1) }
  if start + length <= other_start { return (start + length - 1) - other_start }
  0
}

pub fn Area.overlaps(self, other: Area) -> Bool {
  claim result
    == (max(@x, other.x) < min(@x + @width, other.x + other.width)
      and max(@y, other.y) < min(@y + @height, other.y + other.height))

  @right_of(other) == 0 and @below(other) == 0
}

// Two areas touch if they're side by side. Meeting at a corner doesn't count.
pub fn Area.touches(self, other: Area) -> Bool { @right_of(other).abs() + @below(other).abs() == 1 }

// Most other claims are worded with `overlaps` and `touches`. This says what they mean in squares.
pub proof fn areas_meet_as_their_squares_do(a: Area, b: Area) {
  spec has_common_square = any square: Square { a.covers(square) and b.covers(square) }
  spec has_neighbors = any in_a: Square {
    any in_b: Square {
      a.covers(in_a) and b.covers(in_b) and are_neighbors(in_a, in_b)
    }
  }

  claim a.overlaps(b) == has_common_square
  claim a.touches(b) == (has_neighbors and not has_common_square)

  // If any two squares meet, then the nearest two do.
  spec of_a = a.nearest_to(b)
  spec of_b = b.nearest_to(a)
  prove a.covers(of_a) and b.covers(of_b)
  prove if a.overlaps(b) { b.covers(of_a) }
  prove if a.touches(b) { are_neighbors(of_a, of_b) }
}

spec fn are_neighbors(a: Square, b: Square) -> Bool {
  (a.x == b.x and (a.y - b.y).abs() == 1) or (a.y == b.y and (a.x - b.x).abs() == 1)
}

spec fn Area.nearest_to(self, other: Area) -> Square {
  Square { x: other.x.clamp(@x, @x + @width - 1), y: other.y.clamp(@y, @y + @height - 1) }
}
