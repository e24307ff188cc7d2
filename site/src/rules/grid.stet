// The floor is a grid of squares, and everything on it covers a rectangle of them.

pub const columns = 9
pub const rows = 6

// Columns count from the left, and rows from the back wall.
pub type Column = Int where 0 <= it < columns
pub type Row = Int where 0 <= it < rows

pub data Square { x: Column, y: Row }

pub fn square_at(x: Int, y: Int) -> Square? { Square { x: try Column.of(x), y: try Row.of(y) } }

pub fn Square.area(self) -> Area { Area { x: @x, y: @y } }

pub fn column_name(x: Int) -> Text { "ABCDEFGHI"[x..x + 1] }

// A square is named as on a map, so the one at the top left is A1.
pub fn Square.name(self) -> Text { "{column_name(@x)}{@y + 1}" }

type Length = Int where 1 <= it <= columns

pub data Area { x: Column, y: Row, width: Length = 1, height: Length = 1 }
  where x + width <= columns and y + height <= rows

// Returns none if any of it would go into a wall.
pub fn Area.shifted(self, dx: Int, dy: Int) -> Area? {
  (x, y) = (@x + dx, @y + dy)
  if x < 0 or y < 0 or x + @width > columns or y + @height > rows { return none }
  Area { x, y, width: @width, height: @height }
}

// How many squares this is to the right of `other`, between their nearest parts. It's negative if
// this is to the left, and 0 if they have a column in common.
pub fn Area.right_of(self, other: Area) -> Int { offset(@x, @width, other.x, other.width) }

// The same for rows, where it's negative if this is above `other`.
pub fn Area.below(self, other: Area) -> Int { offset(@y, @height, other.y, other.height) }

fn offset(start: Int, length: Int, other_start: Int, other_length: Int) -> Int {
  if start >= other_start + other_length { return start - (other_start + other_length - 1) }
  if start + length <= other_start { return (start + length - 1) - other_start }
  0
}

pub fn Area.overlaps(self, other: Area) -> Bool {
  claim result
    == (max(@x, other.x) < min(@x + @width, other.x + other.width)
      and max(@y, other.y) < min(@y + @height, other.y + other.height))

  @right_of(other) == 0 and @below(other) == 0
}

// Two areas touch if they're side by side. Meeting at a corner doesn't count.
pub fn Area.touches(self, other: Area) -> Bool { @right_of(other).abs() + @below(other).abs() == 1 }
