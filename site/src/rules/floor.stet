// What's on the floor of a room at the start, and how to read that from a sketch.
import ./furniture { Furniture, Style }
import ./grid { Area, Square, columns, rows }
import ./things { Charge, Kind, Thing }

// The player can only set the balloon down on the rug.
pub data Floor { things: List<Thing> = [], furniture: List<Furniture> = [], rugs: List<Area> = [] }

pub fn Floor.has_rug_at(self, square: Square) -> Bool {
  @rugs.any(rug => rug.overlaps(square.area()))
}

// In reading order.
pub fn Floor.rug_squares(self) -> List<Square> {
  claim every square: Square { result.has(square) == @has_rug_at(square) }

  squares = List.filled_by(columns * rows, i => Square { x: i % columns, y: i / columns })
  prove every square: Square { squares[square.y * columns + square.x] == square }
  squares.filter(square => @has_rug_at(square))
}

type Meaning = bare | rug | thing(Kind) | furniture(Style)

table meaning_of(mark: Str) -> Meaning? {
  "."  => :bare
  "~"  => :rug
  "s"  => :thing(:scrap)
  "r"  => :thing(:ribbon)
  "G"  => :thing(:guest)
  "C"  => :thing(:cat)
  "R"  => :thing(:radiator)
  "T"  => :furniture(:party_table)
  "S"  => :furniture(:sofa)
  "P"  => :furniture(:present)
  else => none
}

// A sketch is a floor written as text, with a mark for each square. A rectangle of the same mark is
// one thing, and a number is a stray balloon with that charge. Sketches are part of the program, so
// a mistake in one panics.
pub fn read_sketch(sketch: Str) -> Floor {
  marks = sketch.lines().map(line => line.words().list())
  if marks.size != rows or marks.any(row => row.size != columns) {
    panic("a sketch is the wrong size")
  }

  if has_inside_corner(marks) { panic("a sketch has a shape that isn't a rectangle") }

  var floor = Floor {}
  for y, row in marks {
    for x, mark in row {
      is_top_left = (x == 0 or row[x - 1] != mark) and (y == 0 or marks[y - 1][x] != mark)
      if not is_top_left { continue }
      width = row[x..].find_where(other => other != mark) else (columns - x)
      height = marks[y..].find_where(other => other[x] != mark) else (rows - y)
      floor.add(mark, Area { x, y, width, height })
    }
  }

  floor
}

// Any shape but a rectangle fills just three squares of some block of four.
fn has_inside_corner(marks: [List<Str>]) -> Bool {
  for y in 1..rows {
    for x in 1..columns {
      block = [marks[y - 1][x - 1], marks[y - 1][x], marks[y][x - 1], marks[y][x]]
      if block.any(mark => mark != "." and block.count(other => other == mark) == 3) { return true }
    }
  }

  false
}

fn Floor.add(edit self, mark: Str, area: Area) {
  match meaning_of(mark) {
    some(:bare) => return
    some(:rug) => @rugs.push(area)
    some(:thing(kind)) => @things.push(Thing { kind, area })
    some(:furniture(style)) => @furniture.push(Furniture { style, area })
    none => {
      charge = mark.to_int() else panic("a sketch has an unknown mark")
      @things.push(Thing { kind: :balloon, area, charge })
    }
  }
}
