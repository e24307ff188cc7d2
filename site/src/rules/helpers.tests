import codec
import ./design { Design, Edit }
import ./game { Game, Placement }
import ./grid { Area, Square, rows }
import ./pieces { Piece }
import ./plan { Plan }
import ./playthrough { after }
import ./rooms { placement }
import ./things { Charge, Kind, Thing }

pub fn put(kind: Kind, x: Int, y: Int, charge: Charge = 0) -> Thing {
  Thing { kind, area: Area { x, y }, charge }
}

pub type Near = Int where 0 <= it < 5

// Only ribbons and radiators cover more than one square.
pub table Shape | width: Int | height: Int {
  single        | 1          | 1
  wide          | 2          | 1
  wider         | 3          | 1
  tall          | 1          | 2
  taller        | 1          | 3
}

pub type Crowd = List<(Kind, Near, Near, Charge, Shape)>

// Puts generated things close together, so that many of them touch.
pub fn crowded_corner(crowd: Crowd) -> List<Thing> {
  var things = List<Thing>()
  for (kind, x, y, charge, long_shape) in crowd {
    shape = if kind is :ribbon | :radiator { long_shape } else { Shape.single }
    area = Area { x, y: min(y, rows - shape.height), width: shape.width, height: shape.height }
    thing = Thing { kind, area, charge: if kind == :radiator { 0 } else { charge } }
    if things.all(other => not other.area.overlaps(area)) { things.push(thing) }
  }

  things
}

pub fn square(name: Str) -> Square { placement(name, 0).square }

pub fn piece(shape: pieces.Shape, name: Str, charge: Charge = 0) -> Piece {
  Piece { shape, x: square(name).x, y: square(name).y, charge }
}

// Puts the pieces down in this order, and leaves out any that's refused.
pub fn plan_with(chosen: [Piece]) -> Plan {
  var built = Plan()
  for next in chosen {
    _ = built.add(next) catch _ { continue }
  }

  built
}

pub fn design_with(chosen: [Piece]) -> Design {
  var built = Design()
  for next in chosen {
    _ = built.apply(:add(next)) catch _ { continue }
  }

  built
}

// The game after these placements, none of which may be refused.
pub fn played_on(take attempt: Game, way: [Placement]) -> Game {
  for move in way {
    attempt = after(attempt, move) else panic("a placement was refused")
  }

  attempt
}

pub fn played(made: Design, way: [Placement]) -> Game { played_on(made.room().start(), way) }

pub fn won(take made: Design, way: [Placement]) -> Design {
  attempt = played(made, way)
  if not attempt.is_won() { panic("that doesn't win") }
  made.record_win(attempt)
  made
}

// The simplest room that a player could make, as a draft. It isn't room 1, which has the same name.
pub fn first_spark() -> Design {
  var made = design_with([piece(:rug, "B3"), piece(:scrap, "E3"), piece(:guest, "H3")])
  for change in [Edit.name_room("First Spark"), Edit.name_guest("Sam")] {
    made.apply(change) catch _ { panic("a name was refused") }
  }

  made
}

// This wins First Spark.
pub const in_one: List<Placement> = [placement("B3", -12)]

// Placements of each sign in turn, ending with `charge`. In First Spark, the scrap comes and goes
// without getting as far as the guest.
pub fn misses(count: Int, on: Str = "B3", charge: Charge = 6) -> List<Placement> {
  List.filled_by(count, i => placement(on, if (count - i) % 2 == 1 { charge } else { -charge }))
}

// What a link to First Spark holds, once it has been won.
pub const first_spark_json = `{"name":"First Spark","guest":"Sam","goal":2,"plan":{"pieces":[`
  + `{"shape":"rug","x":1,"y":2,"charge":0},{"shape":"scrap","x":4,"y":2,"charge":0},`
  + `{"shape":"guest","x":7,"y":2,"charge":0}]},"solution":[{"square":{"x":1,"y":2},"charge":-12}]}`

pub fn fragment_holding(text: Str) -> Text { "room={codec.base64_url(text)}" }

pub const first_spark_link = "/#{fragment_holding(first_spark_json)}"

// First Spark's fragment, with one part of its text replaced.
pub fn tampered(from: Str, to: Str) -> Text {
  if not first_spark_json.contains(from) { panic("there's nothing to replace") }
  fragment_holding(first_spark_json.replace(from, to))
}
