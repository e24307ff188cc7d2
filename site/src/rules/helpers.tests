import codec
import ./design { Design }
import ./game { Game, Placement }
import ./grid { Area, Square, rows }
import ./pieces { Piece }
import ./plan { Plan }
import ./playthrough { after }
import ./rooms { placement }
import ./things { Charge, Kind, Thing }

pub fn put(kind: Kind, x: Int, y: Int, charge: Charge = 0) -> Thing {
  Thing { kind, area: Area { x, y }, charge }
}

pub type Near = Int where 0 <= it < 5

// Only ribbons and radiators cover more than one square.
pub table Shape | width: Int | height: Int {
  single        | 1          | 1
  wide          | 2          | 1
  wider         | 3          | 1
  tall          | 1          | 2
  taller        | 1          | 3
}

pub type Crowd = List<(Kind, Near, Near, Charge, Shape)>

// Puts generated things close together, so that many of them touch.
pub fn crowded_corner(crowd: Crowd) -> List<Thing> {
  var things = List<Thing>()
  for (kind, x, y, charge, long_shape) in crowd {
    shape = if kind is :ribbon | :radiator { long_shape } else { Shape.single }
    area = Area { x, y: min(y, rows - shape.height), width: shape.width, height: shape.height }
    thing = Thing { kind, area, charge: if kind == :radiator { 0 } else { charge } }
    if things.all(other => not other.area.overlaps(area)) { things.push(thing) }
  }

  things
}

pub fn square(name: Str) -> Square { placement(name, 0).square }

pub fn piece(shape: pieces.Shape, name: Str, charge: Charge = 0) -> Piece {
  Piece { shape, x: square(name).x, y: square(name).y, charge }
}

// Puts the pieces down in this order, and leaves out any that's refused.
pub fn plan_with(chosen: [Piece]) -> Plan {
  var built = Plan()
  for next in chosen {
    _ = built.add(next) catch _ { continue }
  }

  built
}

pub fn design_with(chosen: [Piece]) -> Design {
  var built = Design()
  for next in chosen {
    _ = built.apply(:add(next)) catch _ { continue }
  }

  built
}

pub fn played(made: Design, way: [Placement]) -> Game {
  var attempt = made.room().start()
  for move in way {
    attempt = after(attempt, move) else panic("a placement was refused")
  }

  attempt
}

pub fn won(take made: Design, way: [Placement]) -> Design {
  attempt = played(made, way)
  if not attempt.is_won() { panic("that doesn't win") }
  made.record_win(attempt)
  made
}

// The ticket's first room, as a draft.
pub fn first_spark() -> Design {
  design_with([piece(:rug, "B3"), piece(:scrap, "E3"), piece(:guest, "H3")])
}

// What a link to that room holds, once it has been won.
pub const first_spark_json = `{"name":"First Spark","guest":"Sam","goal":2,"plan":{"pieces":[`
  + `{"shape":"rug","x":1,"y":2,"charge":0},{"shape":"scrap","x":4,"y":2,"charge":0},`
  + `{"shape":"guest","x":7,"y":2,"charge":0}]},"solution":[{"square":{"x":1,"y":2},"charge":-12}]}`

pub fn fragment_holding(text: Str) -> Text { "room={codec.base64_url(text)}" }

// The same with one part of its text replaced.
pub fn tampered(from: Str, to: Str) -> Text {
  if not first_spark_json.contains(from) { panic("there's nothing to replace") }
  fragment_holding(first_spark_json.replace(from, to))
}
