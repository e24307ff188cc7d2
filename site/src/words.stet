// The sentences that the page says about a game.
import ./rules/grid { Area, Square }
import ./rules/things { Thing }

pub fn signed(charge: Int) -> Text {
  if charge < 0 { "−{-charge}" } else if charge > 0 { "+{charge}" } else { "0" }
}

pub fn area_name(area: Area) -> Text {
  first = Square { x: area.x, y: area.y }
  last = Square { x: area.x + area.width - 1, y: area.y + area.height - 1 }
  if first == last { first.name() } else { "{first.name()} to {last.name()}" }
}

pub fn describe(thing: Thing) -> Text {
  charge = if thing.charge == 0 { "" } else { " with {signed(thing.charge)}" }
  "{thing.kind.label} on {area_name(thing.area)}{charge}"
}

expect describe(Thing { kind: :cat, area: Area { x: 1, y: 4 } }) == "cat on B5"

expect describe(Thing { kind: :ribbon, area: Area { x: 3, y: 2, height: 3 }, charge: -2 })
  == "ribbon on D3 to D5 with −2"
