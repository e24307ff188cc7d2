// The table, the sofa and the presents. Each is drawn from its top left corner.
import browser
import ../rules/furniture { Furniture }
import ./brush { Pen, at, box, dot, gold, outline, oval, paper, party_color, shadow, shape, stroke }
import ./layout { corner_of, size_of }

pub fn draw_furniture(pen: Pen, furniture: Furniture, time: F64) {
  corner = corner_of(furniture.area)
  at(pen, corner.x, corner.y, () => match furniture.style {
    :party_table => draw_table(pen, time)
    :sofa => draw_sofa(pen, furniture.area.width, size_of(furniture.area).x)
    :present => draw_present(pen, party_color(furniture.area.x + furniture.area.y))
  })
}

fn draw_table(pen: Pen, time: F64) {
  shadow(pen, 80.0, 151.0, 72.0)
  shape(pen, "M18 120V152H30V120ZM130 120V152H142V120Z", "#b9784a")
  shape(pen, "M8 110V128{"q9 14 18 0".repeat(8)}V110Z", "#ff9dbd")
  box(pen, 8.0, 8.0, 144.0, 108.0, "#ffe0ea", radius: 8.0)
  outline(pen)
  for (x, y) in [(28.0, 26.0), (132.0, 26.0), (28.0, 100.0), (132.0, 100.0)] {
    oval(pen, x, y, 12.0, 8.0, paper)
    outline(pen, color: "#e58aab", width: 2.0)
  }

  at(pen, 80.0, 80.0, () => draw_cake(pen, time))
}

fn draw_cake(pen: Pen, time: F64) {
  oval(pen, 0.0, 5.0, 42.0, 17.0, paper)
  outline(pen)
  shape(pen, "M-32 -26V2A32 12 0 0 0 32 2V-26Z", "#9a5b3c")
  shape(
    pen,
    "M-32 -26A32 12 0 0 1 32 -26V-16q-6 12 -13 3q-6 13 -13 3q-6 11 -12 0q-7 10 -13 -3q-7 9 -13 -3Z",
    paper,
  )
  for i, x in [-16.0, 0.0, 16.0] {
    stroke(pen, "M{x} -25v-17", width: 7.0)
    stroke(pen, "M{x} -25v-17", color: party_color(i + 2), width: 3.5)
    oval(pen, x + 0.7 * (time * 9.0 + x).sin(), -53.0, 3.5, 6.0, "#ff9d3c")
    dot(pen, x, -51.0, 2.0, gold)
  }
}

fn draw_sofa(pen: Pen, seats: Int, width: F64) {
  shadow(pen, width / 2.0, 73.0, width / 2.0 - 2.0)
  box(pen, 10.0, 5.0, width - 20.0, 66.0, "#3f9e86", radius: 14.0)
  outline(pen)
  seat_width = (width - 44.0) / F64(seats)
  for seat in 0..seats {
    x = 22.0 + F64(seat) * seat_width
    dot(pen, x + seat_width / 2.0, 21.0, 2.5, "#27705f")
    box(pen, x, 36.0, seat_width, 27.0, "#62c4a8", radius: 8.0)
    outline(pen)
  }

  for x in [4.0, width - 24.0] {
    box(pen, x, 26.0, 20.0, 47.0, "#4fb298", radius: 9.0)
    outline(pen)
  }
}

fn draw_present(pen: Pen, color: Str) {
  shadow(pen, 40.0, 70.0, 32.0)
  shape(pen, "M15 34H65V70H15Z", color)
  shape(pen, "M11 24H69V38H11Z", color)
  shape(pen, "M35 24H45V70H35Z", paper)
  shape(pen, "M40 24C22 0 10 24 40 24C58 0 70 24 40 24Z", paper)
}
