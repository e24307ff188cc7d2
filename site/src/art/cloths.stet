// The picture of the two cloths, with the balloon that's rubbed on them.
import browser
import math { tau }
import ../rules/things { max_charge }
import ./brush { Pen, at, box, dot, outline, stroke }
import ./charges { draw_badge }
import ./layout { Point }
import ./props { draw_own_balloon }

pub const width = 308.0
pub const height = 128.0
pub const middle = Point { x: width / 2.0, y: height / 2.0 }

pub fn draw_cloths(pen: Pen) {
  draw_wool(pen)
  at(pen, middle.x, 0.0, () => draw_bubble_wrap(pen))
}

fn draw_wool(pen: Pen) {
  box(pen, 0.0, 0.0, middle.x, height, "#1d55ad")
  for row in 0..12 {
    color = if row % 4 == 2 { "#8fbdf7" } else { "#3b80e2" }
    stroke(pen, "M3 {row * 11 - 2}{"l8 8l8 -8m6 0".repeat(7)}", color: color, width: 5.5)
  }
}

fn draw_bubble_wrap(pen: Pen) {
  box(pen, 0.0, 0.0, middle.x, height, "#d9444e")
  for row in 0..6 {
    for column in 0..7 {
      (x, y) = (13.0 + F64(column * 23 + row % 2 * 11), 12.0 + F64(row) * 21.0)
      dot(pen, x, y, 9.0, "#ea666c")
      outline(pen, color: "#f59a9c", width: 1.0)
      dot(pen, x - 3.0, y - 3.0, 2.0, "#ffd9d9")
    }
  }
}

// The balloon has a spark for each unit of its charge, so they make a ring when it's full.
pub fn draw_held_balloon(pen: Pen, center: Point, charge: Int, time: F64) {
  at(pen, center.x, center.y, () => {
    for i in 0..charge.abs() {
      at(pen, 0.0, -2.0, () => {
        pen.rotate(F64(i) * tau / F64(max_charge))
        stroke(
          pen,
          "M0 {-40.0 - 1.5 * (time * 9.0 + F64(i) * 2.0).sin()}l3 -6l-6 -2l3 -7",
          color: "#fff3b0",
          width: 3.0,
        )
      })
    }

    pen.scale(1.15, 1.15)
    pen.translate(0, 5)
    draw_own_balloon(pen, time)
    draw_badge(pen, 19.0, 19.0, charge)
  })
}
