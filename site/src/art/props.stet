// The things on the floor, apart from the guest. Each is drawn round its own center.
import browser
import math { pi }
import ./brush { Pen, box, dot, fill, gold, ink, outline, oval, shadow, shape, stroke }
import ./layout { Point }

pub fn draw_balloon(pen: Pen, color: Str, time: F64) {
  sway = 5.0 * (time * 2.0).sin()
  stroke(pen, "M0 26q{sway} 6 0 10t{-sway} 8", width: 1.5)
  shape(pen, "M0 21l-5 8h10Z", color)
  shape(pen, "M0 24C-14 22 -27 6 -27 -9A27 27 0 0 1 27 -9C27 6 14 22 0 24Z", color)
  stroke(pen, "M-19 -12q1 -12 12 -16", color: "#ffffffb0", width: 4.0)
}

// The player's balloon is the yellow one with a lightning bolt.
pub fn draw_own_balloon(pen: Pen, time: F64) {
  draw_balloon(pen, gold, time)
  fill(pen, "M4 -23L-10 -3H-2L-5 13L10 -9H2Z", ink)
}

// `flutter` is how far it's tilted, in radians.
pub fn draw_scrap(pen: Pen, flutter: F64) {
  shadow(pen, 0.0, 24.0, 21.0)
  pen.rotate(flutter - 0.15)
  shape(
    pen,
    "M-21 -18l8 -4l6 4l8 -5l7 4l11 -3L22 8L10 21l-9 -3l-7 4l-6 -4l-8 2l2 -10l-4 -8l3 -9Z",
    "white",
  )
  stroke(pen, "M-11 -9H12M-11 -1H12M-11 7H3", color: "#9cc3ee", width: 2.0)
  shape(pen, "M22 8L10 9V21Z", "#e3dcef")
}

// The ribbon lies along the longer side of `size`, and `phase` makes it ripple.
pub fn draw_ribbon(pen: Pen, size: Point, phase: F64) {
  if size.y > size.x { pen.rotate(pi / 2.0) }
  half = max(size.x, size.y) / 2.0 - 12.0
  box(pen, -half - 6.0, -31.0, 2.0 * half + 12.0, 62.0, "#f0559a1c", radius: 16.0)
  spine = List.filled_by(41, i => {
    x = half * (F64(i) / 20.0 - 1.0)
    Point { x, y: 11.0 * (x / 13.0 + phase).sin() }
  })

  // Each end has a notch cut in it.
  pen.begin_path()
  for point in spine { pen.line_to(point.x, point.y - 11.0) }
  pen.line_to(spine[38].x, spine[38].y)
  for point in reverse spine { pen.line_to(point.x, point.y + 11.0) }
  pen.line_to(spine[2].x, spine[2].y)
  pen.close_path()
  pen.fill_style = "#f56aa8"
  pen.fill()
  outline(pen)
  pen.begin_path()
  for point in spine[4..37] { pen.line_to(point.x, point.y) }
  outline(pen, color: "#ffd3e6", width: 3.0)
}

pub fn draw_radiator(pen: Pen, size: Point) {
  half = size.x / 2.0 - 6.0
  shadow(pen, 0.0, 33.0, half)
  for y in [-22.0, 14.0] {
    box(pen, -half, y, 2.0 * half, 8.0, "#8f9bb0", radius: 3.0)
    outline(pen)
  }

  fin_width = (2.0 * half - 14.0) / 8.0
  for fin in 0..8 {
    x = 8.5 - half + F64(fin) * fin_width
    box(pen, x, -34.0, fin_width - 3.0, 66.0, "#cdd6e4", radius: 7.0)
    outline(pen)
    stroke(pen, "M{x + 5.0} -25v22", color: "white", width: 2.0)
  }
}

// The cat sleeps until it's charged. `frizz` is the size of its charge.
pub fn draw_cat(pen: Pen, frizz: F64, time: F64) {
  fur = "#f5a04a"
  shadow(pen, 0.0, 31.0, 30.0)
  tail = "M16 22Q38 22 {31.0 + 3.0 * (time * 1.7).sin()} {2.0 - 5.0 * min(frizz, 4.0)}"
  stroke(pen, tail, width: 12.0)
  stroke(pen, tail, color: fur, width: 7.0)
  draw_fur(pen, fur, 3.0 * min(frizz, 4.0))
  shape(pen, "M-21 -12L-20 -33L-7 -24H3L16 -33L17 -12C20 12 -24 12 -21 -12Z", fur)
  stroke(pen, "M-2 -23v6M-8 -22l1 4M4 -22l-1 4", color: "#c56f22", width: 2.0)
  stroke(pen, "M-7 -2q3 3 5 -2q2 5 5 2M-17 -4l-10 -1M13 -4l10 -1", width: 1.5)
  for x in [-10.0, 6.0] {
    if frizz < 0.5 {
      stroke(pen, "M{x - 4.0} -11q4 4 8 0", width: 2.0)
    } else {
      dot(pen, x, -11.0, 5.5, "white")
      oval(pen, x, -11.0, 1.8, 4.0, ink)
    }
  }
}

fn draw_fur(pen: Pen, color: Str, spike: F64) {
  pen.begin_path()
  for i in 0..36 {
    angle = F64(i) * pi / 18.0
    radius = if i % 2 == 0 { 24.0 + spike } else { 24.0 }
    pen.line_to(radius * angle.cos(), 12.0 + 0.8 * radius * angle.sin())
  }

  pen.close_path()
  pen.fill_style = color
  pen.fill()
  outline(pen)
}
