// Sparks and confetti.
import browser
import math { tau }
import ../rules/grid { Area }
import ../rules/things { Thing }
import ./brush { Pen, at, box, dot, party_color, scatter, stroke }
import ./layout { Point, corner_of, size_of }

// The middle of the edge along which two areas touch.
fn contact_point(a: Area, b: Area) -> Point {
  (a_start, b_start) = (corner_of(a), corner_of(b))
  (a_end, b_end) = (a_start + size_of(a), b_start + size_of(b))
  start = Point { x: max(a_start.x, b_start.x), y: max(a_start.y, b_start.y) }
  end = Point { x: min(a_end.x, b_end.x), y: min(a_end.y, b_end.y) }
  (start + end) / 2.0
}

expect contact_point(Area { x: 0, y: 1 }, Area { x: 1, y: 0, height: 2 })
  == Point { x: 112.0, y: 244.0 }

// Draws a spark wherever a thing whose charge is changing touches another.
pub fn draw_sparks(pen: Pen, from: [Thing], to: [Thing], progress: F64) {
  for i, a in from {
    for j, b in from[..i] {
      if not a.area.touches(b.area) or (a == to[i] and b == to[j]) { continue }
      point = contact_point(a.area, b.area)
      at(pen, point.x, point.y, () => draw_spark(pen, progress))
    }
  }
}

fn draw_spark(pen: Pen, progress: F64) {
  size = 0.5 + progress.sqrt()
  pen.scale(size, size)
  pen.global_alpha = 1.0 - progress.powi(3)
  dot(pen, 0.0, 0.0, 22.0, "#ffe06666")
  for ray in 0..7 {
    pen.rotate(tau / 7.0)
    bolt = "M4 0l9 -4l2 7l{8.0 + 9.0 * scatter(F64(ray))} -5"
    stroke(pen, bolt, color: "#f59b00", width: 4.5)
    stroke(pen, bolt, color: "white", width: 1.8)
  }

  dot(pen, 0.0, 0.0, 7.0, "white")
}

pub fn draw_confetti(pen: Pen, time: F64) {
  for i in 0..70 {
    seed = F64(i)
    fall = (scatter(seed + 0.3) + time * (0.12 + 0.1 * scatter(seed + 0.6))).floor_mod(1.0)
    x = layout.width * scatter(seed + 0.1) + 18.0 * (time * 1.5 + seed).sin()
    at(pen, x, fall * (layout.height + 20.0) - 10.0, () => {
      pen.rotate(seed + time * 2.0)
      pen.scale(1, (time * 5.0 + seed).cos())
      box(pen, -6.0, -4.0, 12.0, 8.0, party_color(i), radius: 1.5)
    })
  }
}
