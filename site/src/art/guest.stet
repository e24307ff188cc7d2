// The guest, whose hair rises strand by strand.
import browser
import math { pi }
import ./brush { Pen, at, dot, fill, ink, outline, oval, scatter, shadow, shape, stroke }
import ./layout { Point }

data Look { skin: Text, hair: Text, shirt: Text }

const looks: List<Look> = [
  Look { skin: "#ffd9b8", hair: "#d9571f", shirt: "#58cfb0" },
  Look { skin: "#f3c49b", hair: "#7a4a26", shirt: "#ff9d5c" },
  Look { skin: "#cf9464", hair: "#33243a", shirt: "#ff7fa9" },
  Look { skin: "#a5693f", hair: "#2b1d22", shirt: "#ffcf3f" },
  Look { skin: "#ffdfc6", hair: "#dd9c1c", shirt: "#b48cf2" },
  Look { skin: "#f2cba0", hair: "#2c2c48", shirt: "#58cfb0" },
  Look { skin: "#b3764a", hair: "#59285e", shirt: "#ff9d5c" },
  Look { skin: "#f7d2b4", hair: "#958fae", shirt: "#ff7fa9" },
]

const strands_a_side = 13

// `raised` goes from 0, for hair that lies flat, to 1, for hair that stands on end.
pub fn draw_guest(pen: Pen, decor: Int, raised: F64, time: F64) {
  look = looks[decor % looks.size]
  shadow(pen, 0.0, 35.0, 26.0)
  shape(pen, "M-21 35C-22 8 22 8 21 35Z", look.shirt)
  shape(pen, "M0 23l-8 -4v9l16 -9v9Z", "white")
  at(pen, 0.0, -5.0, () => {
    draw_hair(pen, look.hair, raised, time)
    dot(pen, 0.0, 0.0, 22.0, look.skin)
    outline(pen, width: 2.0)
    draw_face(pen, raised, time)
    fringe = -7.0 - 9.0 * raised
    fill(
      pen,
      "M-23.5 -2A23.5 23.5 0 0 1 23.5 -2Q12 {fringe} 5 -16Q-8 {fringe} -23.5 -2Z",
      look.hair,
    )
  })
}

// A point at this distance from the middle of the head, where an angle of 0 is straight up.
fn out_from_head(angle: F64, distance: F64) -> Point {
  Point { x: angle.sin(), y: -angle.cos() } * distance
}

fn draw_hair(pen: Pen, color: Str, raised: F64, time: F64) {
  for side in [-1.0, 1.0] {
    for i in reverse 0..strands_a_side {
      from_crown = (F64(i) + 0.5) / F64(strands_a_side)

      // The strands at the crown go first, and the last is up only when `raised` reaches 1.
      lift = (raised * raised * 1.5 + raised * 0.5 - from_crown).clamp(0.0, 1.0)
      quiver = 0.04 * lift * (time * 11.0 + F64(i) * 2.0 + side).sin()
      path = strand(side, from_crown * 0.56 * pi + quiver, lift, scatter(F64(i) + side * 0.3))
      stroke(pen, path, color: color, width: 6.0 - 2.8 * lift)
      if i % 2 == 0 { stroke(pen, path, color: "#ffffff30", width: 0.8) }
    }
  }
}

// A strand that's flat curves round the head from its root, and one that's lifted points outward.
fn strand(side: F64, angle: F64, lift: F64, extra_length: F64) -> Text {
  droop = (1.0 - lift) * (1.45 - 0.48 * angle)
  root = out_from_head(side * angle, 20.0)
  bend = out_from_head(side * (angle + droop * 0.45), 33.0 + 3.0 * lift)
  tip = out_from_head(
    side * (angle + droop),
    25.0 + 4.0 * angle + lift * (26.0 - 9.0 * angle + 8.0 * extra_length),
  )
  "M{root.x} {root.y}Q{bend.x} {bend.y} {tip.x} {tip.y}"
}

fn draw_face(pen: Pen, raised: F64, time: F64) {
  is_blinking = time.floor_mod(4.0) > 3.85
  for x in [-8.0, 8.0] {
    oval(pen, x * 1.7, 8.0, 4.0, 2.6, "#ff6f8355")
    if raised > 0.0 {
      dot(pen, x, 0.0, 3.5 + 2.5 * raised, "white")
      dot(pen, x, -1.0 - 1.5 * raised, 2.4, ink)
    } else {
      oval(pen, x, 1.0, 2.4, if is_blinking { 0.6 } else { 3.0 }, ink)
    }
  }

  if raised >= 1.0 {
    fill(pen, "M-8 9H8C8 21 -8 21 -8 9Z", ink)
    oval(pen, 0.0, 15.4, 3.8, 2.2, "#ff7f95")
  } else if raised > 0.0 {
    oval(pen, 0.0, 12.0, 2.6, 3.2, ink)
  } else {
    stroke(pen, "M-5 10q5 5 10 0", width: 1.8)
  }
}
