// The wall, the floor and the rugs.
import browser
import math { pi }
import ../rules/grid { Area, Square, column_name, columns, rows }
import ./brush { Pen, at, box, dot, ink, outline, paper, party_color, shape, stroke, write }
import ./layout {
  Point, center_of, corner_of, floor_height, floor_width, margin, size_of, square_size, wall_height,
}

const wallpapers: List<Text> = ["#2f8f8a", "#c4587c", "#5670c4", "#c9744a"]
const greeting = "HAPPY BIRTHDAY"

pub fn draw_wall(pen: Pen, decor: Int, time: F64) {
  box(pen, 0.0, 0.0, layout.width, wall_height, wallpapers[decor % wallpapers.size])
  for stripe in 0..20 {
    box(pen, F64(stripe) * 40.0 + 2.0, 0.0, 20.0, wall_height, "#ffffff12")
  }

  box(pen, 0.0, wall_height - 14.0, layout.width, 14.0, paper)
  box(pen, 0.0, wall_height - 10.0, layout.width, 2.0, "#3a244922")
  draw_lights(pen, time)
  draw_bunting(pen, time)
}

// A point on a string that hangs across the wall in `loops` loops. `along` goes from 0 to 1.
fn on_string(along: F64, loops: F64, sag: F64) -> Point {
  Point { x: along * layout.width, y: 4.0 + sag * (along * loops * pi).sin().abs() }
}

fn draw_string(pen: Pen, loops: F64, sag: F64) {
  pen.begin_path()
  for i in 0..=60 {
    point = on_string(F64(i) / 60.0, loops, sag)
    pen.line_to(point.x, point.y)
  }

  outline(pen, width: 1.5)
}

fn draw_lights(pen: Pen, time: F64) {
  draw_string(pen, 5.0, 16.0)
  for i in 0..25 {
    bulb = on_string((F64(i) + 0.5) / 25.0, 5.0, 16.0)
    dot(pen, bulb.x, bulb.y + 3.0, 8.0 + 2.0 * (time * 2.0 + F64(i) * 2.4).sin(), "#fff3b033")
    dot(pen, bulb.x, bulb.y + 3.0, 3.5, "#fff3b0")
  }
}

fn draw_bunting(pen: Pen, time: F64) {
  draw_string(pen, 1.0, 44.0)
  for i in 0..greeting.size {
    if greeting[i] == ' ' { continue }
    along = (F64(i) + 2.0) / F64(greeting.size + 3)
    hook = on_string(along, 1.0, 44.0)
    at(pen, hook.x, hook.y, () => {
      pen.rotate(0.17 * (along * pi).cos() + 0.03 * (time * 1.3 + F64(i)).sin())
      shape(pen, "M-19 0H19V32L0 47L-19 32Z", party_color(i))
      write(pen, greeting[i..i + 1], 0.0, 20.0, 23.0, ink)
    })
  }
}

pub fn draw_floor(pen: Pen) {
  box(pen, 0.0, wall_height, layout.width, floor_height + margin, "#d9ab7c")
  box(pen, margin, wall_height, floor_width, floor_height, "#fbecd2")
  for y in 0..rows {
    for x in (y % 2)..columns by 2 {
      corner = corner_of(Area { x, y })
      box(pen, corner.x, corner.y, square_size, square_size, "#f4dfbd")
    }
  }

  box(pen, 0.0, wall_height, layout.width, 5.0, "#3a24491f")
  for y in 0..rows {
    write(pen, "{y + 1}", margin / 2.0, center_of(Area { x: 0, y }).y, 16.0, "#6b4429")
  }

  for x in 0..columns {
    write(
      pen,
      column_name(x),
      center_of(Area { x, y: 0 }).x,
      layout.height - margin / 2.0,
      16.0,
      "#6b4429",
    )
  }
}

pub fn draw_rug(pen: Pen, rug: Area) {
  (corner, size) = (corner_of(rug), size_of(rug))
  at(pen, corner.x, corner.y, () => {
    box(pen, 3.0, 3.0, size.x - 6.0, size.y - 6.0, "#7a52b3", radius: 14.0)
    outline(pen)
    box(pen, 10.0, 10.0, size.x - 20.0, size.y - 20.0, "#8a63c4", radius: 9.0)
    pen.set_line_dash([5.0, 6.0])
    outline(pen, color: "#e6d6ff", width: 1.5)
  })
}

// Each square of a rug has a ring, to show that the balloon can go there.
pub fn draw_ring(pen: Pen, square: Square) {
  center = center_of(square.area())
  dot(pen, center.x, center.y, 15.0, "#7a52b3")
  outline(pen, color: "#c5a9f0")
}
