// How a charge looks: blue if it's negative, red if it's positive, and always with its sign.
import browser
import ../words { signed }
import ./brush { Pen, box, outline, write }

pub fn charge_color(charge: Int) -> Text {
  if charge < 0 { "#1f6fe0" } else if charge > 0 { "#dc3440" } else { "#8b7d99" }
}

pub fn draw_badge(pen: Pen, x: F64, y: F64, charge: Int) {
  width = if charge.abs() >= 10 { 46.0 } else { 36.0 }
  box(pen, x - width / 2.0, y - 13.0, width, 26.0, charge_color(charge), radius: 13.0)
  outline(pen, color: "white", width: 2.0)
  write(pen, signed(charge), x, y + 1.0, 19.0, "white")
}
