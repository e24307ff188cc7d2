// Short ways to draw the flat, outlined shapes that all of the art is made from.
import browser
import math { tau }

pub type Pen = CanvasRenderingContext2D

pub const ink = "#3a2449"
pub const paper = "#fffaf0"
pub const gold = "#ffcf3f"

const outline_width = 2.5

// Gives the canvas one pixel for each of the screen's, clears it, and scales its pen so that a
// drawing of `width` by `height` fills it.
pub fn fresh_pen(canvas: HTMLCanvasElement, width: F64, height: F64) -> Pen? {
  pen = try canvas.get_context("2d")
  scale = F64(canvas.client_width) * window.device_pixel_ratio / width
  across = (width * scale).round().to_int_clamped()
  down = (height * scale).round().to_int_clamped()
  if canvas.width != across or canvas.height != down {
    canvas.width = across
    canvas.height = down
  }

  pen.set_transform(scale, 0, 0, scale, 0, 0)
  pen.clear_rect(0, 0, width, height)
  pen.line_cap = :round
  pen.line_join = :round
  pen
}

// Draws with the origin moved to (x, y), and then puts the pen back as it was.
pub fn at(pen: Pen, x: F64, y: F64, draw: fn()) {
  pen.save()
  pen.translate(x, y)
  draw()
  pen.restore()
}

// In these three, `path` is in SVG's notation.
pub fn fill(pen: Pen, path: Str, color: Str) {
  pen.fill_style = color
  pen.fill(Path2D(path))
}

pub fn stroke(pen: Pen, path: Str, color: Str = ink, width: F64 = outline_width) {
  pen.stroke_style = color
  pen.line_width = width
  pen.stroke(Path2D(path))
}

pub fn shape(pen: Pen, path: Str, color: Str) {
  fill(pen, path, color)
  stroke(pen, path)
}

pub fn box(pen: Pen, x: F64, y: F64, width: F64, height: F64, color: Str, radius: F64 = 0.0) {
  pen.begin_path()
  pen.round_rect(x, y, width, height, radius)
  pen.fill_style = color
  pen.fill()
}

pub fn oval(pen: Pen, x: F64, y: F64, radius_x: F64, radius_y: F64, color: Str) {
  pen.begin_path()
  pen.ellipse(x, y, radius_x, radius_y, 0, 0, tau)
  pen.fill_style = color
  pen.fill()
}

pub fn dot(pen: Pen, x: F64, y: F64, radius: F64, color: Str) {
  oval(pen, x, y, radius, radius, color)
}

// Draws a line round the latest box, oval or dot.
pub fn outline(pen: Pen, color: Str = ink, width: F64 = outline_width) {
  pen.stroke_style = color
  pen.line_width = width
  pen.stroke()
}

pub fn shadow(pen: Pen, x: F64, y: F64, radius: F64) { oval(pen, x, y, radius, 6.0, "#3a244926") }

pub fn write(pen: Pen, text: Str, x: F64, y: F64, size: F64, color: Str) {
  pen.font = "700 {size}px ui-rounded, 'Trebuchet MS', Arial, sans-serif"
  pen.text_align = :center
  pen.text_baseline = :middle
  pen.fill_style = color
  pen.fill_text(text, x, y)
}

const party_colors: List<Text> = ["#ff7fa9", "#ffcf3f", "#58cfb0", "#b48cf2", "#ff9d5c"]

pub fn party_color(index: Int) -> Text { party_colors[index.floor_mod(party_colors.size)] }

// A number from 0 to 1 that looks random, and is always the same for the same seed.
pub fn scatter(seed: F64) -> F64 { ((seed * 12.9898).sin() * 43758.5453).floor_mod(1.0) }
