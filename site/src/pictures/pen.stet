// Small helpers for drawing on a canvas.
import browser
import math { tau }
import ./camera { Point }

pub type Pen = CanvasRenderingContext2D

pub const gold = "#f3c24f"
pub const dark_gold = "#a8741a"
pub const pale_gold = "#fff3c4"

// The pen of a new canvas that isn't on the page.
pub fn scratch(width: F64, height: F64) -> Pen {
  canvas = document.create_element("canvas")
  canvas.width = max(1.0, width.ceil())
  canvas.height = max(1.0, height.ceil())
  canvas.get_context("2d") else panic("a new canvas has a 2D context")
}

// Moves a color such as "#ff8800" toward white as `amount` nears 1, or black as it nears -1.
pub fn shaded(color: Str, amount: F64) -> Text {
  goal = if amount > 0.0 { 255.0 } else { 0.0 }
  channels = [1, 3, 5].map(at => {
    level = F64(color[at..at + 2].parse_digits(16) else panic("a color is written in hex"))
    (level + (goal - level) * amount.abs()).to_fixed(0)
  })

  "rgb({channels.join(" ")})"
}

pub fn oval(pen: Pen, center: Point, radius_x: F64, radius_y: F64) {
  pen.begin_path()
  pen.ellipse(center.x, center.y, radius_x, radius_y, 0, 0, tau)
}

pub fn dot(pen: Pen, center: Point, radius: F64, color: Str) {
  pen.fill_style = color
  oval(pen, center, radius, radius)
  pen.fill()
}

pub fn follow(pen: Pen, points: [Point]) {
  pen.begin_path()
  for point in points { pen.line_to(point.x, point.y) }
}

pub fn line(pen: Pen, points: [Point], width: F64, color: Str) {
  follow(pen, points)
  pen.line_width = width
  pen.stroke_style = color
  pen.stroke()
}

// A star with four points.
pub fn glint(pen: Pen, at: Point, size: F64) {
  pen.fill_style = "white"
  pen.begin_path()
  pen.move_to(at.x, at.y - size)
  for (x, y) in [(size, 0.0), (0.0, size), (-size, 0.0), (0.0, -size)] {
    pen.quadratic_curve_to(at.x, at.y, at.x + x, at.y + y)
  }

  pen.fill()
}

// A number from 0 to 1 that looks random, but is the same in every frame.
pub fn scatter(seed: Int) -> F64 {
  ((F64(seed) * 12.9898 + 1.0).sin() * 43758.5453).floor_mod(1.0)
}

expect shaded("#ff8000", -0.2) == "rgb(204 102 0)"
