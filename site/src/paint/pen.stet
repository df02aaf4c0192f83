// The few strokes that every picture is made of.
import browser
import math { tau }
import ./colors { ink }

const font = "600 12px ui-rounded, system-ui, sans-serif"

pub type Align = left | center | right

// The width and the height are the canvas's, in CSS pixels.
pub data Pen { context: CanvasRenderingContext2D, width: F64, height: F64 }

pub fn Pen.box(self, x: F64, y: F64, width: F64, height: F64, color: Str, radius: F64 = 0.0) {
  @context.begin_path()
  @context.round_rect(x, y, width, height, radius)
  @fill(color)
}

// Fills a box with colors that blend evenly, starting at y.
pub fn Pen.blend(self, x: F64, y: F64, width: F64, height: F64, colors: [Str]) {
  gradient = @context.create_linear_gradient(0, y, 0, y + height)
  for i, color in colors {
    gradient.add_color_stop(F64(i) / F64(colors.size - 1), color)
  }

  @context.fill_style = gradient
  @context.fill_rect(x, y, width, height)
}

pub fn Pen.disc(self, x: F64, y: F64, radius: F64, color: Str) {
  @oval(x, y, radius, radius, color)
}

pub fn Pen.oval(self, x: F64, y: F64, radius_x: F64, radius_y: F64, color: Str) {
  @context.begin_path()
  @context.ellipse(x, y, radius_x, radius_y, 0, 0, tau)
  @fill(color)
}

pub fn Pen.shape(self, points: [(F64, F64)], color: Str) {
  @trace(points)
  @fill(color)
}

pub fn Pen.line(self, points: [(F64, F64)], color: Str, width: F64, dashes: [F64] = []) {
  @trace(points)
  @stroke(color, width, dashes)
}

// Keeps whatever is drawn next inside a box, until the `placed` that this is in ends.
pub fn Pen.clip(self, x: F64, y: F64, width: F64, height: F64) {
  @context.begin_path()
  @context.rect(x, y, width, height)
  @context.clip()
}

pub fn Pen.trace(self, points: [(F64, F64)]) {
  @context.begin_path()
  for (x, y) in points { @context.line_to(x, y) }
}

pub fn Pen.fill(self, color: Str) {
  @context.fill_style = color
  @context.fill()
}

pub fn Pen.stroke(self, color: Str, width: F64, dashes: [F64] = []) {
  @context.stroke_style = color
  @context.line_width = width
  @context.line_cap = :round
  @context.line_join = :round
  @context.set_line_dash(dashes)
  @context.stroke()
}

pub fn Pen.text(self, words: Str, x: F64, y: F64, color: Str = ink, align: Align = :center) {
  @context.font = font
  @context.text_baseline = :middle
  @context.text_align = match align {
    :left => :left
    :center => :center
    :right => :right
  }

  @context.fill_style = color
  @context.fill_text(words, x, y)
}

pub fn Pen.text_width(self, words: Str) -> F64 {
  @context.font = font
  @context.measure_text(words).width
}

// Words on a rounded label, which is centered on the point unless that would cut it off.
pub fn Pen.tag(self, words: Str, x: F64, y: F64, background: Str, color: Str = ink) {
  (middle, half) = @tag_place(words, x)
  @box(middle - half, y - 10.0, half * 2.0, 20, background, radius: 10)
  @text(words, middle, y + 0.5, color)
}

// Where the middle of that label goes, and half of its width.
pub fn Pen.tag_place(self, words: Str, x: F64) -> (F64, F64) {
  half = @text_width(words) / 2.0 + 8.0
  (max(half + 6.0, min(x, @width - half - 6.0)), half)
}

// Draws with the origin moved to a point, in larger units, and turned clockwise. A canvas's y
// points down, so the outermost call passes `is_flipped`, and then y points up for everything
// inside it.
pub fn Pen.placed(
  self,
  x: F64,
  y: F64,
  draw: fn(),
  scale: F64 = 1.0,
  turn: F64 = 0.0,
  is_flipped: Bool = false,
) {
  @context.save()
  @context.translate(x, y)
  @context.scale(scale, if is_flipped { -scale } else { scale })
  @context.rotate(-turn)
  draw()
  @context.restore()
}

// A number from 0 to 1 that looks random, but is the same in every frame.
pub fn scatter(index: Int, salt: Int) -> F64 {
  ((F64(index) * 12.9898 + F64(salt) * 78.233).sin() * 43758.5453).floor_mod(1.0)
}
