// Colors and strokes that the drawings share.
import browser
import math { tau }
import ../goods { Good }

pub data Color { red: u8, green: u8, blue: u8 }

pub const cream = Color { red: 250, green: 240, blue: 220 }
pub const gold = Color { red: 240, green: 196, blue: 100 }
pub const lilac = Color { red: 201, green: 160, blue: 255 }
pub const mint = Color { red: 120, green: 235, blue: 170 }
pub const mist = Color { red: 176, green: 160, blue: 220 }
pub const night = Color { red: 22, green: 15, blue: 40 }

pub table color_of(good: Good) -> Color {
  :onions  => Color { red: 245, green: 135, blue: 190 }
  :candles => Color { red: 255, green: 190, blue: 90 }
  :wool    => Color { red: 130, green: 200, blue: 255 }
}

pub fn Color.css(self, opacity: F64 = 1.0) -> Text {
  "rgb({@red} {@green} {@blue} / {opacity.to_fixed(2)})"
}

// A wiped canvas, measured in CSS pixels. `time` is in seconds, and stands still for someone who
// has asked for less motion.
pub data Sheet { pen: CanvasRenderingContext2D, width: F64, height: F64, time: F64, is_still: Bool }

pub fn fresh_sheet(canvas: HTMLCanvasElement, milliseconds: F64) -> Sheet? {
  pen = try canvas.get_context("2d")
  (width, height) = (F64(canvas.client_width), F64(canvas.client_height))
  if width < 1.0 or height < 1.0 { return none }

  density = window.device_pixel_ratio
  across = (width * density).round().to_int_clamped(1, 8192)
  down = (height * density).round().to_int_clamped(1, 8192)
  if canvas.width != across { canvas.width = across }
  if canvas.height != down { canvas.height = down }
  pen.set_transform(density, 0, 0, density, 0, 0)
  pen.clear_rect(0, 0, width, height)

  is_still = Window.matches_media("(prefers-reduced-motion: reduce)")
  Sheet { pen, width, height, time: if is_still { 0.0 } else { milliseconds / 1000.0 }, is_still }
}

pub fn Sheet.box(self, x: F64, y: F64, width: F64, height: F64, color: Str) {
  @pen.fill_style = color
  @pen.fill_rect(x, y, width, height)
}

pub fn Sheet.oval(self, x: F64, y: F64, across: F64, down: F64, color: Str) {
  @pen.fill_style = color
  @pen.begin_path()
  @pen.ellipse(x, y, across, down, 0, 0, tau)
  @pen.fill()
}

pub fn Sheet.disc(self, x: F64, y: F64, radius: F64, color: Str) {
  @oval(x, y, radius, radius, color)
}

pub fn Sheet.glow(self, x: F64, y: F64, radius: F64, color: Color, strength: F64) {
  light = @pen.create_radial_gradient(x, y, 0, x, y, radius)
  light.add_color_stop(0, color.css(opacity: strength))
  light.add_color_stop(1, color.css(opacity: 0.0))
  @pen.fill_style = light
  @pen.fill_rect(x - radius, y - radius, radius * 2.0, radius * 2.0)
}

// In pixels, the usual height of text, and how far its dark edge reaches beyond it.
pub const text_size = 12
pub const text_edge = 2.0

// Centers the text on a point, with a dark edge that keeps it readable over lines.
pub fn Sheet.write(self, text: Str, x: F64, y: F64, color: Color, size: Int = text_size) {
  @pen.font = "600 {size}px system-ui, sans-serif"
  @pen.text_align = :center
  @pen.text_baseline = :middle
  @pen.line_join = :round
  @pen.line_width = 2.0 * text_edge
  @pen.stroke_style = night.css(opacity: 0.8)
  @pen.fill_style = color.css()
  Lettering.write(@pen, text, x, y)
}

// Text can't be read back from pixels, so it reaches a canvas through a port that a test can hear.
pub port Lettering {
  write(pen: CanvasRenderingContext2D, text: Str, x: F64, y: F64)
}

pub data Ink {}

pub Ink is Lettering {
  fn write(self, pen: CanvasRenderingContext2D, text: Str, x: F64, y: F64) {
    pen.stroke_text(text, x, y)
    pen.fill_text(text, x, y)
  }
}

pub fn Sheet.line(self, points: [(F64, F64)], color: Str, width: F64, dash: F64 = 0.0) {
  @pen.stroke_style = color
  @pen.line_width = width
  @pen.line_join = :round
  @pen.set_line_dash([dash, dash])
  @pen.begin_path()
  for (x, y) in points { @pen.line_to(x, y) }
  @pen.stroke()
  @pen.set_line_dash([0.0, 0.0])
}

// These two take a path in SVG's notation.
pub fn Sheet.shape(self, path: Str, color: Str) {
  @pen.fill_style = color
  @pen.fill(Path2D(path))
}

pub fn Sheet.outline(self, path: Str, color: Str, width: F64) {
  @pen.stroke_style = color
  @pen.line_width = width
  @pen.line_cap = :round
  @pen.stroke(Path2D(path))
}

// A number from 0 to 1 that looks random, but is the same in every frame.
pub fn scatter(seed: Int) -> F64 {
  wave = (F64(seed) * 12.9898).sin() * 43758.5453
  wave - wave.floor()
}
