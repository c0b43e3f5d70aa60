// The seer at her table. The scene is laid out 280 wide and 250 high, and scaled to its canvas.
import browser
import math { tau }
import ../goods { Good }
import ./paint { Color, Sheet, cream, gold, mist, scatter }
import ./wares

const width = 280.0
const ball_x = 140.0
const ball_y = 166.0
const ball_radius = 54.0

// What's in the ball. `pixels` is how many blocks across its picture is, and `progress` runs from 0
// to 1 while a detail loads.
pub data Vision { good: Good, pixels: Int, progress: F64?, word: Text }

// `scratch` is a canvas that isn't on the page.
pub fn draw(sheet: Sheet, vision: Vision?, scratch: HTMLCanvasElement, is_year_over: Bool) {
  light = vision.map(seen => paint.color_of(seen.good)) else mist
  is_loading = vision?.progress is not none
  sheet.pen.scale(sheet.width / width, sheet.width / width)
  draw_tent(sheet)
  draw_seer(sheet, is_loading)
  draw_table(sheet)
  draw_glass(sheet, light)
  if vision is some(seen) {
    draw_vision(sheet, seen, scratch)
  } else if not is_year_over {
    draw_spinner(sheet)
  }

  sheet.outline("M101 150 A42 42 0 0 1 124 127", cream.css(opacity: 0.55), 4.0)
  for side in [-1.0, 1.0] { draw_hand(sheet, side, is_loading) }
}

fn draw_tent(sheet: Sheet) {
  sheet.box(0.0, 0.0, width, 252.0, "#1d1040")
  for star in 0..40 {
    twinkle = 0.5 + 0.4 * (sheet.time + F64(star)).sin()
    sheet.disc(scatter(star) * width, scatter(star + 99) * 190.0, 1.0, gold.css(opacity: twinkle))
  }

  sheet.shape(
    "M0 0 H112 Q84 92 20 140 Q34 190 30 250 H0Z M280 0 H168 Q196 92 260 140 Q246 190 250 250 H280Z",
    "#6f1d3f",
  )
  sheet.outline(
    "M80 0 Q62 84 14 138 M46 0 Q38 80 8 136 M200 0 Q218 84 266 138 M234 0 Q242 80 272 136",
    "#521431",
    6.0,
  )
  sheet.outline("M0 144 L21 140 M280 144 L259 140", gold.css(), 4.0)
}

// She shuts her eyes while a detail loads.
fn draw_seer(sheet: Sheet, is_loading: Bool) {
  sheet.pen.save()
  sheet.pen.translate(ball_x, (sheet.time * 0.9).sin() * 1.5)
  sheet.shape("M-96 225 Q-92 112 -24 94 H24 Q92 112 96 225Z", "#1d6570")
  sheet.outline("M-30 98 Q-70 124 -74 215 M30 98 Q70 124 74 215", gold.css(opacity: 0.6), 2.0)
  sheet.shape("M-27 48 Q-46 84 -36 112 H36 Q46 84 27 48Z", "#d8d2e6")
  sheet.oval(0.0, 70.0, 25.0, 30.0, "#dba27c")
  sheet.shape("M-31 62 C-46 6 46 6 31 62 Q14 56 0 45 Q-14 56 -31 62Z", "#7b45c4")
  sheet.outline("M-30 48 Q-8 42 12 23 M30 48 Q14 44 4 34", "#a679e8", 2.0)
  sheet.disc(0.0, 42.0, 6.5, gold.css())
  sheet.disc(0.0, 42.0, 3.5, "#d8365f")
  sheet.outline("M-27 78 a6 6 0 1 0 .1 0 M27 78 a6 6 0 1 0 .1 0", gold.css(), 2.0)
  sheet.outline("M1 71 l-4 10 h5", "#b07553", 1.6)
  if is_loading {
    sheet.outline("M-17 69 q6 5 12 0 M5 69 q6 5 12 0", "#3a2030", 2.0)
    sheet.oval(0.0, 90.0, 3.5, 4.0, "#9c2c4b")
  } else {
    sheet.shape("M-18 70 q7 -7 13 0 q-6 5 -13 0 M18 70 q-7 -7 -13 0 q6 5 13 0", "#fff8ee")
    for x in [-10.0, 12.0] { sheet.disc(x, 69.5, 2.7, "#3a2030") }
    sheet.outline("M-18 63 q6 -4 12 -1 M6 61 q6 -5 12 0", "#3a2030", 1.5)
    sheet.outline("M-8 88 q9 6 17 -2", "#9c2c4b", 2.6)
  }

  sheet.pen.restore()
}

fn draw_table(sheet: Sheet) {
  sheet.oval(ball_x, 258.0, 190.0, 50.0, "#3a1a5c")
  sheet.glow(ball_x, 236.0, 70.0, gold, 0.15)
  sheet.shape("M112 208 H168 Q164 224 180 234 Q140 246 100 234 Q116 224 112 208Z", "#c8933c")
  sheet.outline("M108 229 Q140 238 172 229", "#8a5c20", 2.0)
}

fn draw_glass(sheet: Sheet, light: Color) {
  sheet.glow(ball_x, ball_y, 120.0, light, 0.55)
  sheet.disc(ball_x, ball_y, ball_radius + 1.5, light.css())
  sheet.disc(ball_x, ball_y, ball_radius, "#241650")
  for wisp in 0..5 {
    angle = sheet.time * (0.3 + 0.12 * F64(wisp)) + F64(wisp) * 1.3
    sheet.glow(ball_x + angle.cos() * 24.0, ball_y + angle.sin() * 24.0, 32.0, light, 0.28)
  }
}

fn draw_spinner(sheet: Sheet) {
  for dot in 0..10 {
    turn = F64(dot) / 10.0
    age = sheet.time * 0.4 - turn
    color = cream.css(opacity: 0.95 - 0.85 * (age - age.floor()))
    sheet.disc(ball_x + (turn * tau).cos() * 19.0, ball_y + (turn * tau).sin() * 19.0, 3.0, color)
  }
}

// The good is drawn tiny and then blown up, so it's as blocky as its band is wide.
fn draw_vision(sheet: Sheet, vision: Vision, scratch: HTMLCanvasElement) {
  scratch.width = vision.pixels
  scratch.height = vision.pixels
  pen = scratch.get_context("2d") else return
  wares.draw(
    Sheet { ..sheet, pen, width: F64(vision.pixels), height: F64(vision.pixels) },
    vision.good,
  )
  sheet.pen.image_smoothing_enabled = false
  sheet.pen.draw_image(scratch, ball_x - 37.0, ball_y - 44.0, 74, 74)
  sheet.write(vision.word, ball_x, ball_y + 37.0, cream, size: 19)

  progress = vision.progress else return
  sheet.pen.stroke_style = cream.css()
  sheet.pen.line_width = 4
  sheet.pen.begin_path()
  sheet.pen.arc(ball_x, ball_y, ball_radius, -tau / 4.0, tau * (progress - 0.25))
  sheet.pen.stroke()
}

fn draw_hand(sheet: Sheet, side: F64, is_loading: Bool) {
  wave = if is_loading { (sheet.time * 7.0).sin() * 5.0 } else { sheet.time.sin() * 2.0 }
  sheet.pen.save()
  sheet.pen.translate(ball_x + side * 72.0, 172.0 + side * wave)
  sheet.pen.scale(side, 1)
  sheet.oval(1.0, 2.0, 8.5, 14.0, "#dba27c")
  sheet.outline(
    "M-3 -4 Q-5 -18 -11 -25 M2 -6 Q1 -22 -6 -31 M6 -3 Q8 -18 2 -28 M-3 8 L-11 0",
    "#dba27c",
    4.6,
  )
  sheet.shape("M-8 15 L10 11 Q28 28 26 48 Q6 52 -6 42Z", "#25808c")
  sheet.outline("M-7 15 L10 11", gold.css(), 4.0)
  sheet.pen.restore()
}
