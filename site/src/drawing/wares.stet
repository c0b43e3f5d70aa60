// A picture of each good, in a square from -50 to 50.
import browser
import ../goods { Good }
import ./paint { Sheet }

pub fn draw(sheet: Sheet, good: Good) {
  sheet.pen.save()
  sheet.pen.scale(sheet.width / 100.0, sheet.height / 100.0)
  sheet.pen.translate(50, 50)
  match good {
    :onions => draw_onion(sheet)
    :candles => draw_candle(sheet)
    :wool => draw_sheep(sheet)
  }

  sheet.pen.restore()
}

fn draw_onion(sheet: Sheet) {
  sheet.outline("M0 -22 Q-2 -36 -11 -43 M0 -22 Q2 -36 8 -45", "#8fd47a", 5.0)
  sheet.outline("M0 36 v8 M-4 36 l-5 7 M4 36 l5 7", "#ead9b5", 2.5)
  sheet.shape("M-4 -26 C-8 -12 -33 -10 -33 12 C-33 46 33 46 33 12 C33 -10 8 -12 4 -26Z", "#e5609f")
  sheet.outline("M-2 -18 C-24 6 -24 24 -8 35 M2 -18 C24 6 24 24 8 35 M0 -14 V35", "#ffc4e0", 2.0)
}

fn draw_candle(sheet: Sheet) {
  sheet.glow(0.0, -26.0, 24.0, paint.gold, 0.6)
  sheet.box(-12.0, -8.0, 24.0, 44.0, "#f3d9a0")
  sheet.shape("M-12 -9 H12 V4 q-4 6 -7 0 v8 q-4 7 -8 0 V0 q-5 5 -9 0Z", "#fff8e6")
  sheet.shape("M-30 34 H30 Q26 45 0 45 Q-26 45 -30 34Z", "#d9973a")
  sheet.shape("M0 -46 C16 -24 9 -11 0 -11 C-9 -11 -14 -24 0 -46Z", "#ff9d33")
  sheet.oval(0.0, -20.0, 4.0, 7.0, "#fff3b8")
}

const curls = [
  (-24.0, 2.0), (-18.0, -14.0), (0.0, -19.0), (15.0, -11.0), (13.0, 9.0), (-8.0, 11.0),
  (-4.0, -3.0),
]

fn draw_sheep(sheet: Sheet) {
  sheet.outline("M-18 16 V37 M10 16 V37", "#7086b8", 6.0)
  for (x, y) in curls { sheet.disc(x, y + 2.0, 17.0, "#82c8ff") }
  for (x, y) in curls { sheet.disc(x, y, 15.0, "#e6f4ff") }
  sheet.oval(31.0, -4.0, 11.0, 14.0, "#56699c")
  sheet.oval(31.0, -11.0, 18.0, 4.0, "#56699c")
  sheet.oval(31.0, -18.0, 10.0, 7.0, "#ffffff")
  sheet.disc(27.0, -4.0, 2.0, "#ffffff")
  sheet.disc(36.0, -4.0, 2.0, "#ffffff")
}
