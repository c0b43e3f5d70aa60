// Where each market day goes across a chart, from 0 at its left edge to 1 at its right. The past is
// squeezed in on the left, and each day to come has a column.
import ../calendar { Day, last_day }

const margin = 0.075

// The room between today's price and the first column.
const gap = 0.04

pub data Timeline { today: Day, last_shown: Day, column_width: F64 }

pub fn Timeline.new(today: Day, reach: Int) -> Timeline {
  // A column beyond the ball's reach shows what an improvement would buy.
  columns = (reach + 1).clamp(4, 6)
  past = min(0.32, margin + gap + 0.04 * F64(today + 1))
  Timeline {
    today,
    last_shown: min(today + columns, last_day),
    column_width: (1.0 - past) / F64(columns),
  }
}

// Where the first column starts.
pub fn Timeline.future(self) -> F64 { 1.0 - @column_width * F64(@last_shown - @today) }

pub fn Timeline.width(self, day: Day) -> F64 {
  if day > @today { @column_width } else { (@future() - gap - margin) / F64(max(@today, 1)) }
}

pub fn Timeline.center(self, day: Day) -> F64 {
  if day > @today { return @future() + @column_width * (F64(day - @today) - 0.5) }
  @future() - gap - @width(day) * F64(@today - day)
}

test "the days that are shown fit the chart, in order" {
  timeline = Timeline(each(0..=last_day), each(2, 3, 4, 6))
  expect timeline.center(0) > 0.0 and timeline.center(timeline.last_shown) < 1.0
  for day in 0..last_day { expect timeline.center(day) < timeline.center(day + 1) }
}
