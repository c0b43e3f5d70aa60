// The crystal ball, and the improvements that profits can buy for it.
import json { Json }

// Speed is in details a fortnight, and reach is in markets ahead.
pub type Power = speed | reach
pub Power is Json

pub const top_level = 3
pub type Level = Int where 0 <= it <= top_level

pub data Grade { amount: Int, cost: Size }

table grade(power: Power, level: Level) -> Grade {
  :speed | 0 => Grade { amount: 3, cost: 0 }
  :speed | 1 => Grade { amount: 5, cost: 300 }
  :speed | 2 => Grade { amount: 7, cost: 500 }
  :speed | _ => Grade { amount: 10, cost: 700 }
  :reach | 0 => Grade { amount: 2, cost: 0 }
  :reach | 1 => Grade { amount: 3, cost: 200 }
  :reach | 2 => Grade { amount: 4, cost: 350 }
  :reach | _ => Grade { amount: 6, cost: 500 }
}

pub data Ball { speed_level: Level = 0, reach_level: Level = 0 }

pub fn Ball.level(self, power: Power) -> Level {
  if power == :speed { @speed_level } else { @reach_level }
}

pub fn Ball.amount(self, power: Power) -> Int { grade(power, @level(power)).amount }

pub fn Ball.next_grade(self, power: Power) -> Grade? {
  grade(power, try Level.of(@level(power) + 1))
}

pub fn Ball.improve(edit self, power: Power) {
  proved require @level(power) < top_level

  if power == :speed { @speed_level += 1 } else { @reach_level += 1 }
}

// An improvement is never free, and always gives more than the grade before it.
pub proof fn improvements_are_worth_having(ball: Ball, power: Power) {
  claim (ball.next_grade(power) is none) == (ball.level(power) == top_level)
  claim if ball.next_grade(power) is some(next) {
    next.cost > 0 and next.amount > ball.amount(power)
  }
}
