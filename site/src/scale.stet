// The range of each wish's slider. Every listing falls on a step of every scale.
import ./listings { relisting_days }
import ./terms { Terms, Wish }

const most_bars = 26

pub data Scale { low: i32, high: i32, step: i32 = 1 } where low < high and step > 0

pub fn Scale.for_wish(wish: Wish, today: i32) -> Scale {
  match wish {
    :rent => Scale { low: 600, high: 3700, step: 10 }
    :rooms => Scale { low: 0, high: 4 }
    :area => Scale { low: 300, high: 1600, step: 10 }
    :commute => Scale { low: 5, high: 80 }
    :pets => Scale { low: 0, high: 3 }
    :move_in => Scale { low: today, high: today + relisting_days - 1 }
  }
}

pub fn Scale.clamp(self, amount: Int) -> i32 { i32(amount.clamp(@low, @high)) }

// How far along its slider an amount is, from 0 to 1. A date that has passed is at the start.
pub fn Scale.fraction(self, amount: Int) -> F64 { F64(@clamp(amount) - @low) / F64(@high - @low) }

// Cuts the scale into parts of about the same width, and counts the homes in each.
pub fn Scale.tally(self, wish: Wish, homes: [Terms]) -> List<Int> {
  steps = Int(@high - @low) / @step + 1
  bars = min(steps, most_bars)
  var counts = List.filled(bars, 0)
  for home in homes {
    counts[Int(home.at(wish) - @low) / @step * bars / steps] += 1
  }

  counts
}
