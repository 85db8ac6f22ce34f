// Converts an hour between the twelve-hour clock and the twenty-four-hour one.

import ./layout { am, pm }

pub fn hour_of_day(hour: Int, period: Int) -> Int {
  hour.floor_mod(12) + if period == pm { 12 } else { 0 }
}

// Returns the hour from 1 to 12, and its period.
pub fn on_twelve_hours(hour: Int) -> (Int, Int) {
  within_period = hour.floor_mod(12)
  (if within_period == 0 { 12 } else { within_period }, if hour < 12 { am } else { pm })
}
