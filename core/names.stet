// The English names of the periods.

import ./layout { am }

pub fn period_name(period: Int) -> Str {
  if period == am { "AM" } else { "PM" }
}
