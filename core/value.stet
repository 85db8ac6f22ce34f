// What a complete field holds, apart from how it's laid out.

import time { Date, TimeOfDay }

// A part is none if the field has no slot for it. The hour is from 0 to 23 on either clock.
pub data Value {
  year: time.Year? = none,
  month: time.Month? = none,
  day: time.Day? = none,
  hour: time.Hour? = none,
  minute: time.MinuteOrSecond? = none,
  second: time.MinuteOrSecond? = none,
  duration: Duration? = none,
} where if day is some(known) { known <= last_day(year, month) } else { true }

// Returns the last day that a month can have, given what's known of the month and the year.
pub fn last_day(year: Int?, month: Int?) -> time.Day {
  require if month is some(known) { 1 <= known <= 12 }
  claim every day in 1..=31 { (day <= result) == day_exists(year, month, day) }

  leap_year = 2000
  time.days_in_month(year else leap_year, month else 1)
}

pub fn Value.of_date(date: Date) -> Value {
  Value { year: date.year, month: date.month, day: date.day }
}

// Milliseconds are dropped, since no slot holds them.
pub fn Value.of_time(at: TimeOfDay) -> Value {
  Value { hour: at.hour, minute: at.minute, second: at.second }
}

pub fn Value.of_date_time(date: Date, at: TimeOfDay) -> Value {
  Value { ..Value.of_time(at), year: date.year, month: date.month, day: date.day }
}

// Returns none unless the value has a year, a month and a day.
pub fn Value.date(self) -> Date? {
  claim (result is none) == (@year is none or @month is none or @day is none)
  claim if result is some(date) {
    date.year == @year and date.month == @month and date.day == @day
  }

  Date.of(try @year, try @month, try @day)
}

// Returns none unless the value has an hour. A minute or a second that it lacks is 0.
pub fn Value.time(self) -> TimeOfDay? {
  claim (result is none) == (@hour is none)
  claim if result is some(at) {
    at.hour == @hour
      and at.minute == (@minute else 0)
      and at.second == (@second else 0)
      and at.ms == 0
  }

  TimeOfDay { hour: try @hour, minute: @minute else 0, second: @second else 0, ms: 0 }
}

// The Gregorian calendar, written out for the claims. A part that isn't known could be anything.
pub spec fn day_exists(year: Int?, month: Int?, day: Int) -> Bool {
  could_be_leap = if year is some(y) { y % 400 == 0 or (y % 4 == 0 and y % 100 != 0) } else { true }
  match month {
    some(2) => 1 <= day <= 28 or (day == 29 and could_be_leap)
    some(4 | 6 | 9 | 11) => 1 <= day <= 30
    else => 1 <= day <= 31
  }
}

// How two values of one field compare, written out for the claims.
pub spec fn comes_before(a: Value, b: Value) -> Bool {
  if a.duration is some(first) and b.duration is some(second) { return first < second }
  if a.year != b.year { return (a.year else 0) < (b.year else 0) }
  if a.month != b.month { return (a.month else 0) < (b.month else 0) }
  if a.day != b.day { return (a.day else 0) < (b.day else 0) }
  if a.hour != b.hour { return (a.hour else 0) < (b.hour else 0) }
  if a.minute != b.minute { return (a.minute else 0) < (b.minute else 0) }
  (a.second else 0) < (b.second else 0)
}
