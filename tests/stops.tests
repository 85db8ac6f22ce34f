import segmented { Field, Key, Limits, Options, Slot, Value }
import ./helpers { at, date, first_quarter, judged, limited, office_hours, press, twelve_hour }

const over_new_year = Limits { earliest: date(2026, 12, 20), latest: date(2027, 1, 10) }

fn after(edit field: Field, keys: [Key]) -> Text {
  press(edit field, keys)
  judged(field)
}

test "a spin keeps to the allowed numbers that go with the larger slots on its left" {
  var field = limited([:year, :month, :day], first_quarter)
  field.set(date(2027, 1, 31))
  expect after(edit field, [:right, :up]) == "2027 [02] 28"
  expect after(edit field, [:up]) == "2027 [03] 31: too late"
  expect after(edit field, [:up]) == "2027 [01] 31"
  expect after(edit field, [:right, :up]) == "2027 01 [06]"

  // No allowed date is in 2020.
  field.set(date(2020, 5, 5))
  expect after(edit field, [:left, :up]) == "2020 [06] 05: too early"
}

test "a larger slot on the right doesn't hold a spin back" {
  var field = limited([:month, :day, :year], over_new_year)
  field.set(date(2026, 12, 25))
  expect after(edit field, [:up]) == "[01] 25 2026: too early"
  expect after(edit field, [:right, :up]) == "01 [01] 2026: too early"
  expect after(edit field, [:right, :up]) == "01 01 [2027]"

  field = limited([:year, :month, :day], over_new_year)
  field.set(date(2026, 12, 25))
  expect after(edit field, [:right, :up]) == "2026 [12] 25"
}

test "a time spins through office hours by quarters" {
  var field = limited([:hour, :minute], office_hours, twelve_hour)
  expect field.type_text("907a")
  expect judged(field) == "09 07 [AM]: off the minute step"
  expect after(edit field, [:left, :down]) == "09 [00] AM"
  field.spin(5)
  expect judged(field) == "09 [15] AM"
  expect after(edit field, [:left, :down]) == "[05] 15 AM: too early"
  expect after(edit field, [:right, :up]) == "05 [00] AM: too early"
  expect after(edit field, [:up]) == "05 [00] AM: too early"
}

test "a period on the left limits the hour, and 12 is its first" {
  var field = limited([:period, :hour, :minute], office_hours, twelve_hour)
  field.set(at(17, 0))
  expect after(edit field, [:right, :up]) == "PM [12] 00"
  expect after(edit field, [:up]) == "PM [01] 00"
}

test "a blank slot spins in from its lowest or highest stop" {
  (key, expected) = each((Key.up, at(9, 0)), (Key.down, at(17, 0)))
  var field = limited([:hour, :minute], office_hours)
  press(edit field, [key, :right, key])
  expect field.value() == expected

  // A blank hour doesn't count.
  field.clear()
  expect after(edit field, [:right, :down]) == "hh [45]: the hour slot is blank"
}

test "a twelve-hour slot's lowest stop is its lowest number, not its earliest hour" {
  (key, hour) = each((Key.up, "[01]"), (Key.down, "[12]"))
  var field = limited([:hour, :minute], office_hours, twelve_hour)
  expect after(edit field, [key]).starts_with(hour)
}

test "a blank year goes to the stop nearest the starting year" {
  (limits, year) = each(
    (Limits { latest: date(2009, 1, 6) }, 2009),
    (Limits { earliest: date(2040, 1, 6) }, 2040),
    (Limits { earliest: date(2009, 1, 6) }, 2027),
  )

  var field = limited([:month, :day, :year], limits, Options { start_year: 2027 })
  expect after(edit field, [:right, :right, each(Key.up, :down)]).starts_with("mm dd [{year}]")
}

test "a year whose values are all off the step isn't a stop" {
  earliest = Value { year: 2027, month: 12, day: 31, hour: 23, minute: 50 }
  var field = limited([:year, :month, :day, :hour, :minute], Limits { earliest, minute_step: 15 })
  expect after(edit field, [:up]).starts_with("[2028]")
}

test "with no stop left, a spin ignores the ends and keeps the step" {
  var field = limited([:hour, :minute, :second], Limits {
    earliest: Value { ..at(9, 0), second: 0 },
    minute_step: 15,
  })

  expect field.type_text("080700")
  expect after(edit field, [:up]) == "08 07 [01]: too early"
  expect after(edit field, [:left, :up]) == "08 [15] 01: too early"
}

test "a duration spins by its step" {
  limits = Limits {
    earliest: Value { duration: 30m },
    latest: Value { duration: 2h },
    minute_step: 30,
  }

  var field = limited([:hours, :minutes], limits)
  expect after(edit field, [:up, :right, :up]) == "00 [30]"
  expect after(edit field, [:left, :down]) == "[02] 30: too late"
  field.correct()
  expect judged(field) == "[02] 00"
}

test "the longest spins in the widest duration answer at once" {
  limits = Limits { earliest: Value { duration: 1m }, minute_step: 15 }
  var field = limited([:minutes], limits, Options { leading_digits: 7 })
  for _ in 0..1000 {
    field.clear()
    field.spin(Int.max_value())
    field.spin(Int.min_value())
  }

  // The two come to one step down from just below the lowest stop.
  expect judged(field) == "[9999975]"
}

test "seconds after minutes that are off the step spin at once" {
  slots: List<Slot> = [:minute, :second, :hour, :day, :month, :year]
  var field = limited(slots, Limits { minute_step: 15 })
  expect field.type_text("07")
  expect after(edit field, [:down]).starts_with("07 [59]")
}
