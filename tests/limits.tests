import segmented { Field, Limits, Slot, Value }
import ./helpers {
  at, date, first_quarter, judged, limited, office_hours, press, twelve_hour, typed,
}

test "any date can be entered, but only an allowed one is reported" {
  var field = limited([:month, :day, :year], first_quarter)
  expect field.type_text("01")
  expect field.why_no_value() == :blank(:day)
  expect field.type_text("052027")
  expect judged(field) == "01 05 [2027]: too early"
  field.paste("Mar 20, 2027")
  expect field.value() == date(2027, 3, 20)
  field.set(date(2027, 3, 21))
  expect judged(field) == "03 21 [2027]: too late"
  field.set(date(2028, 1, 1))
  expect judged(field) == "01 01 [2028]: too late"
  field.clear()
  expect field.type_text("01052027")
  expect judged(field) == "01 05 [2027]: too early"
}

test "the reason is the first that applies" {
  (text, expected) = each(
    ("", "[hh] mm --: the hour slot is blank"),
    ("807", "08 07 [--]: the period slot is blank"),
    ("807a", "08 07 [AM]: too early"),
    ("1200a", "12 00 [AM]: too early"),
    ("507p", "05 07 [PM]: too late"),
    ("907a", "09 07 [AM]: off the minute step"),
    ("900a", "09 00 [AM]"),
    ("1245p", "12 45 [PM]"),
    ("500p", "05 00 [PM]"),
  )

  var field = limited([:hour, :minute], office_hours, twelve_hour)
  expect field.type_text(text)
  expect judged(field) == expected
}

test "a time between an earliest that's off the step and the first step isn't too early" {
  var field = limited([:hour, :minute], Limits { earliest: at(9, 5), minute_step: 15 })
  field.set(at(9, 7))
  expect field.why_no_value() == :off_step
}

test "the step says nothing of seconds" {
  var field = limited([:hour, :minute, :second], Limits { minute_step: 15 })
  expect field.type_text("091530")
  expect field.value() == Value { hour: 9, minute: 15, second: 30 }
}

test "limits come and go without losing the remembered day" {
  var field = Field.new([:month, :day, :year])
  field.set(date(2027, 1, 31))
  press(edit field, [:up])
  expect judged(field) == "[02] 28 2027"
  field.set_limits(Limits { earliest: date(2027, 3, 1) })
  expect judged(field) == "[02] 28 2027: too early"
  field.set(date(2027, 2, 28))  // It's already on show, though it isn't allowed.
  field.set_limits(Limits {})
  press(edit field, [:down])
  expect field.value() == date(2027, 1, 31)
}

test "new limits leave a waiting digit alone" {
  var field = typed([:month, :day, :year], "011")
  field.set_limits(first_quarter)
  expect judged(field) == "01 [1] yyyy: the year slot is blank"
  expect field.type_text("52027")
  expect field.value() == date(2027, 1, 15)
}

test "an earliest or a latest loses the parts that have no slot" {
  var months = limited([:month, :year], first_quarter)
  months.set(date(2027, each(1, 3), each(1, 31)))
  expect months.value() is not none

  var lasts = limited([:hours, :minutes], Limits { earliest: Value { duration: 30m + 59s } })
  lasts.set(Value { duration: 30m })
  expect lasts.value() == Value { duration: 30m }
}

test "limits that are refused say why, and leave the old ones" {
  var field = limited([:hour, :minute], office_hours, twelve_hour)
  expect field.set_limits(Limits { earliest: at(17, 0), latest: at(9, 0) }) fails :nothing_allowed
  expect field.set_limits(Limits {
    minute_step: each(7, 0, -15, 120, Int.min_value()),
  }) fails :bad_step

  expect field.set_limits(Limits {
    earliest: at(9, 5),
    latest: at(9, 10),
    minute_step: 15,
  }) fails :nothing_allowed

  expect field.set_limits(Limits { earliest: at(23, 46), minute_step: 15 }) fails :nothing_allowed

  for (value, reason) in [(at(8, 45), "too early"), (at(17, 15), "too late")] {
    field.set(value)
    expect judged(field).ends_with(reason)
  }

  field.set(at(9, 7))
  expect field.why_no_value() == :off_step
  field.set_limits(Limits { earliest: at(9, 0), latest: at(9, 0) })
  field.set(at(9, 0))
  expect field.value() == at(9, 0)
}

test "limits have to fit the field's slots" {
  var field = Field.new([:month, :day, :year])
  expect field.set_limits(Limits { minute_step: 15 }) fails :no_minutes
  expect field.set_limits(Limits { earliest: at(9, 0) }) fails :earliest(:missing(:month))
  expect field.set_limits(Limits { latest: date(0, 1, 1) }) fails :latest(:out_of_range(:year))

  var lasts = Field.new([Slot.hours, :minutes])
  expect lasts.set_limits(Limits { latest: Value { duration: each(-1m, 100h) } }) fails :latest(
    :out_of_range(:hours)
  )
}

test "limits are refused for a bad step, then for having no minutes, then for allowing nothing" {
  var field = Field.new([:month, :day, :year])
  backward = Limits { earliest: date(2027, 1, 6), latest: date(2026, 1, 6) }
  expect field.set_limits(Limits { ..backward, minute_step: 7 }) fails :bad_step
  expect field.set_limits(Limits { ..backward, minute_step: 15 }) fails :no_minutes
  expect field.set_limits(Limits { ..backward, minute_step: 1 }) fails :nothing_allowed
}
