import segmented { Field, Limits, Slot, Value }
import ./helpers { at, date, first_quarter, judged, limited, office_hours, press, twelve_hour }

const quarter_hours = Limits { minute_step: 15 }
const year_to_minute: List<Slot> = [:year, :month, :day, :hour, :minute]

// Draws a field after a text has been pasted into it and corrected.
fn corrected(take field: Field, text: Str) -> Text {
  field.paste(text)
  field.correct()
  judged(field)
}

test "a time is corrected to the next allowed one, or else the last" {
  field = limited([:hour, :minute], office_hours, twelve_hour)
  expect corrected(field, "9:07 AM") == "[09] 15 AM"
  expect corrected(field, "6:00 AM") == "[09] 00 AM"
  expect corrected(field, "11:50 AM") == "[12] 00 PM"
  expect corrected(field, "12:50 PM") == "[01] 00 PM"
  expect corrected(field, "8:00 PM") == "[05] 00 PM"
}

test "a correction carries into whatever larger slots there are" {
  (slots, text, expected) = each<(List<Slot>, Str, Str)>(
    ([:hour, :minute], "23:50", "[23] 45"),
    ([:hour, :minute, :second], "09:07:30", "[09] 15 00"),
    ([:hour, :minute, :second], "23:50:30", "[23] 45 59"),
    (year_to_minute, "2027-12-31 23:50", "[2028] 01 01 00 00"),
    (year_to_minute, "2027-02-28 23:50", "[2027] 03 01 00 00"),
    (year_to_minute, "2028-02-28 23:50", "[2028] 02 29 00 00"),
    (year_to_minute, "9999-12-31 23:50", "[9999] 12 31 23 45"),
    ([:month, :day, :hour, :minute], "Feb 28 23:50", "[02] 29 00 00"),
    ([:year, :minute], "2027 50", "[2028] 00"),
    ([:minutes, :seconds], "61:01", "[75] 00"),
    ([:minutes, :seconds], "91:01", "[90] 59"),
  )

  expect corrected(limited(slots, quarter_hours), text) == expected
}

test "an earliest or a latest that's off the step isn't a correction" {
  limits = Limits { earliest: at(9, 5), latest: at(10, 20), minute_step: 15 }
  field = limited([:hour, :minute], limits)
  expect corrected(field, "8:00") == "[09] 15"
  expect corrected(field, each("10:16", "11:00")) == "[10] 15"
}

test "correcting only the time keeps the remembered day" {
  var field = limited(year_to_minute, quarter_hours)
  field.paste("2027-01-31 09:07")
  expect field.focus(:month)
  press(edit field, [:up])
  field.correct()
  press(edit field, [:up])
  expect field.value() == Value { year: 2027, month: 3, day: 31, hour: 9, minute: 15 }
}

test "correcting the date forgets the remembered day, even if the same day is on show" {
  var field = limited([:month, :day, :year], Limits { earliest: date(2028, 2, 28) })
  field.set(date(2027, 1, 31))
  field.paste("February")
  field.correct()
  expect judged(field) == "[02] 28 2028"
  press(edit field, [:up])
  expect field.value() == date(2028, 3, 28)
}

test "correcting ends typing, and leaves focus" {
  var field = limited([:hour, :minute], quarter_hours)
  expect field.type_text("94")
  field.correct()
  expect judged(field) == "09 [15]"
}

test "correcting leaves even a waiting digit, if a slot is blank or the value is allowed" {
  var field = limited([:month, :day, :year], each(first_quarter, Limits {}))
  expect field.type_text("021")
  field.correct()
  expect judged(field) == "02 [1] yyyy: the year slot is blank"

  field.set(date(2027, 2, 20))
  expect field.type_text("1")
  field.correct()
  expect judged(field) == "02 [1] 2027"
}

test "limits a year apart allow only one day in a field with no year" {
  var field =
    limited([:month, :day], Limits { earliest: date(2027, 1, 6), latest: date(2028, 1, 6) })
  expect field.type_text("0315")
  expect judged(field) == "03 [15]: too late"
  field.correct()
  expect judged(field) == "01 [06]"
}
