// Pastes ranges (rule 16), zones and fractions of a second, whose extra numbers mustn't be taken
// for other parts.

import segmented { Field, Slot }
import ../helpers {
  after_paste, bad_year, blank_date_and_time, blank_time, expect_refused, holding, january_6,
  twelve_hour, unreadable,
}
import ./every_order { Clockface, date_slots, orders, time_slots }

test "a range of times isn't a date and a time" {
  expect_refused(
    holding([:month, :day, :year, :hour, :minute], january_6, twelve_hour),
    each("9.30 - 10.30am", "9am - 10.30"),
  )
  expect_refused(
    holding([:day, :month, :year, :hour, :minute], january_6, twelve_hour),
    "2.10 - 3.30pm",
  )

  no_year = holding([:month, :day, :hour, :minute], january_6, twelve_hour)
  expect_refused(no_year, each("9.30-10.30am", "9.30-10.30"))
}

fn date_and_time_that_look_like_a_range(text: Str) -> Text {
  after_paste(holding([:day, :month, :year, :hour, :minute], january_6, twelve_hour), text)
}

// None of these is only two possible times and a dash.
test date_and_time_that_look_like_a_range {
  "2.10 3.30pm"        => "[02] 10 2027 03 30 PM"
  "2/10 - 3.30pm"      => "[02] 10 2027 03 30 PM"
  "2.10.2027 - 3.30pm" => "[02] 10 2027 03 30 PM"
  "02.10 - 15:30"      => "[02] 10 2027 03 30 PM"
  "2.10. - 3.30pm"     => "[02] 10 2027 03 30 PM"
  "2 Oct - 3.30pm"     => "[02] 10 2027 03 30 PM"
  "2.9 - 3.30pm"       => "[02] 09 2027 03 30 PM"
  "24.12 - 3.30pm"     => "[24] 12 2027 03 30 PM"
  "25.12 - 3.30pm"     => "[25] 12 2027 03 30 PM"
}

// Writes a time in each way that needs no colon. Most of these would also do as a date.
fn possible_times(hour: Int, minute: Int) -> List<Text> {
  dotted = "{hour}.{minute.zero_pad(2)}"
  [dotted, "{dotted}pm", "{dotted} p.m.", "PM {dotted}", "{hour}pm", "{hour} PM", "pm{hour}"]
}

test "two possible times with only a dash between are refused by every field" {
  clock = each(Clockface.twenty_four, :period_by_default, :period_before_hour)
  dash = each("-", " - ")
  for order in orders(date_slots + time_slots) {
    field = clock.field(order)
    for time in possible_times(3, 10) {
      expect_refused(field, "{time}{dash}11.07")
      expect_refused(field, "11.07{dash}{time}")
    }
  }
}

test "a range is refused whatever its hours and minutes are" {
  order = each([Slot.month, :day], [:day, :month])[..] + time_slots
  field = each(Clockface.all).field(order)
  dash = each("-", " - ", "- ", " -")
  for hour in 0..=23 {
    for minute in [0, 1, 12, 30, 59] {
      for time in possible_times(hour, minute) {
        expect_refused(field, "{time}{dash}11.07")
        expect_refused(field, " 11.07{dash}{time}\n")
      }
    }
  }
}

test "a range of times with a colon, or with AM or PM, is refused by every field" {
  (start, end) = each(
    ("3", "4pm"),
    ("3", "4 pm"),
    ("3", "4:10"),
    ("3", "4:10 pm"),
    ("3pm", "4"),
    ("3pm", "4pm"),
    ("3pm", "4:10"),
    ("3:10", "4"),
    ("3:10", "4pm"),
    ("3:10", "4:10"),
  )

  clock = each(Clockface.twenty_four, :period_by_default)
  for order in orders(date_slots + time_slots) {
    field = clock.field(order)
    for dash in ["-", " - ", "- ", " -"] {
      expect_refused(field, "{start}{dash}{end}")
      for date in ["11/7/2027", "2027/11/07", "Nov 7, 2027"] {
        expect_refused(field, "{date} {start}{dash}{end}")
      }
    }
  }
}

test "an hour with AM or PM is refused beside another time" {
  clock = each(Clockface.all)
  for order in orders(date_slots + time_slots) {
    field = clock.field(order)
    for text in ["3pm 4:10", "3pm, 4:10", "3:10 4pm", "3:10/4 pm"] { expect_refused(field, text) }
  }
}

test "the other end of a range isn't a minute or a month, and a zone isn't a year" {
  expect after_paste(blank_time, "3-4pm") == unreadable
  expect after_paste(blank_date_and_time, each("9:30 - 11am", "9am-5:30", "Jan 6 09:30 - 0500"))
    == unreadable
}

test "a range or a zone can't come with three numbers that start with a year" {
  date = each("2027/01/06", "2027.1.6")
  rest =
    each("-07", " - 07", "-07 3pm", " 3-4pm", " 9-10:30", " 15:45-05", " 15:45 - 0500", " 15:45Z")
  expect_refused(Field.new([:month, :day, :year, :hour, :minute]), date + rest)
  expect_refused(Field.new([:month, :day, :year, :hour, :minute]), "2027.1.6 - 1.7")
}

test "a range of days isn't an hour and a day" {
  expect after_paste(
    Field.new([:hour, :year, :month, :day]),
    each("6-7 Jan 2027", "6 - 7 Jan 2027"),
  ) == bad_year
}

test "a full stop after a time isn't a fraction" {
  expect after_paste(blank_date_and_time, "1.6.2027 09:30.") == "[01] 06 2027 09 30 00"
}

test "a stop or a comma after a time is a fraction only if a digit follows it" {
  date = each("1/6/2027", "1.6.2027", "1-6-2027", "Jan 6,2027", "2027-01-06")
  time = "09:30:10" + each(".", ",")
  expect after_paste(blank_date_and_time, each("{date} {time}", "{time} {date}"))
    == "[01] 06 2027 09 30 10"
  expect after_paste(blank_date_and_time, each("{date} {time}5", "{time}5 {date}")) == unreadable
}
