import segmented { Field, Options, Slot }
import time { TimeOfDay }
import ./helpers {
  after_paste, bad_hour, bad_minute, blank_date_and_time, blank_time, twelve_hour, unreadable,
}

fn time_on_twelve_hours(text: Str) -> Text { after_paste(blank_time, text) }

test time_on_twelve_hours {
  "3:45 PM"          => "[03] 45 PM"
  "3:45\u{202f}a.m." => "[03] 45 AM"
  "3.45p"            => "[03] 45 PM"
  "0345pm"           => "[03] 45 PM"
  "3pm"              => "[03] 00 PM"
  "3:45"             => "[03] 45 --"
  "15:45"            => "[03] 45 PM"
  "15:45 PM"         => "[03] 45 PM"
  "0:45"             => "[12] 45 AM"
  "3:45:00 PM"       => "[03] 45 PM"
  "pm"               => "[hh] mm PM"
  "3:45:10 PM"       => "the field has no second slot"
  "15:45 AM"         => bad_hour
  "0:45 PM"          => bad_hour
  "24:00"            => bad_hour
  "3:60"             => bad_minute
  "3:45 AM PM"       => unreadable
  ":45"              => unreadable
  "3:4 5:6"          => unreadable
}

fn date_and_time_with_seconds(text: Str) -> Text { after_paste(blank_date_and_time, text) }

test date_and_time_with_seconds {
  "1/6/2027 12:05:09 AM"   => "[01] 06 2027 00 05 09"
  "12:05 PM, 6 Jan 2027"   => "[01] 06 2027 12 05 00"
  "2027-01-06T09:30"       => "[01] 06 2027 09 30 00"
  "01062027093000"         => "[01] 06 2027 09 30 00"
  "1/6/2027"               => "[01] 06 2027 hh mm ss"
  "3:15"                   => "[mm] dd yyyy 03 15 00"
  "3 pm"                   => "[mm] dd yyyy 15 00 00"
  "pm"                     => "the field has no period slot"
  "09:30:00.5"             => unreadable
  "09:30-05"               => unreadable
  "Jan 6 09:30 -0500"      => unreadable
  "09:30pm-05"             => unreadable
  "Jan 9pm-05"             => unreadable
  "09:30,-05"              => unreadable
  "09:30 Jan-06"           => "[01] 06 yyyy 09 30 00"
  "09:30, 1.6.2027"        => "[01] 06 2027 09 30 00"
  "2027-01-06T09:30Z"      => unreadable
  "2027-01-06T09:30+01:00" => unreadable
  "2027-01-06T09:30-05:00" => unreadable
  "2027-01-06T09:30-05"    => unreadable
  "2027-01-06T09:30:00.5"  => unreadable
}

fn field_with_time_before_date(text: Str) -> Text {
  after_paste(Field.new([:hour, :minute, :month, :day], twelve_hour), text)
}

test field_with_time_before_date {
  "Jan 6"       => "[hh] mm -- 01 06"
  "1/6"         => "[hh] mm -- 01 06"
  "Jan 6 3pm"   => "[03] 00 PM 01 06"
  "1.6 3pm"     => "[03] 00 PM 01 06"
  "3pm 1 6"     => "[03] 00 PM 01 06"
  "1 6"         => "[01] 06 -- mm dd"
  "3 10 pm"     => "[03] 10 PM mm dd"
  "pm 3 10"     => "[03] 10 PM mm dd"
  "3 10 Jan 6"  => "[03] 10 -- 01 06"
  "3 10 pm 1/6" => "[03] 10 PM 01 06"
  "Jan 6 3 10"  => unreadable
  "1/6 3 10"    => unreadable
  "1 6 3 10 pm" => unreadable
}

fn field_with_date_before_time(text: Str) -> Text {
  after_paste(Field.new([:month, :day, :year, :hour, :minute], twelve_hour), text)
}

test field_with_date_before_time {
  "3.10 pm"          => "[mm] dd yyyy 03 10 PM"
  "3pm Jan 6"        => "[01] 06 yyyy 03 00 PM"
  "6.Jan.3pm"        => "[01] 06 yyyy 03 00 PM"
  "1/6/2027 3.10"    => "[01] 06 2027 03 10 --"
  "1/6/2027 3 10 pm" => "[01] 06 2027 03 10 PM"
  "6-Jan-2027 3.10"  => "[01] 06 2027 03 10 --"
  "1 6 2027 3pm"     => "[01] 06 2027 03 00 PM"
  "010620270310pm"   => "[01] 06 2027 03 10 PM"
  "3 10 pm"          => unreadable
  "1/6 pm"           => unreadable
  "Jan 6 0310pm"     => unreadable
  "3 10 pm 1 6"      => unreadable
}

test "an ISO time is on the twenty-four-hour clock" {
  slots = [Slot.year, :month, :day, :hour, :minute]
  expect after_paste(Field.new(slots, twelve_hour), "2027-01-06 09:30") == "[2027] 01 06 09 30 AM"
  expect after_paste(Field.new(slots, twelve_hour), "2027-01-06 12:30") == "[2027] 01 06 12 30 PM"
}

test "every hour can be pasted from either clock into either" {
  hour = each(0..24)
  var field = Field.new([:hour, :minute], each(Options {}, twelve_hour))
  field.paste("{(hour + 11) % 12 + 1}:30 {if hour < 12 { "AM" } else { "PM" }}")
  expect field.value()?.time() == TimeOfDay.of(hour, 30, 0)
  field.paste("{hour}:45")
  expect field.value()?.time() == TimeOfDay.of(hour, 45, 0)
}

test "spaces don't hide a colon or a slash" {
  expect after_paste(blank_date_and_time, "3 : 15") == "[mm] dd yyyy 03 15 00"
  expect after_paste(Field.new([:hour, :minute, :month, :day], twelve_hour), "1 / 6")
    == "[hh] mm -- 01 06"
}

test "the hour after a T isn't a day" {
  expect after_paste(blank_date_and_time, "2027-01T09") == unreadable
}

test "a T is only read between an ISO date and its time" {
  date = each("2027-01", "2027-01-06")
  text = date + each("", " 09", " 09:30", " 09:30:10")
  for at in 0..=text.size {
    is_between = text.has(':') and date.size <= at <= date.size + 1
    var field = Field.new([:month, :day, :year, :hour, :minute, :second])
    with_t = "{text[..at]}T{text[at..]}"
    if is_between {
      expect after_paste(blank_date_and_time, with_t) == after_paste(blank_date_and_time, text)
    } else {
      expect field.paste(with_t) fails _
    }
  }
}
