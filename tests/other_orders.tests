// Pastes dates that aren't in the field's order.

import segmented { Field, Slot, Value }
import ./helpers {
  after_paste, bad_day, bad_month, bad_year, blank_date, drawn, expect_refused, press, twelve_hour,
  typed, unreadable,
}

fn date_in_year_month_day(text: Str) -> Text { after_paste(Field.new([:year, :month, :day]), text) }

test date_in_year_month_day {
  "Jan 6, 2027"   => "[2027] 01 06"
  "6 Jan 2027"    => "[2027] 01 06"
  "06-JAN-2027"   => "[2027] 01 06"
  "6Jan2027"      => "[2027] 01 06"
  "Jan 27"        => "[yyyy] 01 27"
  "1/6/2027"      => bad_year
  "6-Jan-27"      => bad_year
  "Jan 6-7"       => bad_year
  "Jan 006"       => bad_year
  "Jan 6, 0000"   => bad_year
  "Feb 30, 2027"  => bad_day
  "Feb 29, 2027"  => bad_day
  "Jan 6-7, 2027" => unreadable
  "Jan 2027 2028" => bad_day
}

test "a year can come before a month's name" {
  expect after_paste(blank_date, "2027 Jan 6") == "[01] 06 2027"
  expect after_paste(Field.new([:day, :month, :year]), "2027 Jan 6") == "[06] 01 2027"
}

test "digits that run together aren't tried in another order" {
  expect after_paste(blank_date, "Jan 450106") == bad_day
}

test "a year that's left out keeps what was chosen" {
  var field = typed([:year, :month, :day], "20240309")
  field.paste("Jan 6")
  expect field.value() == Value { year: 2024, month: 1, day: 6 }
}

test "a day that's left out is kept in mind" {
  var field = typed([:month, :day, :year], "01312024")
  expect field.focus(:month)
  field.paste("Feb 2027")
  expect drawn(field) == "[02] 28 2027"
  press(edit field, [:up])
  expect drawn(field) == "[03] 31 2027"
}

fn reordered_date_and_time_in_year_month_day(text: Str) -> Text {
  after_paste(Field.new([:year, :month, :day, :hour, :minute], twelve_hour), text)
}

test reordered_date_and_time_in_year_month_day {
  "Jan 6, 2027 3:45 PM"      => "[2027] 01 06 03 45 PM"
  "Jan 6, 2027 15.45"        => "[2027] 01 06 03 45 PM"
  "Jan 6, 2027 3 45 pm"      => "[2027] 01 06 03 45 PM"
  "Jan 6 15:45 2027"         => "[2027] 01 06 03 45 PM"
  "3pm 6 Jan"                => "[yyyy] 01 06 03 00 PM"
  "Jan 6 - 15:45"            => "[yyyy] 01 06 03 45 PM"
  "Jan 6 PM 3:45"            => "[yyyy] 01 06 03 45 PM"
  "Jan 6, 2027 3-4pm"        => unreadable
  "Jan 6, 2027 15:45 EST"    => unreadable
  "Jan 6, 2027 15:45 - 0500" => unreadable
  "Jan 6 15:45 - 0500"       => unreadable
  "Jan 6, 2027 15:45:10"     => "the field has no second slot"
  "Jan 6 15.45"              => bad_year
  "Jan 9-10:30"              => bad_year
  "Jan 9am - 10:30"          => bad_year
  "9:30 - 11 am Jan 2027"    => bad_year
}

fn reordered_date_and_time_in_month_day_year(text: Str) -> Text {
  after_paste(Field.new([:month, :day, :year, :hour, :minute], twelve_hour), text)
}

test reordered_date_and_time_in_month_day_year {
  "Jan 2027 3pm"       => "[01] dd 2027 03 00 PM"
  "2027 Jan 6 15.45"   => "[01] 06 2027 03 45 PM"
  "Jan 6, 2027 3-4pm"  => unreadable
  "Jan 2027 3-4pm"     => bad_day
  "Jan 2027 3 - 4pm"   => bad_day
  "Jan 2027 9am 10:30" => bad_day
  "Jan 2027 15.10"     => bad_day
  "Jan 2027 15 : 10"   => bad_day
  "2027 Jan 6 - 7"     => bad_day
}

test "the field's own order is tried before the text's" {
  expect after_paste(Field.new([:month, :year, :day]), "Jan 202706") == "[01] 2027 06"
  expect after_paste(Field.new([:month, :year, :hour]), "Jan 2027 6") == "[01] 2027 06"
  expect after_paste(Field.new([:year, :hour, :minute, :month, :day]), "2027.1.6")
    == "[2027] 01 06 mm dd"
}

test "three numbers that start with a year go in month first and day first" {
  text = each("2027/01/06", "2027.1.6", "2027 / 1 / 6", "2027. 1. 6.")
  expect after_paste(blank_date, text) == "[01] 06 2027"
  expect after_paste(Field.new([:day, :month, :year]), text) == "[06] 01 2027"
}

fn leading_year_in_month_day_year(text: Str) -> Text { after_paste(blank_date, text) }

test leading_year_in_month_day_year {
  "2027/02/30"  => bad_day
  "2027/13/01"  => bad_month
  "13/1/2027"   => bad_month
  "27/01/06"    => bad_month
  "2027/01"     => bad_month
  "2027 01 06"  => bad_month
  "2027/01.06"  => bad_month
  "2027,01,06"  => bad_month
  "02027/01/06" => bad_month
  "2027/1/6/4"  => unreadable
  "6-Jan-27"    => bad_year
}

test "a year, day, month field reads three numbers its own way, or not at all" {
  slots = [Slot.year, :day, :month]
  mark = each("/", ".")
  expect after_paste(Field.new(slots), "2027{mark}01{mark}06") == "[2027] 01 06"
  expect after_paste(Field.new(slots), "2027{mark}01{mark}13") == bad_month
}

test "a time can come with three numbers that start with a year" {
  date = each("2027/01/06", "2027.1.6")
  time = each(" 15:45", " 3:45 PM", " - 15:45", " 15.45", ", 3 45 pm")
  expect reordered_date_and_time_in_month_day_year(date + time) == "[01] 06 2027 03 45 PM"
  expect after_paste(Field.new([:hour, :minute, :month, :day, :year]), "15.45 {date}")
    == "[15] 45 01 06 2027"
}

test "a year that ends one date doesn't start another" {
  expect_refused(
    Field.new([:hour, :minute, :month, :day, :year]),
    each("1.6.2027.3.10", "1.6.2027. 3.10"),
  )
}

test "a time that isn't marked can't come with a date that starts as ISO's does" {
  expect reordered_date_and_time_in_month_day_year("2027-Jan-06 15.30") == unreadable
}
