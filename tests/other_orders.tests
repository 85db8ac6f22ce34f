// Pastes dates that aren't in the field's order.

import segmented { Field }
import ./helpers { after_paste, bad_day, bad_year, expect_refused, twelve_hour, unreadable }

fn reordered_date_and_time_in_year_month_day(text: Str) -> Text {
  after_paste(Field.new([:year, :month, :day, :hour, :minute], twelve_hour), text)
}

test reordered_date_and_time_in_year_month_day {
  "Jan 6, 2027 3:45 PM"      => "[2027] 01 06 03 45 PM"
  "Jan 6, 2027 15.45"        => "[2027] 01 06 03 45 PM"
  "Jan 6, 2027 3 45 pm"      => "[2027] 01 06 03 45 PM"
  "Jan 6 15:45 2027"         => "[2027] 01 06 03 45 PM"
  "3pm 6 Jan"                => "[yyyy] 01 06 03 00 PM"
  "Jan 6 - 15:45"            => "[yyyy] 01 06 03 45 PM"
  "Jan 6 PM 3:45"            => "[yyyy] 01 06 03 45 PM"
  "Jan 6, 2027 3-4pm"        => unreadable
  "Jan 6, 2027 15:45 EST"    => unreadable
  "Jan 6, 2027 15:45 - 0500" => unreadable
  "Jan 6 15:45 - 0500"       => unreadable
  "Jan 6, 2027 15:45:10"     => "the field has no second slot"
  "Jan 6 15.45"              => bad_year
  "Jan 9-10:30"              => bad_year
  "Jan 9am - 10:30"          => bad_year
  "9:30 - 11 am Jan 2027"    => bad_year
}

fn reordered_date_and_time_in_month_day_year(text: Str) -> Text {
  after_paste(Field.new([:month, :day, :year, :hour, :minute], twelve_hour), text)
}

test reordered_date_and_time_in_month_day_year {
  "Jan 2027 3pm"       => "[01] dd 2027 03 00 PM"
  "2027 Jan 6 15.45"   => "[01] 06 2027 03 45 PM"
  "Jan 6, 2027 3-4pm"  => unreadable
  "Jan 2027 3-4pm"     => bad_day
  "Jan 2027 3 - 4pm"   => bad_day
  "Jan 2027 9am 10:30" => bad_day
  "Jan 2027 15.10"     => bad_day
  "Jan 2027 15 : 10"   => bad_day
  "2027 Jan 6 - 7"     => bad_day
}

test "a time can come with three numbers that start with a year" {
  date = each("2027/01/06", "2027.1.6")
  time = each(" 15:45", " 3:45 PM", " - 15:45", " 15.45", ", 3 45 pm")
  expect reordered_date_and_time_in_month_day_year(date + time) == "[01] 06 2027 03 45 PM"
  expect after_paste(Field.new([:hour, :minute, :month, :day, :year]), "15.45 {date}")
    == "[15] 45 01 06 2027"
}

test "a year that ends one date doesn't start another" {
  expect_refused(
    Field.new([:hour, :minute, :month, :day, :year]),
    each("1.6.2027.3.10", "1.6.2027. 3.10"),
  )
}

test "a time that isn't marked can't come with a date that starts as ISO's does" {
  expect reordered_date_and_time_in_month_day_year("2027-Jan-06 15.30") == unreadable
}
