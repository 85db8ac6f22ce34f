// Pastes texts that look like one thing and say another, into a field that's already filled.

import segmented { Slot }
import ./helpers {
  after_paste, drawn, expect_refused, holding, january_6, twelve_hour, typed, unreadable,
}

test "a range of times isn't a date and a time" {
  expect_refused(
    holding([:month, :day, :year, :hour, :minute], january_6, twelve_hour),
    each("9.30 - 10.30am", "9am - 10.30"),
  )
  expect_refused(
    holding([:day, :month, :year, :hour, :minute], january_6, twelve_hour),
    "2.10 - 3.30pm",
  )

  no_year = holding([:month, :day, :hour, :minute], january_6, twelve_hour)
  expect_refused(no_year, each("9.30-10.30am", "9.30-10.30"))
}

fn date_and_time_that_look_like_a_range(text: Str) -> Text {
  after_paste(holding([:day, :month, :year, :hour, :minute], january_6, twelve_hour), text)
}

// None of these is only two possible times and a dash.
test date_and_time_that_look_like_a_range {
  "2.10 3.30pm"        => "[02] 10 2027 03 30 PM"
  "2/10 - 3.30pm"      => "[02] 10 2027 03 30 PM"
  "2.10.2027 - 3.30pm" => "[02] 10 2027 03 30 PM"
  "02.10 - 15:30"      => "[02] 10 2027 03 30 PM"
  "2.10. - 3.30pm"     => "[02] 10 2027 03 30 PM"
  "2 Oct - 3.30pm"     => "[02] 10 2027 03 30 PM"
  "2.9 - 3.30pm"       => "[02] 09 2027 03 30 PM"
  "24.12 - 3.30pm"     => "[24] 12 2027 03 30 PM"
  "25.12 - 3.30pm"     => "[25] 12 2027 03 30 PM"
}

fn time_in_minute_second(text: Str) -> Text {
  after_paste(holding([:minute, :second], january_6), text)
}

test time_in_minute_second {
  "12:30"    => "[12] 30"
  "45:07"    => "[45] 07"
  "5 : 07"   => "[05] 07"
  "12:60"    => "the second slot can't hold that number"
  "12:30 pm" => "the field has no hour slot"
  "1:12:30"  => "the field has no hour slot"
  ":30"      => unreadable
  "12:"      => unreadable
}

test "a time with a colon is refused by a field with no hour, unless that's just minute, second" {
  slots = each([Slot.second, :minute], [:day, :minute], [:minute, :day])
  expect_refused(holding(slots, january_6), "12:30")
  expect_refused(holding([:day, :minute, :second], january_6), "12:30")
}

fn third_number_after_day_and_month(text: Str) -> Text {
  after_paste(holding([:day, :month, :hour, :minute], january_6), text)
}

// A year of two digits isn't an hour.
test third_number_after_day_and_month {
  "6.1.21 3pm"     => unreadable
  "6-1-21 3pm"     => unreadable
  "6 / 1 / 21 3pm" => unreadable
  "6/1/ 21"        => unreadable
  "6/1/21 3pm"     => unreadable
  "6.1.21"         => unreadable
  "6 1 21 3pm"     => unreadable
  "6. 1. 09. 3pm"  => unreadable
  "6 Jan 21. 3pm"  => unreadable
  "06.01.09 03 PM" => unreadable
}

// An hour can follow a day and a month.
test third_number_after_day_and_month {
  "7.3 3pm"         => "[07] 03 15 00"
  "7.3. 21.03"      => "[07] 03 21 03"
  "07.03.21.03"     => "[07] 03 21 03"
  "07.03.21 03"     => "[07] 03 21 03"
  "7-3-21-03"       => "[07] 03 21 03"
  "7-3-21.03"       => "[07] 03 21 03"
  "7.3. 21"         => "[07] 03 21 45"
  "7. 3. 21 30"     => "[07] 03 21 30"
  "7. 3. 10 15 pm"  => "[07] 03 22 15"
  "7-3-10 pm"       => "[07] 03 22 00"
  "7. 3. 10 00 pm"  => "[07] 03 22 00"
  "7 3 10 5 pm"     => "[07] 03 22 05"
  "7/3 / 21 03"     => "[07] 03 21 03"
  "7 / 3 / 21 : 03" => "[07] 03 21 03"
}

fn colon_between_date_and_time(text: Str) -> Text {
  after_paste(holding([:year, :month, :day, :hour, :minute, :second], january_6), text)
}

// A colon can't join a date to its time, unless it has spaces around it.
test colon_between_date_and_time {
  "2027-03-07:09:30"       => unreadable
  "2027/03/07:09:30"       => unreadable
  "2027.03.07:09:30"       => unreadable
  "2027-Mar-07:09:30"      => unreadable
  "2027-03-07 : 09:30"     => "[2027] 03 07 09 30 00"
  "2027-03-07T09:30"       => "[2027] 03 07 09 30 00"
  "2027-03-07-09:10:15"    => "[2027] 03 07 09 10 15"
  "2027. Mar. 7. 09:10:15" => "[2027] 03 07 09 10 15"
  "Mar. 7. 2027. 09:10:15" => "[2027] 03 07 09 10 15"
  "2027-03 07:09:30"       => "[2027] 03 06 07 09 30"
}

test "a day that a colon joins to a time isn't its hour, even in a field with no seconds" {
  expect_refused(
    holding([:month, :day, :year, :hour, :minute], january_6),
    each("2027-03-07:09:00", "2027-03-07:9pm"),
  )
}

test "a time with colons can follow a day and a month closely" {
  expect third_number_after_day_and_month(
    each("7.3.21:03", "7/3/21:03", "7-3-9:03pm", "7. 3. 21:03:00")
  ) == "[07] 03 21 03"
  expect_refused(
    holding([:day, :month, :hour, :minute], january_6),
    each("7.3.21:09:00", "7/3/21:9pm"),
  )
}

test "ISO's order wins in a year, day, month field" {
  expect after_paste(holding([:year, :day, :month], january_6), "2027-06-01") == "[2027] 01 06"
}

test "a text that's too long is refused if it's pasted, but starts the last slot again if typed" {
  expect_refused(holding([:hour, :minute], january_6), "9:30:15")
  expect drawn(typed([:hour, :minute], "9:30:15")) == "09 [15]"
}
