// Pastes texts that look like one thing and say another, into a field that's already filled.

import segmented { Field, Options, Slot, Value }
import ./helpers {
  after_paste, drawn, expect_refused, holding, january_6, twelve_hour, typed, unreadable,
}

test "a range of times isn't a date and a time" {
  expect_refused(
    holding([:month, :day, :year, :hour, :minute], january_6, twelve_hour),
    each("9.30 - 10.30am", "9am - 10.30"),
  )
  expect_refused(
    holding([:day, :month, :year, :hour, :minute], january_6, twelve_hour),
    "2.10 - 3.30pm",
  )

  no_year = holding([:month, :day, :hour, :minute], january_6, twelve_hour)
  expect_refused(no_year, each("9.30-10.30am", "9.30-10.30"))
}

fn date_and_time_that_look_like_a_range(text: Str) -> Text {
  after_paste(holding([:day, :month, :year, :hour, :minute], january_6, twelve_hour), text)
}

// None of these is only two possible times and a dash.
test date_and_time_that_look_like_a_range {
  "2.10 3.30pm"        => "[02] 10 2027 03 30 PM"
  "2/10 - 3.30pm"      => "[02] 10 2027 03 30 PM"
  "2.10.2027 - 3.30pm" => "[02] 10 2027 03 30 PM"
  "02.10 - 15:30"      => "[02] 10 2027 03 30 PM"
  "2.10. - 3.30pm"     => "[02] 10 2027 03 30 PM"
  "2 Oct - 3.30pm"     => "[02] 10 2027 03 30 PM"
  "2.9 - 3.30pm"       => "[02] 09 2027 03 30 PM"
  "24.12 - 3.30pm"     => "[24] 12 2027 03 30 PM"
  "25.12 - 3.30pm"     => "[25] 12 2027 03 30 PM"
}

fn focused(slots: [Slot], active: Slot) -> Field {
  var field = holding(slots, january_6, twelve_hour)
  expect field.focus(active)
  field
}

test "one number is refused while AM or PM is active" {
  expect_refused(focused([:day, :month, :year, :hour, :minute], :period), "30")
  expect_refused(focused([:hour, :minute], :period), "10")
}

test "a whole time, or an hour with its AM or PM, goes in while AM or PM is active" {
  expect after_paste(focused([:hour, :minute], :period), "1030") == "10 30 [PM]"
  expect after_paste(focused([:hour, :minute], :period), "10am") == "10 00 [AM]"
  expect after_paste(focused([:hour, :minute], :minute), "10") == "03 [10] PM"
}

test "AM or PM before the hour doesn't take the day for its hour" {
  expect after_paste(
    holding([:year, :month, :day, :period, :hour], january_6, twelve_hour),
    "2027. 11. 07. PM 03",
  ) == "[2027] 11 07 PM 03"
  expect after_paste(
    holding([:month, :day, :period, :hour, :minute], january_6, twelve_hour),
    "11.07 PM 03.10",
  ) == "[11] 07 PM 03 10"
  expect after_paste(
    holding([:month, :day, :period, :hour], january_6, twelve_hour),
    each("Nov 7, PM 3", "Nov 7, 3 PM"),
  ) == "[11] 07 PM 03"
}

test "AM or PM before the hour doesn't take the day of a date that's reordered or lacks its year" {
  expect after_paste(holding([:day, :month, :period, :hour], january_6, twelve_hour), "Nov 7, PM 3")
    == "[07] 11 PM 03"
  expect_refused(
    holding([:month, :day, :year, :period, :hour], january_6, twelve_hour),
    each("Nov 7, PM 3", "11. 07. PM 03"),
  )
}

fn field_with_period_before_hour(text: Str) -> Text {
  after_paste(holding([:month, :day, :period, :hour, :minute], january_6, twelve_hour), text)
}

// A time comes first if the text can't be in the field's order.
test field_with_period_before_hour {
  "11.7 pm 3.10"   => "[11] 07 PM 03 10"
  "11.07 PM 3"     => "[11] 07 PM 03 00"
  "3.10pm 11.07"   => "[11] 07 PM 03 10"
  "3.10 PM 11/07"  => "[11] 07 PM 03 10"
  "3.10 PM 11-07"  => "[11] 07 PM 03 10"
  "3.10 PM 11.7"   => "[11] 07 PM 03 10"
  "3.10 pm, 11.07" => "[11] 07 PM 03 10"
  "3.10 pm 11 17"  => "[11] 17 PM 03 10"
  "3.10 PM Nov 7"  => "[11] 07 PM 03 10"
  "3.45 PM 11.07"  => "[11] 07 PM 03 45"
  "2.30 PM 11.07"  => "[11] 07 PM 02 30"
  "3, PM, 11/7"    => "[11] 07 PM 03 00"
  "Nov 7, PM 25"   => unreadable
}

test "a field that has its minute first takes its own text, and any other time hour first" {
  expect after_paste(holding([:minute, :hour], january_6, twelve_hour), "10.03 PM") == "[10] 03 PM"
  expect after_paste(
    holding([:minute, :hour], january_6, twelve_hour),
    each("3.10 PM", "03.10pm", "03.10 pm"),
  ) == "[10] 03 PM"
  expect after_paste(holding([:minute, :hour], january_6, twelve_hour), "10.30 PM") == "[30] 10 PM"
}

test "a field takes its own text while its hour is waiting for a second digit" {
  expect after_paste(holding([:hour, :second, :minute], january_6, twelve_hour), "1.08.00 PM")
    == "[01] 08 00 PM"
}

fn time_in_minute_second(text: Str) -> Text {
  after_paste(holding([:minute, :second], january_6), text)
}

test time_in_minute_second {
  "12:30"    => "[12] 30"
  "45:07"    => "[45] 07"
  "5 : 07"   => "[05] 07"
  "12:60"    => "the second slot can't hold that number"
  "12:30 pm" => "the field has no hour slot"
  "1:12:30"  => "the field has no hour slot"
  ":30"      => unreadable
  "12:"      => unreadable
}

test "a time with a colon is refused by a field with no hour, unless that's just minute, second" {
  slots = each([Slot.second, :minute], [:day, :minute], [:minute, :day])
  expect_refused(holding(slots, january_6), "12:30")
  expect_refused(holding([:day, :minute, :second], january_6), "12:30")
}

fn third_number_after_day_and_month(text: Str) -> Text {
  after_paste(holding([:day, :month, :hour, :minute], january_6), text)
}

// A year of two digits isn't an hour.
test third_number_after_day_and_month {
  "6.1.21 3pm"     => unreadable
  "6-1-21 3pm"     => unreadable
  "6 / 1 / 21 3pm" => unreadable
  "6/1/ 21"        => unreadable
  "6/1/21 3pm"     => unreadable
  "6.1.21"         => unreadable
  "6 1 21 3pm"     => unreadable
  "6. 1. 09. 3pm"  => unreadable
  "6 Jan 21. 3pm"  => unreadable
  "06.01.09 03 PM" => unreadable
}

// An hour can follow a day and a month.
test third_number_after_day_and_month {
  "7.3 3pm"         => "[07] 03 15 00"
  "7.3. 21.03"      => "[07] 03 21 03"
  "07.03.21.03"     => "[07] 03 21 03"
  "07.03.21 03"     => "[07] 03 21 03"
  "7-3-21-03"       => "[07] 03 21 03"
  "7-3-21.03"       => "[07] 03 21 03"
  "7.3. 21"         => "[07] 03 21 45"
  "7. 3. 21 30"     => "[07] 03 21 30"
  "7. 3. 10 15 pm"  => "[07] 03 22 15"
  "7-3-10 pm"       => "[07] 03 22 00"
  "7. 3. 10 00 pm"  => "[07] 03 22 00"
  "7 3 10 5 pm"     => "[07] 03 22 05"
  "7/3 / 21 03"     => "[07] 03 21 03"
  "7 / 3 / 21 : 03" => "[07] 03 21 03"
}

fn colon_between_date_and_time(text: Str) -> Text {
  after_paste(holding([:year, :month, :day, :hour, :minute, :second], january_6), text)
}

// A colon can't join a date to its time, unless it has spaces around it.
test colon_between_date_and_time {
  "2027-03-07:09:30"       => unreadable
  "2027/03/07:09:30"       => unreadable
  "2027.03.07:09:30"       => unreadable
  "2027-Mar-07:09:30"      => unreadable
  "2027-03-07 : 09:30"     => "[2027] 03 07 09 30 00"
  "2027-03-07T09:30"       => "[2027] 03 07 09 30 00"
  "2027-03-07-09:10:15"    => "[2027] 03 07 09 10 15"
  "2027. Mar. 7. 09:10:15" => "[2027] 03 07 09 10 15"
  "Mar. 7. 2027. 09:10:15" => "[2027] 03 07 09 10 15"
  "2027-03 07:09:30"       => "[2027] 03 06 07 09 30"
}

test "a day that a colon joins to a time isn't its hour, even in a field with no seconds" {
  expect_refused(
    holding([:month, :day, :year, :hour, :minute], january_6),
    each("2027-03-07:09:00", "2027-03-07:9pm"),
  )
}

test "a time with colons can follow a day and a month closely" {
  expect third_number_after_day_and_month(
    each("7.3.21:03", "7/3/21:03", "7-3-9:03pm", "7. 3. 21:03:00")
  ) == "[07] 03 21 03"
  expect_refused(
    holding([:day, :month, :hour, :minute], january_6),
    each("7.3.21:09:00", "7/3/21:9pm"),
  )
}

test "ISO's order wins in a year, day, month field" {
  expect after_paste(holding([:year, :day, :month], january_6), "2027-06-01") == "[2027] 01 06"
}

test "a text that's too long is refused if it's pasted, but starts the last slot again if typed" {
  expect_refused(holding([:hour, :minute], january_6), "9:30:15")
  expect drawn(typed([:hour, :minute], "9:30:15")) == "09 [15]"
}
