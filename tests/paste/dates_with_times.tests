// Pastes into a field that has both a date and a time, which have to be told apart.

import segmented { Field, Slot }
import ../helpers {
  after_paste, bad_day, bad_year, blank_date_and_time, drawn, expect_refused, holding, january_6,
  twelve_hour, unreadable,
}
import ./every_order { Clockface, check, date_slots, dates, orders, time_slots, times }

fn date_and_time_with_seconds(text: Str) -> Text { after_paste(blank_date_and_time, text) }

test date_and_time_with_seconds {
  "1/6/2027 12:05:09 AM"   => "[01] 06 2027 00 05 09"
  "12:05 PM, 6 Jan 2027"   => "[01] 06 2027 12 05 00"
  "2027-01-06T09:30"       => "[01] 06 2027 09 30 00"
  "01062027093000"         => "[01] 06 2027 09 30 00"
  "1/6/2027"               => "[01] 06 2027 hh mm ss"
  "3:15"                   => "[mm] dd yyyy 03 15 00"
  "3 pm"                   => "[mm] dd yyyy 15 00 00"
  "pm"                     => "the field has no period slot"
  "09:30:00.5"             => unreadable
  "09:30-05"               => unreadable
  "Jan 6 09:30 -0500"      => unreadable
  "09:30pm-05"             => unreadable
  "Jan 9pm-05"             => unreadable
  "09:30,-05"              => unreadable
  "09:30 Jan-06"           => "[01] 06 yyyy 09 30 00"
  "09:30, 1.6.2027"        => "[01] 06 2027 09 30 00"
  "2027-01-06T09:30Z"      => unreadable
  "2027-01-06T09:30+01:00" => unreadable
  "2027-01-06T09:30-05:00" => unreadable
  "2027-01-06T09:30-05"    => unreadable
  "2027-01-06T09:30:00.5"  => unreadable
}

fn field_with_time_before_date(text: Str) -> Text {
  after_paste(Field.new([:hour, :minute, :month, :day], twelve_hour), text)
}

test field_with_time_before_date {
  "Jan 6"       => "[hh] mm -- 01 06"
  "1/6"         => "[hh] mm -- 01 06"
  "Jan 6 3pm"   => "[03] 00 PM 01 06"
  "1.6 3pm"     => "[03] 00 PM 01 06"
  "3pm 1 6"     => "[03] 00 PM 01 06"
  "1 6"         => "[01] 06 -- mm dd"
  "3 10 pm"     => "[03] 10 PM mm dd"
  "pm 3 10"     => "[03] 10 PM mm dd"
  "3 10 Jan 6"  => "[03] 10 -- 01 06"
  "3 10 pm 1/6" => "[03] 10 PM 01 06"
  "Jan 6 3 10"  => unreadable
  "1/6 3 10"    => unreadable
  "1 6 3 10 pm" => unreadable
}

fn field_with_date_before_time(text: Str) -> Text {
  after_paste(Field.new([:month, :day, :year, :hour, :minute], twelve_hour), text)
}

test field_with_date_before_time {
  "3.10 pm"          => "[mm] dd yyyy 03 10 PM"
  "3pm Jan 6"        => "[01] 06 yyyy 03 00 PM"
  "6.Jan.3pm"        => "[01] 06 yyyy 03 00 PM"
  "1/6/2027 3.10"    => "[01] 06 2027 03 10 --"
  "1/6/2027 3 10 pm" => "[01] 06 2027 03 10 PM"
  "6-Jan-2027 3.10"  => "[01] 06 2027 03 10 --"
  "1 6 2027 3pm"     => "[01] 06 2027 03 00 PM"
  "010620270310pm"   => "[01] 06 2027 03 10 PM"
  "3 10 pm"          => unreadable
  "1/6 pm"           => unreadable
  "Jan 6 0310pm"     => unreadable
  "3 10 pm 1 6"      => unreadable
}

test "a time that could be AM or PM keeps the period, unless it comes with an ISO date" {
  field = holding([:month, :day, :year, :hour, :minute], january_6, twelve_hour)
  expect after_paste(field, "2027/03/07 09:30") == "[03] 07 2027 09 30 PM"
  expect after_paste(field, "2027-03-07 09:30") == "[03] 07 2027 09 30 AM"
}

test "an ISO time is on the twenty-four-hour clock" {
  slots = [Slot.year, :month, :day, :hour, :minute]
  expect after_paste(Field.new(slots, twelve_hour), "2027-01-06 09:30") == "[2027] 01 06 09 30 AM"
  expect after_paste(Field.new(slots, twelve_hour), "2027-01-06 12:30") == "[2027] 01 06 12 30 PM"
}

// 15 and 10 with a colon between are an hour and a minute, except in a minute, second field.
fn check_colon(field: Field, order: [Slot], text: Str) {
  if order is not [:minute, :second] { return check(field, text, [:hour, :minute]) }
  var after = field
  after.paste(text)
  expect drawn(after) == "[15] 10"
}

test "ISO's order and a time with colons mean the same in every field" {
  clock = each(Clockface.all)
  for order in orders(date_slots + time_slots) {
    field = clock.field(order)
    check(field, "2027-11", [:year, :month])
    check(field, "2027-11-07", date_slots)
    check(field, "2027-11-07T15:10:09", date_slots + time_slots)
    check_colon(field, order, "15:10")
    check(field, "3:10:09 PM", time_slots)
    check(field, "3pm", [:hour])
    check(field, "November", [:month])
    if order.has(:hour) and order.has(:minute) { check(field, "3.10pm", [:hour, :minute]) }
  }
}

test "a date's numbers stay out of the time, and a time's out of the date" {
  clock = each(Clockface.all)
  for order in orders(date_slots + time_slots) {
    if not order.has(:month) or not order.has(:day) { continue }
    field = clock.field(order)
    date_order = order.filter(slot => date_slots.has(slot))
    for date in dates(date_order) + ["2027-11-07"] {
      in_date = if date.contains("-") { date_slots } else { date_order }
      check(field, date, in_date)
      for (time, in_time) in times {
        if not in_time.all(slot => order.has(slot)) { continue }
        check(field, "{date} {time}", in_date + in_time)
        check(field, "{time} {date}", in_date + in_time)
      }
    }
  }
}

test "a spaced colon marks a time, and a spaced slash a date" {
  clock = each(Clockface.all)
  for order in orders(date_slots + time_slots) {
    field = clock.field(order)
    check_colon(field, order, "15 : 10")
    check(field, "3 : 10 : 09 PM", time_slots)
    in_date = order.filter(slot => date_slots.has(slot))
    if in_date.size > 1 {
      date = dates(in_date)[0].replace("/", " / ")
      check(field, date, in_date)
    }
  }
}

test "spaces don't hide a colon or a slash" {
  expect after_paste(blank_date_and_time, "3 : 15") == "[mm] dd yyyy 03 15 00"
  expect after_paste(Field.new([:hour, :minute, :month, :day], twelve_hour), "1 / 6")
    == "[hh] mm -- 01 06"
}

test "a spaced date and a spaced time are refused if they're in the other order from the field's" {
  date = each([Slot.month, :day], [:day, :month])
  time = [Slot.hour, :minute]
  (order, text) = each((date[..] + time, "3 : 10 11 / 7"), (time[..] + date, "11 / 7 3 : 10"))
  var field = each(Clockface.all).field(order)
  expect field.paste(text) fails :unreadable
}

test "an ISO date is refused after a time that isn't marked" {
  time = each("3", "3.10", "3 10 9")
  for order in orders(date_slots + time_slots) {
    expect_refused(Clockface.twenty_four.field(order), "{time} 2027-11-07")
  }
}

test "a date with AM or PM and no hour is refused" {
  clock = each(Clockface.all)
  for order in orders(date_slots + time_slots) {
    field = clock.field(order)
    for text in ["7 Nov pm", "pm Nov 7", "Nov/7 pm", "Nov-7 pm", "11/7 pm", "pm 11/7"] {
      expect_refused(field, text)
    }
  }
}

fn reordered_date_and_time_in_year_month_day(text: Str) -> Text {
  after_paste(Field.new([:year, :month, :day, :hour, :minute], twelve_hour), text)
}

test reordered_date_and_time_in_year_month_day {
  "Jan 6, 2027 3:45 PM"      => "[2027] 01 06 03 45 PM"
  "Jan 6, 2027 15.45"        => "[2027] 01 06 03 45 PM"
  "Jan 6, 2027 3 45 pm"      => "[2027] 01 06 03 45 PM"
  "Jan 6 15:45 2027"         => "[2027] 01 06 03 45 PM"
  "3pm 6 Jan"                => "[yyyy] 01 06 03 00 PM"
  "Jan 6 - 15:45"            => "[yyyy] 01 06 03 45 PM"
  "Jan 6 PM 3:45"            => "[yyyy] 01 06 03 45 PM"
  "Jan 6, 2027 3-4pm"        => unreadable
  "Jan 6, 2027 15:45 EST"    => unreadable
  "Jan 6, 2027 15:45 - 0500" => unreadable
  "Jan 6 15:45 - 0500"       => unreadable
  "Jan 6, 2027 15:45:10"     => "the field has no second slot"
  "Jan 6 15.45"              => bad_year
  "Jan 9-10:30"              => bad_year
  "Jan 9am - 10:30"          => bad_year
  "9:30 - 11 am Jan 2027"    => bad_year
}

fn reordered_date_and_time_in_month_day_year(text: Str) -> Text {
  after_paste(Field.new([:month, :day, :year, :hour, :minute], twelve_hour), text)
}

test reordered_date_and_time_in_month_day_year {
  "Jan 2027 3pm"       => "[01] dd 2027 03 00 PM"
  "2027 Jan 6 15.45"   => "[01] 06 2027 03 45 PM"
  "Jan 6, 2027 3-4pm"  => unreadable
  "Jan 2027 3-4pm"     => bad_day
  "Jan 2027 3 - 4pm"   => bad_day
  "Jan 2027 9am 10:30" => bad_day
  "Jan 2027 15.10"     => bad_day
  "Jan 2027 15 : 10"   => bad_day
  "2027 Jan 6 - 7"     => bad_day
}

test "a time can come with three numbers that start with a year" {
  date = each("2027/01/06", "2027.1.6")
  time = each(" 15:45", " 3:45 PM", " - 15:45", " 15.45", ", 3 45 pm")
  expect reordered_date_and_time_in_month_day_year(date + time) == "[01] 06 2027 03 45 PM"
  expect after_paste(Field.new([:hour, :minute, :month, :day, :year]), "15.45 {date}")
    == "[15] 45 01 06 2027"
}

test "a year that ends one date doesn't start another" {
  expect_refused(
    Field.new([:hour, :minute, :month, :day, :year]),
    each("1.6.2027.3.10", "1.6.2027. 3.10"),
  )
}

test "a time that isn't marked can't come with a date that starts as ISO's does" {
  expect reordered_date_and_time_in_month_day_year("2027-Jan-06 15.30") == unreadable
}
