// Pastes texts with a part that the field has no slot for, which mustn't go into another.

import segmented { Field, Slot }
import ../helpers {
  after_paste, blank_date_and_time, expect_refused, holding, january_6, unreadable,
}
import ./every_order { Clockface, date_slots, orders, time_slots }

test "a time isn't taken for a date, nor a date for a time" {
  expect after_paste(Field.new([:month, :day]), "3:15") == "the field has no hour slot"
  expect after_paste(Field.new([:hour, :minute]), "3/15") == unreadable
}

test "a time with a colon is refused by a field with no hour, unless that's just minute, second" {
  slots = each([Slot.second, :minute], [:day, :minute], [:minute, :day])
  expect_refused(holding(slots, january_6), "12:30")
  expect_refused(holding([:day, :minute, :second], january_6), "12:30")
}

test "if neither of two words has a slot, the error is about the first" {
  expect after_paste(Field.new([:year]), "Nov pm") == "the field has no month slot"
  expect after_paste(Field.new([:year]), "pm Nov") == "the field has no period slot"
}

test "a minute, second field refuses an ISO date and time for its year, with a T or without" {
  text = "2027-01-06{each("T", " ")}09:30"
  expect after_paste(Field.new([:minute, :second]), text) == "the field has no year slot"
}

test "a year is refused by a field that has no slot for it" {
  expect after_paste(Field.new([:month, :day]), each("2027/01/06", "2027.1.6", "2027 Jan 6"))
    == unreadable
}

test "a date that has more parts than the field's is refused" {
  clock = each(Clockface.all)
  for order in orders(date_slots + time_slots) {
    field = clock.field(order)
    room = order.count(slot => date_slots.has(slot))
    for (size, date) in [
      (1, "11/"),
      (2, "Nov 7"),
      (2, "7 Nov"),
      (2, "Nov 2012"),
      (2, "11/7"),
      (3, "7-Nov-12"),
      (3, "7Nov12"),
      (3, "7 Nov 12"),
      (3, "Nov 7, 12"),
      (3, "11/7/12"),
      (3, "11/7-12"),
    ] {
      if size <= room { continue }
      for text in [date[..], "{date} 3pm", "{date} 15:10"] { expect_refused(field, text) }
    }
  }
}

test "a date's day or year isn't taken for an hour" {
  expect after_paste(Field.new([:day, :month, :hour, :minute]), "6-Jan-21") == unreadable
  expect after_paste(Field.new([:month, :hour, :minute]), each("Jan 6", "Jan 2027")) == unreadable
  expect after_paste(blank_date_and_time, each("6 Jan pm", "3.10 2027-11-07")) == unreadable
}

fn third_number_after_day_and_month(text: Str) -> Text {
  after_paste(holding([:day, :month, :hour, :minute], january_6), text)
}

// A year of two digits isn't an hour.
test third_number_after_day_and_month {
  "6.1.21 3pm"     => unreadable
  "6-1-21 3pm"     => unreadable
  "6 / 1 / 21 3pm" => unreadable
  "6/1/ 21"        => unreadable
  "6/1/21 3pm"     => unreadable
  "6.1.21"         => unreadable
  "6 1 21 3pm"     => unreadable
  "6. 1. 09. 3pm"  => unreadable
  "6 Jan 21. 3pm"  => unreadable
  "06.01.09 03 PM" => unreadable
}

// An hour can follow a day and a month.
test third_number_after_day_and_month {
  "7.3 3pm"         => "[07] 03 15 00"
  "7.3. 21.03"      => "[07] 03 21 03"
  "07.03.21.03"     => "[07] 03 21 03"
  "07.03.21 03"     => "[07] 03 21 03"
  "7-3-21-03"       => "[07] 03 21 03"
  "7-3-21.03"       => "[07] 03 21 03"
  "7.3. 21"         => "[07] 03 21 45"
  "7. 3. 21 30"     => "[07] 03 21 30"
  "7. 3. 10 15 pm"  => "[07] 03 22 15"
  "7-3-10 pm"       => "[07] 03 22 00"
  "7. 3. 10 00 pm"  => "[07] 03 22 00"
  "7 3 10 5 pm"     => "[07] 03 22 05"
  "7/3 / 21 03"     => "[07] 03 21 03"
  "7 / 3 / 21 : 03" => "[07] 03 21 03"
}

test "a field that starts with a day and a month, and has no year, refuses a date that has one" {
  clock = each(Clockface.all)
  (left, right) = each(
    (".", "."),
    (". ", ". "),
    (" . ", " . "),
    ("-", "-"),
    (" - ", " - "),
    ("-", "- "),
    ("-", " - "),
    ("/", "/"),
    (" / ", " / "),
    ("/", "/ "),
    ("/", " / "),
    (" / ", "/ "),
  )

  for order in orders([Slot.month, :day][..] + time_slots) {
    if order.first_items(2).count(slot => date_slots.has(slot)) < 2 { continue }
    field = clock.field(order)
    for year in ["00", "09", "12", "21", "99"] {
      for time in ["", " 3pm", " 10 PM", ", 11am", " 3.10pm", " 15.10", " 15:10"] {
        expect_refused(field, "7{left}11{right}{year}{time}")
      }
    }
  }
}

fn time_after_month_and_day(text: Str) -> Text {
  after_paste(Field.new([:month, :day, :hour, :minute]), text)
}

test time_after_month_and_day {
  "Jan 6 15.30"   => "[01] 06 15 30"
  "Jan 6 15 : 30" => "[01] 06 15 30"
  "Jan 6 3 10 pm" => "[01] 06 15 10"
  "Jan 6 10 pm"   => "[01] 06 22 00"
  "Jan 3pm"       => "[01] dd 15 00"
  "1/6 15 30"     => "[01] 06 15 30"
}

test "a time's seconds are refused by a field that has no slot for them" {
  expect_refused(holding([:hour, :minute], january_6), "9:30:15")
}
