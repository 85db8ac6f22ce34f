// Pastes a date, in the field's order, in ISO's or in another that has only one meaning.

import segmented { Field, Slot, Value }
import time { Date }
import ../helpers {
  after_paste, bad_day, bad_month, bad_year, blank_date, drawn, holding, january_6, press, typed,
  unreadable,
}
import ./every_order { Clockface, check, date_slots, dates, orders, time_slots, times }

fn date_in_month_day_year(text: Str) -> Text { after_paste(blank_date, text) }

test date_in_month_day_year {
  "1/6/2027"                             => "[01] 06 2027"
  "01062027"                             => "[01] 06 2027"
  "2027-01-06"                           => "[01] 06 2027"
  "January 6, 2027"                      => "[01] 06 2027"
  "6-sept.-2027"                         => "[09] 06 2027"
  "\t1/6/2027\r\n"                       => "[01] 06 2027"
  "\u{200e}1/\u{200e}6/\u{200e}２０２７" => "[01] 06 2027"
  "1/6"                                  => "[01] 06 yyyy"
  "Feb 29"                               => "[02] 29 yyyy"
  "2/29/2027"                            => bad_day
  "13/6/2027"                            => bad_month
  "1/6/27"                               => bad_year
  "1/6/0000"                             => bad_year
  "1/6/2027/4"                           => unreadable
  "Jan Feb"                              => unreadable
  "ju 6"                                 => unreadable
  "tomorrow"                             => unreadable
  "-1"                                   => unreadable
  "1/-6/2027"                            => unreadable
  "+1"                                   => unreadable
  " / "                                  => unreadable
  ""                                     => unreadable
}

test "numbers follow the field's order, unless they're in ISO's form" {
  expect after_paste(Field.new([:day, :month, :year]), "1/6/2027") == "[01] 06 2027"
  expect after_paste(Field.new([:day, :month, :year]), "2027-01-06") == "[06] 01 2027"
  expect after_paste(Field.new([:month, :year]), "2027-01-06") == "the field has no day slot"
}

test "any date can be pasted as it's printed, or as it's shown" (date: Date) {
  var field =
    Field.new(each([Slot.month, :day, :year], [:day, :month, :year], [:year, :day, :month]))
  if date.year == 0 {
    expect field.paste("{date}") fails :out_of_range(:year)
    return
  }

  field.paste("{date}")
  expect field.value()?.date() == date
  shown = field.segments().map(part => part.text).join(each("/", ""))
  field.clear()
  field.paste(shown)
  expect field.value()?.date() == date
}

test "ISO's order wins in a year, day, month field" {
  expect after_paste(holding([:year, :day, :month], january_6), "2027-06-01") == "[2027] 01 06"
}

test "the field's own order is tried before the text's" {
  expect after_paste(Field.new([:month, :year, :day]), "Jan 202706") == "[01] 2027 06"
  expect after_paste(Field.new([:month, :year, :hour]), "Jan 2027 6") == "[01] 2027 06"
  expect after_paste(Field.new([:year, :hour, :minute, :month, :day]), "2027.1.6")
    == "[2027] 01 06 mm dd"
}

fn date_in_year_month_day(text: Str) -> Text { after_paste(Field.new([:year, :month, :day]), text) }

test date_in_year_month_day {
  "Jan 6, 2027"   => "[2027] 01 06"
  "6 Jan 2027"    => "[2027] 01 06"
  "06-JAN-2027"   => "[2027] 01 06"
  "6Jan2027"      => "[2027] 01 06"
  "Jan 27"        => "[yyyy] 01 27"
  "1/6/2027"      => bad_year
  "6-Jan-27"      => bad_year
  "Jan 6-7"       => bad_year
  "Jan 006"       => bad_year
  "Jan 6, 0000"   => bad_year
  "Feb 30, 2027"  => bad_day
  "Feb 29, 2027"  => bad_day
  "Jan 6-7, 2027" => unreadable
  "Jan 2027 2028" => bad_day
}

test "a year can come before a month's name" {
  expect after_paste(blank_date, "2027 Jan 6") == "[01] 06 2027"
  expect after_paste(Field.new([:day, :month, :year]), "2027 Jan 6") == "[06] 01 2027"
}

test "digits that run together aren't tried in another order" {
  expect after_paste(blank_date, "Jan 450106") == bad_day
}

// Writes a date with a month's name in every order, with or without its day and its year.
fn named_dates() -> List<(Text, List<Slot>)> {
  orders(date_slots).filter(order => order.has(:month)).map(order => (dates(order)[1], order))
}

test "a date with a month's name means the same in every field" {
  clock = each(Clockface.all)
  (date, in_date) = each(named_dates())
  for order in orders(date_slots + time_slots) {
    // The field's own order comes first, and there the 7 of "Nov 2027 7" can be a time's.
    lacks_day = in_date.size == 3 and not order.has(:day)
    if lacks_day and order.any(slot => time_slots.has(slot)) { continue }

    field = clock.field(order)
    check(field, date, in_date)
    for (time, in_time) in times {
      if not in_time.all(slot => order.has(slot)) { continue }
      check(field, "{date} {time}", in_date + in_time)
      check(field, "{time} {date}", in_date + in_time)
    }
  }
}

test "three numbers that start with a year go in month first and day first" {
  text = each("2027/01/06", "2027.1.6", "2027 / 1 / 6", "2027. 1. 6.")
  expect after_paste(blank_date, text) == "[01] 06 2027"
  expect after_paste(Field.new([:day, :month, :year]), text) == "[06] 01 2027"
}

fn leading_year_in_month_day_year(text: Str) -> Text { after_paste(blank_date, text) }

test leading_year_in_month_day_year {
  "2027/02/30"  => bad_day
  "2027/13/01"  => bad_month
  "13/1/2027"   => bad_month
  "27/01/06"    => bad_month
  "2027/01"     => bad_month
  "2027 01 06"  => bad_month
  "2027/01.06"  => bad_month
  "2027,01,06"  => bad_month
  "02027/01/06" => bad_month
  "2027/1/6/4"  => unreadable
  "6-Jan-27"    => bad_year
}

test "a year, day, month field reads three numbers its own way, or not at all" {
  slots = [Slot.year, :day, :month]
  mark = each("/", ".")
  expect after_paste(Field.new(slots), "2027{mark}01{mark}06") == "[2027] 01 06"
  expect after_paste(Field.new(slots), "2027{mark}01{mark}13") == bad_month
}

// Full stops mark nothing in the field's own order, which comes first. So it may give a time's slot
// a number that the date has no slot for, or one that follows a leading year.
fn may_read_as_time(order: [Slot]) -> Bool {
  in_date = order.filter(slot => date_slots.has(slot))
  if in_date.size < 3 { return in_date.size < order.size }
  year = order.find(:year) else panic("the date is whole")
  in_date[0] == :year and order[year..].first_items(3).any(slot => time_slots.has(slot))
}

test "three numbers that start with a year are a date in every field that has one" {
  clock = each(Clockface.all)
  mark = each("/", ".")
  for order in orders(date_slots + time_slots) {
    field = clock.field(order)
    is_day_first = order.filter(slot => date_slots.has(slot)) == [:year, :day, :month]
    date = (if is_day_first { ["2027", "07", "11"] } else { ["2027", "11", "07"] }).join(mark)

    if mark == "." and may_read_as_time(order) { continue }
    check(field, date, date_slots)
    for (time, in_time) in times {
      if not in_time.all(slot => order.has(slot)) { continue }
      check(field, "{date} {time}", date_slots + in_time)
      check(field, "{time} {date}", date_slots + in_time)
    }
  }
}

test "a pasted day has to exist in the month that's showing" {
  var field = typed([:month, :day], "41")
  expect field.paste("31") fails :out_of_range(:day)
  expect drawn(field) == "04 [1]"
}

test "a pasted month keeps the day in mind, as a spun one does" {
  var field = typed([:month, :day], "0131")
  field.paste("February")
  expect drawn(field) == "02 [29]"
  press(edit field, [:left, :down])
  expect drawn(field) == "[01] 31"
}

test "a year that's left out keeps what was chosen" {
  var field = typed([:year, :month, :day], "20240309")
  field.paste("Jan 6")
  expect field.value() == Value { year: 2024, month: 1, day: 6 }
}

test "a day that's left out is kept in mind" {
  var field = typed([:month, :day, :year], "01312024")
  expect field.focus(:month)
  field.paste("Feb 2027")
  expect drawn(field) == "[02] 28 2027"
  press(edit field, [:up])
  expect drawn(field) == "[03] 31 2027"
}
