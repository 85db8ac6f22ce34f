import segmented { Slot, Value }
import time { Date }
import ./helpers { drawn, press, twelve_hour, typed }

fn digits_in_month_day_year(text: Str) -> Text { drawn(typed([:month, :day, :year], text)) }

test digits_in_month_day_year {
  "0"       => "[0] dd yyyy"
  "00"      => "[0] dd yyyy"
  "1"       => "[1] dd yyyy"
  "2"       => "02 [dd] yyyy"
  "12"      => "12 [dd] yyyy"
  "13"      => "[1] dd yyyy"
  "013"     => "01 [3] yyyy"
  "014"     => "01 04 [yyyy]"
  "23"      => "02 03 [yyyy]"
  "229"     => "02 29 [yyyy]"
  "431"     => "04 [3] yyyy"
  "229202"  => "02 29 [202]"
  "2292027" => "02 28 [2027]"
  "2292028" => "02 29 [2028]"
  "440000"  => "04 04 [000]"
  "4420271" => "04 04 [1]"
  "１２٢٥"  => "12 25 [yyyy]"
}

fn digits_on_twenty_four_hours(text: Str) -> Text { drawn(typed([:hour, :minute, :second], text)) }

test digits_on_twenty_four_hours {
  "2"      => "[2] mm ss"
  "3"      => "03 [mm] ss"
  "24"     => "[2] mm ss"
  "005"    => "00 [5] ss"
  "006"    => "00 06 [ss]"
  "235959" => "23 59 [59]"
}

fn digits_on_twelve_hours(text: Str) -> Text { drawn(typed([:hour, :minute], text, twelve_hour)) }

test digits_on_twelve_hours {
  "1"    => "[1] mm --"
  "2"    => "02 [mm] --"
  "00"   => "[0] mm --"
  "1230" => "12 30 [--]"
  "9301" => "09 30 [--]"
}

test "a digit that doesn't fit is refused, and the waiting digits stay" {
  var field = typed([:month, :day, :year], "4/3")
  expect not field.press(:char('1'))
  expect drawn(field) == "04 [3] yyyy"
  press(edit field, [:char('0')])
  expect drawn(field) == "04 30 [yyyy]"
}

test "type_text carries on after a refused digit, and says so" {
  var date = typed([:month, :day, :year], ""), time = typed([:hour, :minute], "", twelve_hour)
  expect not date.type_text("4/31/2027")
  expect drawn(date) == "04 03 [2027]"
  expect not time.type_text("15:45")
  expect drawn(time) == "01 45 [--]"
}

test "a digit starts a slot afresh only when none is waiting" {
  var field = typed([:hour, :minute], "2")
  expect not field.press(:char('4'))
  expect drawn(field) == "[2] mm"
  expect field.type_text("359")
  expect drawn(field) == "23 [59]"
  press(edit field, [:char('1')])
  expect drawn(field) == "23 [1]"
}

test "a zero is refused if it would make a month or a year of 0" {
  (text, expected) = each(("0", "[0] dd yyyy"), ("44000", "04 04 [000]"))
  var field = typed([:month, :day, :year], text)
  expect not field.press(:char('0'))
  expect drawn(field) == expected
}

test "the digits that backspace leaves are waiting for another" {
  var field = typed([:month, :day], "430")
  press(edit field, [:backspace])
  expect not field.press(:char('1'))
  expect drawn(field) == "04 [3]"
}

test "a year that comes before the day limits it" {
  expect drawn(typed([:year, :month, :day], "2027229")) == "2027 02 [2]"
  expect drawn(typed([:year, :month, :day], "2028229")) == "2028 02 [29]"
}

test "March 31 can be typed, day first, over a date in February" {
  var field = typed([:day, :month, :year], "01022027")
  expect field.focus(:day) and field.type_text("3103")
  expect field.value()?.date() == Date.of(2027, 3, 31)
}

test "a digit that's waiting for another already counts" {
  var field = typed([:month, :day], "121")
  expect field.value() == Value { month: 12, day: 1 }
  field.finish_typing()
  expect drawn(field) == "12 [01]"
}

test "a year is blank until it has four digits" {
  var field = typed([:year, :month], "20275")
  expect field.focus(:year) and field.type_text("28")
  expect field.value() is none
  press(edit field, [:right])
  expect drawn(field) == "yyyy [05]"
}

test "a spin starts from the digits so far, and ends them" {
  var field = typed([:day, :month], "1")
  press(edit field, [:up, :char('1')])
  expect drawn(field) == "[1] mm"
}

test "a character that's no use changes nothing" {
  var field = typed([:day, :month], "1")
  expect not field.type_text("?²")
  expect drawn(field) == "[1] mm"
}

test "every date can be typed, in any order, over another date" {
  slots = each([Slot.month, :day, :year], [:day, :month, :year], [:year, :month, :day])
  var field = typed(slots, "")
  first = Date { year: 2027, month: 1, day: 1 }
  for date in first.through(Date { year: 2028, month: 12, day: 31 }) {
    expect field.focus(slots[0])
    for slot in slots {
      expect field.active() == slot
      part = if slot == :year { date.year } else if slot == :month { date.month } else { date.day }
      expect field.type_text(part.zero_pad(2))
    }

    expect field.value()?.date() == date
  }
}

test "typing past the last slot starts that slot again" {
  expect drawn(typed([:hour, :minute], "9:30:15")) == "09 [15]"
}
