import segmented { Field, Slot, Value }
import time
import ./helpers { drawn, press, twelve_hour, typed }

fn letters_in_period_then_month(text: Str) -> Text {
  drawn(typed([:hour, :minute, :month], text, twelve_hour))
}

test letters_in_period_then_month {
  "930a"       => "09 30 AM [mm]"
  "930P"       => "09 30 PM [mm]"
  "9:30 pm"    => "09 30 PM [mm]"
  "9:30 a.m."  => "09 30 AM [mm]"
  "9:30 pm ma" => "09 30 PM [03]"
  "930a mar"   => "09 30 AM [03]"
  "930x"       => "09 30 [--] mm"
  "9p"         => "09 [mm] -- mm"
}

fn letters_in_month_day(text: Str) -> Text { drawn(typed([:month, :day], text)) }

test letters_in_month_day {
  "j"      => "[01] dd"
  "ju"     => "[06] dd"
  "jul"    => "07 [dd]"
  "ju "    => "06 [dd]"
  "jf"     => "02 [dd]"
  "jxul"   => "07 [dd]"
  "1d"     => "12 [dd]"
  "j1"     => "[1] dd"
  "Feb. 3" => "02 [03]"
  "é"      => "[mm] dd"
}

test "every month can be typed by its name" {
  month = each(1..=12)
  var field = typed([:month, :day], "")
  expect field.type_text("{time.month_names[month - 1]} 15")
  expect drawn(field) == "{month.zero_pad(2)} [15]"
}

test "a period in the last slot can be typed over" {
  expect drawn(typed([:hour], "9ap", twelve_hour)) == "09 [PM]"
}

test "a period that comes first leads into the hour" {
  expect drawn(typed([:period, :hour, :minute], "p330", twelve_hour)) == "PM 03 [30]"
}

test "a month's letter ends a day that's waiting" {
  var field = typed([:day, :month, :year], "")
  expect field.type_text("1Jan2027")
  expect drawn(field) == "01 01 [2027]"

  field.clear()
  expect field.type_text("3F")
  expect drawn(field) == "03 02 [yyyy]"
  expect field.type_text("eb2027")
  expect drawn(field) == "03 02 [2027]"
}

test "a letter that starts no name leaves a number waiting" {
  var field = typed([:day, :month, :year], "1")
  expect not field.press(:char('x'))
  press(edit field, [:char('2')])
  expect drawn(field) == "12 [mm] yyyy"
}

test "a letter doesn't end digits that aren't a number yet" {
  (slots, text, expected) = each(
    ([Slot.day, :month, :year], "0", "[0] mm yyyy"),
    ([:year, :month, :day], "27", "[27] mm dd"),
  )
  var field = typed(slots, text)
  expect not field.press(:char('J'))
  expect drawn(field) == expected
}

test "a letter doesn't leave a slot where no digit is waiting" {
  var field = typed([:day, :month], "0106")
  expect field.focus(:day) and not field.press(:char('F'))
  expect drawn(field) == "[01] 06"
}

test "AM or PM ends an hour or a minute that's waiting" {
  var field = typed([:hour], "9am", twelve_hour)
  expect field.focus(:hour) and field.type_text("1pm")
  expect drawn(field) == "01 [PM]" and field.value() == Value { hour: 13 }
  expect drawn(typed([:hour, :minute], "9:3p", twelve_hour)) == "09 03 [PM]"
}

test "a letter doesn't skip a slot to reach its own" {
  var field = typed([:hour, :minute], "1", twelve_hour)
  expect not field.press(:char('p'))
  expect drawn(field) == "[1] mm --"
}

test "a letter that the active slot can use stays there" {
  expect drawn(typed([:month, :period, :hour], "1a", twelve_hour)) == "[04] -- hh"
  expect drawn(typed([:month, :period, :hour], "1p", twelve_hour)) == "01 PM [hh]"
}

test "every day can be typed with every month's name straight after it" {
  month = each(1..=12)
  for day in 1..=28 {
    var field = Field.new([:day, :month, :year])
    expect field.type_text("{day}{time.month_names[month - 1]}2027")
    expect field.value() == Value { year: 2027, month, day }
  }
}
