import segmented { Field, Options, Slot }
import time { Date, TimeOfDay }
import ./helpers {
  after_paste, bad_day, bad_hour, bad_minute, bad_month, bad_year, blank_date, blank_date_and_time,
  blank_duration, blank_time, drawn, press, twelve_hour, typed, unreadable,
}

fn date_in_month_day_year(text: Str) -> Text { after_paste(blank_date, text) }

test date_in_month_day_year {
  "1/6/2027"                             => "[01] 06 2027"
  "01062027"                             => "[01] 06 2027"
  "2027-01-06"                           => "[01] 06 2027"
  "January 6, 2027"                      => "[01] 06 2027"
  "6-sept.-2027"                         => "[09] 06 2027"
  "\t1/6/2027\r\n"                       => "[01] 06 2027"
  "\u{200e}1/\u{200e}6/\u{200e}２０２７" => "[01] 06 2027"
  "1/6"                                  => "[01] 06 yyyy"
  "Feb 29"                               => "[02] 29 yyyy"
  "2/29/2027"                            => bad_day
  "13/6/2027"                            => bad_month
  "1/6/27"                               => bad_year
  "1/6/0000"                             => bad_year
  "1/6/2027/4"                           => unreadable
  "Jan Feb"                              => unreadable
  "ju 6"                                 => unreadable
  "tomorrow"                             => unreadable
  "-1"                                   => unreadable
  "1/-6/2027"                            => unreadable
  "+1"                                   => unreadable
  " / "                                  => unreadable
  ""                                     => unreadable
}

test "numbers follow the field's order, unless they're in ISO's form" {
  expect after_paste(Field.new([:day, :month, :year]), "1/6/2027") == "[01] 06 2027"
  expect after_paste(Field.new([:day, :month, :year]), "2027-01-06") == "[06] 01 2027"
  expect after_paste(Field.new([:month, :year]), "2027-01-06") == "the field has no day slot"
}

test "a pasted day has to exist in the month that's showing" {
  var field = typed([:month, :day], "41")
  expect field.paste("31") fails :out_of_range(:day)
  expect drawn(field) == "04 [1]"
}

test "a pasted month keeps the day in mind, as a spun one does" {
  var field = typed([:month, :day], "0131")
  field.paste("February")
  expect drawn(field) == "02 [29]"
  press(edit field, [:left, :down])
  expect drawn(field) == "[01] 31"
}

test "any date can be pasted as it's printed, or as it's shown" (date: Date) {
  var field =
    Field.new(each([Slot.month, :day, :year], [:day, :month, :year], [:year, :day, :month]))
  if date.year == 0 {
    expect field.paste("{date}") fails :out_of_range(:year)
    return
  }

  field.paste("{date}")
  expect field.value()?.date() == date
  shown = field.segments().map(part => part.text).join(each("/", ""))
  field.clear()
  field.paste(shown)
  expect field.value()?.date() == date
}

fn time_on_twelve_hours(text: Str) -> Text { after_paste(blank_time, text) }

test time_on_twelve_hours {
  "3:45 PM"          => "[03] 45 PM"
  "3:45\u{202f}a.m." => "[03] 45 AM"
  "3.45p"            => "[03] 45 PM"
  "0345pm"           => "[03] 45 PM"
  "3pm"              => "[03] 00 PM"
  "3:45"             => "[03] 45 --"
  "15:45"            => "[03] 45 PM"
  "15:45 PM"         => "[03] 45 PM"
  "0:45"             => "[12] 45 AM"
  "3:45:00 PM"       => "[03] 45 PM"
  "pm"               => "[hh] mm PM"
  "3:45:10 PM"       => "the field has no second slot"
  "15:45 AM"         => bad_hour
  "0:45 PM"          => bad_hour
  "24:00"            => bad_hour
  "3:60"             => bad_minute
  "3:45 AM PM"       => unreadable
  ":45"              => unreadable
  "3:4 5:6"          => unreadable
}

fn date_and_time_with_seconds(text: Str) -> Text { after_paste(blank_date_and_time, text) }

test date_and_time_with_seconds {
  "1/6/2027 12:05:09 AM"   => "[01] 06 2027 00 05 09"
  "12:05 PM, 6 Jan 2027"   => "[01] 06 2027 12 05 00"
  "2027-01-06T09:30"       => "[01] 06 2027 09 30 00"
  "01062027093000"         => "[01] 06 2027 09 30 00"
  "1/6/2027"               => "[01] 06 2027 hh mm ss"
  "3:15"                   => "[mm] dd yyyy 03 15 00"
  "3 pm"                   => "[mm] dd yyyy 15 00 00"
  "pm"                     => "the field has no period slot"
  "09:30:00.5"             => unreadable
  "09:30-05"               => unreadable
  "Jan 6 09:30 -0500"      => unreadable
  "09:30pm-05"             => unreadable
  "Jan 9pm-05"             => unreadable
  "09:30,-05"              => unreadable
  "09:30 Jan-06"           => "[01] 06 yyyy 09 30 00"
  "09:30, 1.6.2027"        => "[01] 06 2027 09 30 00"
  "2027-01-06T09:30Z"      => unreadable
  "2027-01-06T09:30+01:00" => unreadable
  "2027-01-06T09:30-05:00" => unreadable
  "2027-01-06T09:30-05"    => unreadable
  "2027-01-06T09:30:00.5"  => unreadable
}

fn field_with_time_before_date(text: Str) -> Text {
  after_paste(Field.new([:hour, :minute, :month, :day], twelve_hour), text)
}

test field_with_time_before_date {
  "Jan 6"       => "[hh] mm -- 01 06"
  "1/6"         => "[hh] mm -- 01 06"
  "Jan 6 3pm"   => "[03] 00 PM 01 06"
  "1.6 3pm"     => "[03] 00 PM 01 06"
  "3pm 1 6"     => "[03] 00 PM 01 06"
  "1 6"         => "[01] 06 -- mm dd"
  "3 10 pm"     => "[03] 10 PM mm dd"
  "pm 3 10"     => "[03] 10 PM mm dd"
  "3 10 Jan 6"  => "[03] 10 -- 01 06"
  "3 10 pm 1/6" => "[03] 10 PM 01 06"
  "Jan 6 3 10"  => unreadable
  "1/6 3 10"    => unreadable
  "1 6 3 10 pm" => unreadable
}

fn field_with_date_before_time(text: Str) -> Text {
  after_paste(Field.new([:month, :day, :year, :hour, :minute], twelve_hour), text)
}

test field_with_date_before_time {
  "3.10 pm"          => "[mm] dd yyyy 03 10 PM"
  "3pm Jan 6"        => "[01] 06 yyyy 03 00 PM"
  "6.Jan.3pm"        => "[01] 06 yyyy 03 00 PM"
  "1/6/2027 3.10"    => "[01] 06 2027 03 10 --"
  "1/6/2027 3 10 pm" => "[01] 06 2027 03 10 PM"
  "6-Jan-2027 3.10"  => "[01] 06 2027 03 10 --"
  "1 6 2027 3pm"     => "[01] 06 2027 03 00 PM"
  "010620270310pm"   => "[01] 06 2027 03 10 PM"
  "3 10 pm"          => unreadable
  "1/6 pm"           => unreadable
  "Jan 6 0310pm"     => unreadable
  "3 10 pm 1 6"      => unreadable
}

test "an ISO time is on the twenty-four-hour clock" {
  slots = [Slot.year, :month, :day, :hour, :minute]
  expect after_paste(Field.new(slots, twelve_hour), "2027-01-06 09:30") == "[2027] 01 06 09 30 AM"
  expect after_paste(Field.new(slots, twelve_hour), "2027-01-06 12:30") == "[2027] 01 06 12 30 PM"
}

test "every hour can be pasted from either clock into either" {
  hour = each(0..24)
  var field = Field.new([:hour, :minute], each(Options {}, twelve_hour))
  field.paste("{(hour + 11) % 12 + 1}:30 {if hour < 12 { "AM" } else { "PM" }}")
  expect field.value()?.time() == TimeOfDay.of(hour, 30, 0)
  field.paste("{hour}:45")
  expect field.value()?.time() == TimeOfDay.of(hour, 45, 0)
}

test "a huge paste is refused" {
  text = each("1", "1/", "1:", "a", "Jan ").repeat(200_000)
  var field = Field.new(each([Slot.month, :day, :year], [:hours, :minutes, :seconds]))
  expect field.paste(text) fails _
}

test "a minus sign isn't dropped" {
  expect after_paste(blank_duration, "- 1:30:00") == unreadable
  expect after_paste(Field.new([:hours, :minutes]), "1 - 2") == unreadable
  expect after_paste(Field.new([:day, :month]), "--01-06") == unreadable
  expect after_paste(blank_date, "1.-6.2027") == unreadable
}

test "a sign is refused after any separator" {
  separator = each("/", "-", ".", ":", ",", " ", "\u{a0}", "\t")
  expect after_paste(blank_date, each("{separator}-1/6", "1{separator}-6")) == unreadable
}

test "spaces don't hide a colon or a slash" {
  expect after_paste(blank_date_and_time, "3 : 15") == "[mm] dd yyyy 03 15 00"
  expect after_paste(Field.new([:hour, :minute, :month, :day], twelve_hour), "1 / 6")
    == "[hh] mm -- 01 06"
}

test "the hour after a T isn't a day" {
  expect after_paste(blank_date_and_time, "2027-01T09") == unreadable
}

test "a T is only read between an ISO date and its time" {
  date = each("2027-01", "2027-01-06")
  text = date + each("", " 09", " 09:30", " 09:30:10")
  for at in 0..=text.size {
    is_between = text.has(':') and date.size <= at <= date.size + 1
    var field = Field.new([:month, :day, :year, :hour, :minute, :second])
    with_t = "{text[..at]}T{text[at..]}"
    if is_between {
      expect after_paste(blank_date_and_time, with_t) == after_paste(blank_date_and_time, text)
    } else {
      expect field.paste(with_t) fails _
    }
  }
}

test "the kind of space, the digits' script and direction marks make no difference" {
  space = each(" ", "\u{a0}", "\u{202f}", "\u{2009}")
  digits = each("0123456789", "０１２３４５６７８９", "٠١٢٣٤٥٦٧٨٩").char_list()
  direction = each("", "\u{200e}")
  for text in [
    "Jan 6, 2027 3:45 PM",
    "2027-01-06T09:30",
    "1 / 6",
    "1:30:00",
    "1 h 30 min",
    "1.5h",
    "PT90M",
    "1h 500ns",
    "-1h",
  ] {
    var dressed = ""
    for char in text.chars {
      dressed += direction
      dressed += match char.to_digit(10) {
        some(digit) => "{digits[digit]}"
        none => if char == ' ' { "{space}" } else { "{char}" }
      }
    }

    expect after_paste(blank_duration, dressed) == after_paste(blank_duration, text)
    expect after_paste(blank_date_and_time, dressed) == after_paste(blank_date_and_time, text)
  }
}
