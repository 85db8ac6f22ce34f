// Pastes into a field that holds a duration.

import segmented { Field, Options, Slot, Value }
import ../helpers { after_paste, blank_duration, too_precise, unreadable }
import ./every_order { orders }

fn duration_in_hours_minutes_seconds(text: Str) -> Text { after_paste(blank_duration, text) }

test duration_in_hours_minutes_seconds {
  "36:05:09"            => "[36] 05 09"
  "360509"              => "[36] 05 09"
  "36"                  => "[36] mm ss"
  "1h 30m"              => "[01] 30 00"
  " 90 minutes\n"       => "[01] 30 00"
  "1.5h"                => "[01] 30 00"
  "P2DT5S"              => "[48] 00 05"
  "5d"                  => "the hours slot can't hold that number"
  "1:60:00"             => "the minutes slot can't hold that number"
  "1.5s"                => too_precise
  "PT1.0000005S"        => too_precise
  "1h 500ns"            => too_precise
  "1.0000000s"          => "[00] 00 01"
  "1 day 2 hours 3 min" => "[26] 03 00"
  "1:30"                => unreadable
  ":30"                 => unreadable
  "1:30.5"              => unreadable
  "-1:30:00"            => unreadable
  "-1h"                 => unreadable
  "3:30:00 PM"          => unreadable
  ""                    => unreadable
}

test "a duration lands in its units, in every order" {
  units = [(Slot.days, 2, "d"), (:hours, 3, "h"), (:minutes, 10, "m"), (:seconds, 9, "s")]
  first = each(0..4)
  chosen = units[first..=each(first..4)]
  for order in orders(chosen.map(unit => unit.0)).filter(order => order.size == chosen.size) {
    numbers = order.filter_map(slot => chosen.first_where(unit => unit.0 == slot)?.1)
    for text in [
      chosen.map(((_, number, name)) => "{number}{name}").join(" "),
      numbers.map(number => "{number}").join(":"),
      numbers.map(number => number.zero_pad(2)).join(""),
    ] {
      var field = Field.new(order)
      field.paste(text)
      expect field.segments().filter_map(segment => segment.number) == numbers
    }
  }
}

test "a zero in front doesn't make a duration too long" {
  expect after_paste(Field.new([:hours, :minutes], Options { leading_digits: 1 }), "01:30")
    == "[1] 30"
}

test "a duration written at any width can be pasted exactly when it fits" {
  leading_digits = each(1..=7)
  hours = each(0, 1, 9, 10, 100, 9_999_999)
  text = "{hours.zero_pad(each(1..=7))}:05"
  var field = Field.new([:hours, :minutes], Options { leading_digits })
  if hours < 10.pow(leading_digits) {
    field.paste(text)
    expect field.value() == Value { duration: 1h * hours + 5m }
  } else {
    expect field.paste(text) fails :out_of_range(:hours)
  }
}

test "only colons and spaces can come before a duration's numbers, however they're spaced" {
  var numbers: List<Text> = ["1", "30", "10"]
  at = each(0..3)
  numbers[at] = each("-", ".", ",", "/") + each("", " ", "\u{a0} ") + numbers[at]
  expect after_paste(blank_duration, numbers.join(each(" ", ":", " : "))) == unreadable
  expect after_paste(blank_duration, each("-", ".", ",", "/", ":") + " 5") == unreadable
}

test "a duration's units can follow no-break spaces" {
  expect after_paste(blank_duration, "1\u{a0}h 30\u{a0}min") == "[01] 30 00"
}

test "a fraction of a nanosecond isn't dropped" {
  expect after_paste(blank_duration, "1.0000000001s") == too_precise
}

test "a fraction of any unit goes in exactly when it makes whole seconds" {
  second = 1_000_000_000
  (unit, nanoseconds) = each(
    ("ns", 1),
    ("us", 1000),
    ("ms", 1_000_000),
    ("s", second),
    (" min", 60 * second),
    ("h", 3600 * second),
    ("d", 86_400 * second),
  )

  for number in [0, 1, 5, 78_125] {
    for places in "{number}".size..=18 {
      text = "0.{number.zero_pad(places)}{unit}"
      scaled = number * nanoseconds
      var field = Field.new([:hours, :minutes, :seconds])
      if scaled % 10.pow(places) == 0 and scaled / 10.pow(places) % second == 0 {
        field.paste(text)
        expect field.value()?.duration?.seconds() == scaled / 10.pow(places) / second
      } else {
        expect field.paste(text) fails :too_precise
      }
    }
  }
}

test "a fraction needs its unit" {
  field = Field.new([:hours, :minutes])
  expect after_paste(field, "1.5") == unreadable
  expect after_paste(field, "1.5h") == "[01] 30"
}
