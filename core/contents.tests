import time { Date, TimeOfDay }
import ./layout { Options, am, pm }

fn filled(numbers: [(Slot, Int)], options: Options = Options {}) -> Contents {
  var contents = Contents.blank(Layout.new(numbers.map(((slot, _)) => slot), options))
  for (slot, number) in numbers { contents.fill(slot, number) }
  contents
}

test "there's no value while a slot is blank" {
  var contents = filled([(:year, 2027), (:month, 1), (:day, 6)])
  expect contents.value()?.date() == Date.of(2027, 1, 6)
  contents.choose(each(Slot.year, :month, :day), none)
  expect contents.value() is none
}

test "a day is cut back to fit its month, and comes back when there's room" {
  var contents = filled([(:year, 2027), (:month, 2), (:day, 31)])
  expect contents.value()?.date() == Date.of(2027, 2, 28)
  contents.choose(:year, 2028)
  expect contents.shown(:day) == 29
  contents.choose(:month, none)
  expect contents.shown(:day) == 31
}

test "February has 29 days in a leap year, or with no year" {
  (year, last) = each((1900, 28), (2000, 29), (2100, 28), (2024, 29))
  expect filled([(:year, year), (:month, 2), (:day, 31)]).shown(:day) == last
  expect filled([(:month, 2), (:day, 31)]).value() == Value { month: 2, day: 29 }
}

test "12 AM is midnight, and 12 PM is noon" {
  (hour, period, expected) = each((12, am, 0), (1, am, 1), (12, pm, 12), (11, pm, 23))
  contents = filled([(:hour, hour), (:period, period)], Options { clock: :twelve_hour })
  expect contents.value()?.time() == TimeOfDay.of(expected, 0, 0)
}
