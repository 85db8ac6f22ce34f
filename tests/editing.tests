import time { Date }
import ./helpers { drawn, press, twelve_hour, typed }

test "a date can be typed with or without its zeros and separators" {
  field = typed([:month, :day, :year], each("1/3/2027", "01/03/2027", "01032027", "1. 3. 2027"))
  expect field.value()?.date() == Date.of(2027, 1, 3)
}

test "a separator doesn't skip a slot" {
  expect drawn(typed([:month, :day, :year], "/5//")) == "05 [dd] yyyy"
}

test "a separator is refused after digits that aren't a number yet" {
  var field = typed([:year, :month], "27")
  expect not field.press(:char('-'))
  expect drawn(field) == "[27] mm"
}

test "backspace removes one digit at a time, and then goes back a slot" {
  var field = typed([:month, :year], "122027")
  for expected in [
    "12 [202]", "12 [20]", "12 [2]", "12 [yyyy]", "[12] yyyy", "[1] yyyy", "[mm] yyyy",
  ] {
    press(edit field, [:backspace])
    expect drawn(field) == expected and field.value() is none
  }

  expect not field.press(:backspace)
}

test "a wrong digit can be taken back and typed again" {
  var field = typed([:month, :day, :year], "2292027")
  press(edit field, [:backspace, :char('8')])
  expect field.value()?.date() == Date.of(2028, 2, 29)
}

test "backspace in a day that was cut back works from what it shows" {
  var field = typed([:day, :month, :year], "31022027")
  expect field.focus(:day)
  press(edit field, [:backspace])
  expect drawn(field) == "[2] 02 2027"
  press(edit field, [:right, :up])
  expect drawn(field) == "02 [03] 2027"
}

test "backspace clears a period whole" {
  var field = typed([:hour], "9", twelve_hour)
  press(edit field, [:up, :backspace])
  expect drawn(field) == "09 [--]"
}

test "delete clears the active slot, and stays in it" {
  var field = typed([:hour, :minute], "93")
  press(edit field, [:delete, :delete])
  expect drawn(field) == "09 [mm]"
}
