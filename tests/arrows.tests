import segmented { Field, Options, Value }
import time { Date }
import ./helpers { drawn, press, twelve_hour, typed }

test "a new field is blank, and its first slot is active" {
  field = Field.new([:month, :day, :year, :hour, :minute, :second], twelve_hour)
  expect drawn(field) == "[mm] dd yyyy hh mm ss --"
  expect field.active() == :month and field.value() is none
}

test "left and right move between slots, and stop at the ends" {
  var field = Field.new([:hour, :minute])
  expect not field.press(:left)
  expect field.press(:right) and field.active() == :minute
  expect not field.press(:right)
  expect field.press(:left) and field.active() == :hour
}

test "only a slot that the field has can be focused" {
  var field = Field.new([:hour, :minute])
  expect field.focus(:minute)
  expect not field.focus(:year)
  expect field.active() == :minute
}

test "a blank slot spins in from one end, and a blank year from the start year" {
  var field = Field.new([:month, :day, :year], Options { start_year: 2027 })
  press(edit field, [:down, :right, :up, :right, :down])
  expect drawn(field) == "12 01 [2027]"
}

test "spinning wraps around, and carries nothing" {
  var field = Field.new([:hour, :minute], twelve_hour)
  press(edit field, [:down, :right, :down, :up, :right, :up])
  expect drawn(field) == "12 00 [AM]"
  press(edit field, [:up, :left, :left, :down])
  expect drawn(field) == "[11] 00 PM"
  expect field.value() == Value { hour: 23, minute: 0 }
}

test "January 31 comes back after a spin to February" {
  var field = Field.new([:month, :day, :year], Options { start_year: 2027 })
  press(edit field, [:up, :right, :down, :right, :up, :left, :left, :up])
  expect drawn(field) == "[02] 28 2027"
  expect field.value()?.date() == Date.of(2027, 2, 28)
  press(edit field, [:down])
  expect field.value()?.date() == Date.of(2027, 1, 31)
}

test "a day that was cut back has the number that it shows" {
  field = typed([:day, :month, :year], "31022027")
  expect drawn(field) == "28 02 [2027]"
  expect field.segments().map(segment => segment.number) == [28, 2, 2027]
}

test "the remembered day outlasts whatever doesn't edit the day" {
  var field = typed([:day, :month, :year], "31022027")
  expect field.focus(:day)
  field.finish_typing()
  field.spin(0)
  expect not field.focus(:hour) and not field.press(:char('x')) and field.type_text("/")
  press(edit field, [:right, :left, :right, :up])
  expect drawn(field) == "31 [03] 2027"
}

test "a spin of no steps ends typing" {
  var field = typed([:year, :month], "202")
  field.spin(0)
  expect drawn(field) == "[yyyy] mm"
}

test "spinning a day that was cut back chooses a new one" {
  var field = Field.new([:day, :month])
  press(edit field, [:down, :right, :up, :up, :left, :down, :right, :down])
  expect drawn(field) == "28 [01]"
}

test "one long spin is the same as many short ones" (steps: i8) {
  var long = Field.new([each(:year, :month, :minute)])
  var short = copy long
  long.spin(steps)
  for _ in 0..Int(steps).abs() {
    press(edit short, [if steps > 0 { :up } else { :down }])
  }

  expect drawn(long) == drawn(short)
}

test "the longest spins don't overflow" {
  var field = Field.new([:minute])
  field.spin(Int.max_value())
  expect drawn(field) == "[06]"
  field.spin(Int.min_value())
  expect drawn(field) == "[58]"
}
