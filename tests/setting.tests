import segmented { Field, Key, Options, Slot, Value }
import time { Date, TimeOfDay }
import ./helpers { drawn, press, twelve_hour, typed }

const new_years_eve = Date { year: 2027, month: 12, day: 31 }

test "a date and time read back as they were set" (date: Date, at: TimeOfDay) {
  options = each(Options {}, twelve_hour)
  var field = Field.new([:year, :month, :day, :hour, :minute, :second], options)
  if date.year == 0 {
    expect field.set(Value.of_date_time(date, at)) fails :out_of_range(:year)
    return
  }

  field.set(Value.of_date_time(date, at))
  expect field.value()?.date() == date
  expect field.value()?.time() == TimeOfDay { ..at, ms: 0 }
}

test "midnight and noon are shown as 12" {
  (hour, expected) = each((0, "[12] AM"), (11, "[11] AM"), (12, "[12] PM"), (13, "[01] PM"))
  var field = Field.new([:hour], twelve_hour)
  field.set(Value { hour })
  expect drawn(field) == expected
}

test "a field takes just the parts that it has slots for" {
  var field = Field.new([:month, :year])
  field.set(Value.of_date(new_years_eve))
  expect field.value() == Value { year: 2027, month: 12 }
}

test "a value that lacks a part is refused" {
  var field = typed([:day, :hour], "1")
  expect field.set(Value.of_date(new_years_eve)) fails :missing(:hour)
  expect drawn(field) == "[1] hh"
}

test "echoing each value back loses neither the digits nor the day" {
  var field = Field.new([:month, :day, :year])
  field.set(Value.of_date(new_years_eve))
  for key in [Key.down, :up, :char('1'), :char('0')] {
    press(edit field, [key])
    field.set(field.value() else panic("every slot is filled"))
  }

  expect drawn(field) == "10 [31] 2027"
}

test "a new value takes the place of a digit that was waiting" {
  var field = typed([:month, :day, :year], "121")
  field.set(Value.of_date(new_years_eve))
  expect drawn(field) == "12 [31] 2027"
  press(edit field, [:char('2')])
  expect drawn(field) == "12 [2] 2027"
}

test "neither a value nor a long paste moves focus" {
  var field = typed([:month, :day, :year], "")
  slot = each(Slot.month, :day, :year)
  expect field.focus(slot)
  field.set(Value.of_date(new_years_eve))
  expect field.active() == slot
  field.paste("September 30, 2028" + " ".repeat(1000))
  expect field.active() == slot
}

test "clearing starts the field again" {
  var field = typed([:month, :day], "121")
  field.clear()
  expect drawn(field) == "[mm] dd"
}
