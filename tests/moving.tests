import segmented { Field, Move, Slot, Value }
import ./helpers { date, drawn, first_quarter, judged, limited, press, twelve_hour, typed }

fn holding(slots: [Slot], value: Value) -> Field {
  var field = Field.new(slots)
  field.set(value)
  field
}

// Draws a field after a move that it has to accept.
fn after(edit field: Field, move: Move) -> Text {
  field.move_date(move)
  drawn(field)
}

test "a move by days carries into the month and the year" {
  var field = holding([:month, :day, :year], date(2026, 12, 31))
  expect after(edit field, :days(1)) == "[01] 01 2027"
  expect after(edit field, :days(-7)) == "[12] 25 2026"
  expect after(edit field, :days(90)) == "[03] 25 2027"
}

test "only a leap year has a day after February 28" {
  (year, next) = each((2028, date(2028, 2, 29)), (2100, date(2100, 3, 1)))
  var field = holding([:month, :day, :year], date(year, 2, 28))
  field.move_date(:days(1))
  expect field.value() == next
}

test "a move by days counts from the day on show, and forgets the remembered one" {
  (days, expected) = each((1, "[04] 01 2027"), (28, "[04] 28 2027"), (-365, "[03] 28 2026"))
  var field = holding([:month, :day, :year], date(2027, 1, 31))
  press(edit field, [:up])
  field.move_date(:days(days))
  press(edit field, [:up])
  expect drawn(field) == expected
}

test "a move of 0 keeps the remembered day" {
  var field = holding([:month, :day, :year], date(2027, 1, 31))
  press(edit field, [:up])
  expect after(edit field, :days(0)) == "[02] 28 2027"
  press(edit field, [:up])
  expect drawn(field) == "[03] 31 2027"
}

test "a move leaves the time and focus, whether or not the time is filled" {
  var field = typed([:month, :day, :year, :hour, :minute], "123120261130p", twelve_hour)
  expect after(edit field, :days(1)) == "01 01 2027 11 30 [PM]"
  field.clear()
  expect field.type_text("12312026")
  expect after(edit field, :days(1)) == "01 01 2027 [hh] mm --"
}

test "a move can't leave the years 0001 to 9999" {
  var field = holding([:year, :month, :day], date(1, 1, 1))
  for count in [-1, Int.min_value(), Int.max_value()] {
    expect field.move_date(:days(count)) fails :out_of_range
  }

  expect after(edit field, :days(3_652_058)) == "[9999] 12 31"
  for count in [1, Int.min_value(), Int.max_value()] {
    expect field.move_date(:days(count)) fails :out_of_range
  }

  expect after(edit field, :days(-3_652_058)) == "[0001] 01 01"
}

test "a field with no year refuses every move" {
  var field = each(typed([:month, :day], "0106"), typed([:days, :hours], "0106"))
  expect field.value() is not none
  count = each(0, 1)
  expect field.move_date(:days(count)) fails :no_slot(:year)
  expect drawn(field) == "01 [06]"
}

test "a year that's partly typed refuses every move, and its digits still wait" {
  var field = typed([:month, :day, :year], "010627")
  count = each(0, 1)
  expect field.move_date(:days(count)) fails :blank(:year)
  expect drawn(field) == "01 06 [27]"
}
