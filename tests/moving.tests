import segmented { Field, Move }
import ./helpers { date, drawn, first_quarter, holding, judged, limited, press, twelve_hour, typed }

// Draws a field after a move that it has to accept.
fn after(edit field: Field, move: Move) -> Text {
  field.move_date(move)
  drawn(field)
}

test "a move by days carries into the month and the year" {
  var field = holding([:month, :day, :year], date(2026, 12, 31))
  expect after(edit field, :days(1)) == "[01] 01 2027"
  expect after(edit field, :days(-7)) == "[12] 25 2026"
  expect after(edit field, :days(90)) == "[03] 25 2027"
}

test "only a leap year has a day after February 28" {
  (year, next) = each((2028, date(2028, 2, 29)), (2100, date(2100, 3, 1)))
  var field = holding([:month, :day, :year], date(year, 2, 28))
  field.move_date(:days(1))
  expect field.value() == next
}

test "a move by months carries into the year, and keeps the day" {
  var field = holding([:day, :month, :year], date(2026, 12, 15))
  expect after(edit field, :months(1)) == "[15] 01 2027"
  expect after(edit field, :months(-13)) == "[15] 12 2025"
  expect after(edit field, :months(24)) == "[15] 12 2027"
}

test "a move by months shows a short month's last day, and never loses the chosen one" {
  var field = holding([:month, :day, :year], date(2027, 1, 31))
  expect after(edit field, :months(1)) == "[02] 28 2027"
  expect after(edit field, :months(-1)) == "[01] 31 2027"
  expect after(edit field, :months(13)) == "[02] 29 2028"
  expect after(edit field, :months(1)) == "[03] 31 2028"
  press(edit field, [:up])
  expect after(edit field, :months(1)) == "[05] 31 2028"
}

test "a move by days counts from the day on show, and forgets the remembered one" {
  (days, expected) = each((1, "[04] 01 2027"), (28, "[04] 28 2027"), (-365, "[03] 28 2026"))
  var field = holding([:month, :day, :year], date(2027, 1, 31))
  press(edit field, [:up])
  field.move_date(:days(days))
  press(edit field, [:up])
  expect drawn(field) == expected
}

test "a move of 0 keeps the remembered day" {
  var field = holding([:month, :day, :year], date(2027, 1, 31))
  press(edit field, [:up])
  expect after(edit field, each(Move.days(0), :months(0))) == "[02] 28 2027"
  press(edit field, [:up])
  expect drawn(field) == "[03] 31 2027"
}

test "a move leaves the time and focus, whether or not the time is filled" {
  var field = typed([:month, :day, :year, :hour, :minute], "123120261130p", twelve_hour)
  expect after(edit field, :days(1)) == "01 01 2027 11 30 [PM]"
  field.clear()
  expect field.type_text("12312026")
  expect after(edit field, :days(1)) == "01 01 2027 [hh] mm --"
}

test "a move can't leave the years 0001 to 9999" {
  var field = holding([:year, :month, :day], date(1, 1, 1))
  for count in [-1, Int.min_value(), Int.max_value()] {
    expect field.move_date(:days(count)) fails :out_of_range
    expect field.move_date(:months(count)) fails :out_of_range
  }

  expect after(edit field, :days(3_652_058)) == "[9999] 12 31"
  for count in [1, Int.min_value(), Int.max_value()] {
    expect field.move_date(:days(count)) fails :out_of_range
    expect field.move_date(:months(count)) fails :out_of_range
  }

  expect after(edit field, :days(-3_652_058)) == "[0001] 01 01"
  expect after(edit field, :months(119_987)) == "[9999] 12 01"
  expect after(edit field, :months(-119_987)) == "[0001] 01 01"
}

test "limits make no difference to a move" {
  var field = limited([:month, :day, :year], first_quarter)
  field.set(date(2027, 3, 15))
  field.move_date(:days(7))
  expect judged(field) == "[03] 22 2027: too late"
  expect after(edit field, :months(-1)) == "[02] 22 2027"
  expect field.value() == date(2027, 2, 22)
}

test "a blank day stays blank, and a move ends typing unless it's of 0" {
  var field = typed([:year, :month, :day], "202712")
  expect after(edit field, :months(1)) == "2028 01 [dd]"
  expect field.move_date(:days(1)) fails :blank(:day)

  expect field.type_text("1")
  field.move_date(each(Move.days(0), :months(0)))
  expect field.type_text("5")
  expect drawn(field) == "2028 01 [15]"

  expect field.type_text("2")
  expect after(edit field, :days(1)) == "2028 01 [03]"
  expect field.type_text("5")
  expect drawn(field) == "2028 01 [05]"
}

test "a field with no day moves only by months" {
  var field = typed([:month, :year], "112027")
  expect after(edit field, :months(3)) == "02 [2028]"
  expect field.move_date(:days(1)) fails :no_slot(:day)
}

test "a refusal names a slot that the field lacks, or else the leftmost blank one that's needed" {
  var no_day = Field.new([:month, :year]), blank = Field.new([:hour, :day, :month, :year])
  expect no_day.move_date(:days(1)) fails :no_slot(:day)
  expect blank.move_date(:days(1)) fails :blank(:day)
  expect blank.move_date(:months(1)) fails :blank(:month)
}

test "a field with no year refuses every move" {
  var field = each(typed([:month, :day], "0106"), typed([:days, :hours], "0106"))
  expect field.value() is not none
  count = each(0, 1)
  expect field.move_date(:days(count)) fails :no_slot(:year)
  expect field.move_date(:months(count)) fails :no_slot(:year)
  expect drawn(field) == "01 [06]"
}

test "a year that's partly typed refuses every move, and its digits still wait" {
  var field = typed([:month, :day, :year], "010627")
  count = each(0, 1)
  expect field.move_date(:days(count)) fails :blank(:year)
  expect field.move_date(:months(count)) fails :blank(:year)
  expect drawn(field) == "01 06 [27]"
}

test "setting the date on show keeps the remembered day, and pasting it chooses a new one" {
  var set = typed([:month, :day, :year], "01312027")
  expect after(edit set, :months(1)) == "02 28 [2027]"
  var pasted = copy set

  set.set(date(2027, 2, 28))
  expect after(edit set, :months(1)) == "03 31 [2027]"
  pasted.paste("2/28/2027")
  expect after(edit pasted, :months(1)) == "03 28 [2027]"
}
