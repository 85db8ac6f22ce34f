import segmented { Field, Options, Slot, Value }
import ./helpers { drawn, press, typed }

test "the largest unit goes past 59, and the others don't" {
  field = typed([:minutes, :seconds], "907")
  expect drawn(field) == "90 [07]"
  expect field.value() == Value { duration: 90m + 7s }
  expect drawn(typed([:days, :hours, :minutes], "303")) == "30 03 [mm]"
}

test "the caller chooses how wide the largest unit is" {
  (leading_digits, text, expected) = each(
    (1, "1", "1 [mm]"),
    (3, "", "[hhh] mm"),
    (3, "12", "[12] mm"),
    (3, "12:", "012 [mm]"),
    (3, "1200", "120 [0]"),
  )

  expect drawn(typed([:hours, :minutes], text, Options { leading_digits })) == expected
}

test "the longest duration is exact" {
  var field = Field.new([:days, :hours, :minutes, :seconds], Options { leading_digits: 7 })
  press(edit field, [:down, :right, :down, :right, :down, :right, :down])
  expect drawn(field) == "9999999 23 59 [59]"
  expect field.value()?.duration?.seconds() == 10_000_000 * 86_400 - 1
}

test "a duration is split over the units that the field has" {
  var field = Field.new([:hours, :minutes])
  field.set(Value { duration: 49h + 5m + 59s })
  expect drawn(field) == "[49] 05"
}

test "a duration reads back as it was set" (seconds: u32) {
  var field = Field.new([:seconds, :minutes, :hours, :days], Options { leading_digits: 5 })
  value = Value { duration: Duration.from_seconds(seconds) }
  field.set(value)
  expect field.value() == value
}

test "a duration that's negative or too long is refused" {
  var field = Field.new([:hours, :minutes])
  expect field.set(Value { duration: each(-1us, -1h, 100h) }) fails :out_of_range(:hours)
  expect field.set(Value { hour: 1, minute: 30 }) fails :missing(:hours)
}

test "a unit on its own holds any number of its width, and no more" {
  (slot, unit) = each<(Slot, Duration)>((:days, 24h), (:hours, 1h), (:minutes, 1m), (:seconds, 1s))
  leading_digits = each(1..=7)
  var field = Field.new([slot], Options { leading_digits })
  too_long = unit * 10.pow(leading_digits)
  expect field.set(Value { duration: too_long }) fails :out_of_range(_)
  field.set(Value { duration: too_long - unit })
  expect drawn(field) == "[{"9".repeat(leading_digits)}]"
  expect field.value() == Value { duration: too_long - unit }
}

test "a full stop that's typed in a duration is a separator" {
  var field = Field.new([:hours, :minutes])
  expect field.type_text("1.5")
  expect field.value() == Value { duration: 1h + 5m }
}
