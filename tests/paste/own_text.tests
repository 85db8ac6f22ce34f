// Pastes what a field shows back into it (rule 18), and other texts that follow its order around AM
// or PM.

import random
import segmented { Field, Options, Slot, Value }
import ../helpers {
  after_paste, drawn, expect_refused, holding, january_6, twelve_hour, unreadable,
}
import ./every_order { Clockface, before, check, date_slots, orders, pasted, time_slots }

test "what a field shows can be pasted back" {
  clock = each(Clockface.all)
  for order in orders(date_slots + time_slots) {
    field = clock.field(order)
    var shown = copy field
    shown.set(pasted)
    check(field, shown.segments().map(segment => segment.text).join(" "), order)
    if not shown.segments().any(segment => segment.slot == :period) {
      check(field, shown.segments().map(segment => segment.text).join(""), order)
    }
  }
}

// Pastes a field's text over another value. `gaps` has what follows each slot's text.
fn check_own_text(field: Field, gaps: [Text], may_refuse: Bool) {
  var text = ""
  for index, segment in field.segments() { text += segment.text + gaps[index] }

  label = "{text} in {field.segments().map(segment => segment.slot)}"
  var after = field
  after.set(before)
  after.paste(text) catch e {
    if may_refuse { return }
    panic("{label} was refused: {e}")
  }

  if after.value() != field.value() { panic("{label} gave {drawn(after)}") }
  expect after.active() == field.active()
}

const all_gaps: List<Text> = [" ", ",", ", ", ".", ". ", " . "]

test "a field takes back its own text, wherever its AM or PM is" {
  gap = each(all_gaps)
  place = each(0..=6)
  for order in orders(date_slots + time_slots) {
    if not order.has(:hour) or place > order.size { continue }
    var field = Field.new(order[..place] + [Slot.period] + order[place..], twelve_hour)
    field.set(pasted)
    check_own_text(field, List.filled(order.size, gap) + [""], false)
  }
}

// Its numbers are mostly low enough to fit one another's slots.
fn random_field(edit rng: random.Rng) -> Field {
  var slots = date_slots + time_slots + [Slot.period]
  rng.shuffle(edit slots)
  slots.truncate(2 + rng.below(6))
  if not slots.has(:hour) { slots.retain(slot => slot != :period) }

  var field = Field.new(slots, if slots.has(:period) { twelve_hour } else { Options {} })
  field.set(Value {
    year: [7, 1111, 2027][rng.below(3)],
    month: 1 + rng.below(12),
    day: 1 + rng.below([12, 28][rng.below(2)]),
    hour: rng.below(24),
    minute: rng.below([1, 13, 60][rng.below(3)]),
    second: rng.below([1, 13, 60][rng.below(3)]),
  })

  field
}

fn random_gaps(edit rng: random.Rng) -> List<Text> {
  List.filled_by(7, _ => all_gaps[rng.below(all_gaps.size)])
}

test "a field takes back its own text with any mix of spaces, commas and full stops" (seed: u32) {
  var rng = random.new(seed)
  for _ in 0..200 {
    field = random_field(edit rng)
    check_own_text(field, random_gaps(edit rng), false)
  }
}

test "a field's own text isn't misread while a digit is waiting" (seed: u32) {
  var rng = random.new(seed)
  for _ in 0..200 {
    var field = random_field(edit rng)
    segments = field.segments()
    expect field.focus(segments[rng.below(segments.size)].slot)
    _ = field.type_text("{rng.below(6)}")
    if field.value() is none { continue }

    // "3.10 PM" is a time in every field, even one whose minute of 3 is waiting. See rule 18.
    gaps = random_gaps(edit rng)
    slots = segments.map(segment => segment.slot)
    if slots.find(:period) is some(period) and slots[..period].has(:hour) {
      if field.active() != :hour and gaps[period - 1].starts_with(" ") { continue }
    }

    check_own_text(field, gaps, true)
  }
}

test "a time that runs from its largest slot down takes back its text with colons" {
  first = each(0..2)
  slots = time_slots[first..=each(first + 1..3)]
  colon: Text = each(":", " : ")
  var field = Clockface.twenty_four.field(slots)
  for number in 0..60 {
    field.set(Value { hour: number % 24, minute: number, second: 59 - number })
    check_own_text(field, List.filled(slots.size - 1, colon) + [""], false)
  }
}

test "a field that has its minute first takes its own text, and any other time hour first" {
  expect after_paste(holding([:minute, :hour], january_6, twelve_hour), "10.03 PM") == "[10] 03 PM"
  expect after_paste(
    holding([:minute, :hour], january_6, twelve_hour),
    each("3.10 PM", "03.10pm", "03.10 pm"),
  ) == "[10] 03 PM"
  expect after_paste(holding([:minute, :hour], january_6, twelve_hour), "10.30 PM") == "[30] 10 PM"
}

test "3.10 PM is hour first, even in a minute, hour field whose minute of 3 is waiting" {
  var field = holding([:minute, :hour], Value { hour: 22, minute: 45 }, twelve_hour)
  expect field.type_text("3")
  expect drawn(field) == "[3] 10 PM"

  (text, hour, minute) = each(("3.10 PM", 15, 10), ("03.10 PM", 22, 3))
  field.paste(text)
  expect field.value() == Value { hour, minute }
}

test "a field takes its own text while its hour is waiting for a second digit" {
  expect after_paste(holding([:hour, :second, :minute], january_6, twelve_hour), "1.08.00 PM")
    == "[01] 08 00 PM"
}

test "AM or PM before the hour doesn't take the day for its hour" {
  expect after_paste(
    holding([:year, :month, :day, :period, :hour], january_6, twelve_hour),
    "2027. 11. 07. PM 03",
  ) == "[2027] 11 07 PM 03"
  expect after_paste(
    holding([:month, :day, :period, :hour, :minute], january_6, twelve_hour),
    "11.07 PM 03.10",
  ) == "[11] 07 PM 03 10"
  expect after_paste(
    holding([:month, :day, :period, :hour], january_6, twelve_hour),
    each("Nov 7, PM 3", "Nov 7, 3 PM"),
  ) == "[11] 07 PM 03"
}

test "AM or PM before the hour doesn't take the day of a date that's reordered or lacks its year" {
  expect after_paste(holding([:day, :month, :period, :hour], january_6, twelve_hour), "Nov 7, PM 3")
    == "[07] 11 PM 03"
  expect_refused(
    holding([:month, :day, :year, :period, :hour], january_6, twelve_hour),
    each("Nov 7, PM 3", "11. 07. PM 03"),
  )
}

fn field_with_period_before_hour(text: Str) -> Text {
  after_paste(holding([:month, :day, :period, :hour, :minute], january_6, twelve_hour), text)
}

// A time comes first if the text can't be in the field's order.
test field_with_period_before_hour {
  "11.7 pm 3.10"   => "[11] 07 PM 03 10"
  "11.07 PM 3"     => "[11] 07 PM 03 00"
  "3.10pm 11.07"   => "[11] 07 PM 03 10"
  "3.10 PM 11/07"  => "[11] 07 PM 03 10"
  "3.10 PM 11-07"  => "[11] 07 PM 03 10"
  "3.10 PM 11.7"   => "[11] 07 PM 03 10"
  "3.10 pm, 11.07" => "[11] 07 PM 03 10"
  "3.10 pm 11 17"  => "[11] 17 PM 03 10"
  "3.10 PM Nov 7"  => "[11] 07 PM 03 10"
  "3.45 PM 11.07"  => "[11] 07 PM 03 45"
  "2.30 PM 11.07"  => "[11] 07 PM 02 30"
  "3, PM, 11/7"    => "[11] 07 PM 03 00"
  "Nov 7, PM 25"   => unreadable
}
