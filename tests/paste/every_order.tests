// Helps a test to paste into every order of the slots, and to check that each part lands in the
// slot that it names. All the numbers differ, and most would fit any slot, so one that strays isn't
// refused by luck.

import segmented { Field, Options, Slot, Value }
import ../helpers { drawn, holding, try_paste, twelve_hour }

pub const before = Value { year: 1999, month: 1, day: 2, hour: 4, minute: 5, second: 6 }
pub const pasted = Value { year: 2027, month: 11, day: 7, hour: 15, minute: 10, second: 9 }

pub const date_slots: List<Slot> = [:year, :month, :day]
pub const time_slots: List<Slot> = [:hour, :minute, :second]

pub fn part(value: Value, slot: Slot) -> Int? {
  match slot {
    :year => value.year
    :month => value.month
    :day => value.day
    :hour => value.hour
    :minute => value.minute
    :second => value.second
    else => none
  }
}

// Lists every order of every choice of one or more slots.
pub fn orders(slots: [Slot]) -> List<List<Slot>> {
  var found: List<List<Slot>> = [[]]
  for slot in slots {
    found += found.flat_map(order => {
      List.filled_by(order.size + 1, at => order[..at] + [slot] + order[at..])
    })
  }

  found.filter(order => not order.is_empty())
}

pub type Clockface =
  | twenty_four
  | period_by_default
  | period_first
  | period_before_hour
  | period_last

// Returns a field on this clock that has these slots, and holds `before`.
pub fn Clockface.field(self, order: [Slot]) -> Field {
  var slots = copy order
  if order.find(:hour) is some(hour) {
    match self {
      :twenty_four | :period_by_default => {}
      :period_first => slots.insert(0, :period)
      :period_before_hour => slots.insert(hour, :period)
      :period_last => slots.push(:period)
    }
  }

  holding(slots, before, if self == :twenty_four { Options {} } else { twelve_hour })
}

// A text gives the named slots their parts of `pasted`. If the field lacks one, it's refused.
pub fn check(field: Field, text: Str, named: [Slot]) {
  slots = field.segments().map(segment => segment.slot).filter(slot => slot != :period)
  expected = slots.map(slot => {
    if named.has(slot) {
      part(pasted, slot)
    } else if named.has(:hour) and time_slots.has(slot) {
      0
    } else {
      part(before, slot)
    }
  })

  // The label says which case failed.
  label = "{text} in {slots}"
  var after = field
  if try_paste(edit after, text) is some(why) {
    if named.all(slot => slots.has(slot)) { panic("{label} was refused: {why}") }
    return
  }

  value = after.value() else panic("{label} left a slot blank")
  if slots.map(slot => part(value, slot)) != expected { panic("{label} gave {drawn(after)}") }
  expect named.all(slot => slots.has(slot)) and after.active() == field.active()
}

// Writes the date's slots in the field's order, in each of the ways that mark it as a date.
pub fn dates(order: [Slot]) -> List<Text> {
  numbers = order.map(slot => "{part(pasted, slot) else panic("each has a part")}")
  named = numbers.map(number => if number == "11" { "Nov" } else { number })
  [numbers.join("/"), named.join(" "), named.join(". ")]
}

pub const times: List<(Text, List<Slot>)> = [
  ("15:10", [:hour, :minute]),
  ("3:10:09 pm", [:hour, :minute, :second]),
  ("3pm", [:hour]),
  ("3.10 p.m.", [:hour, :minute]),
]

test "the date and time slots have 1956 choices and orders" {
  expect orders(date_slots + time_slots).size == 1956
}
