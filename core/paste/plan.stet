// Decides where a pasted text's time is, and which slots its other numerals are for.

import ../layout { Layout, Slot }
import ./clues { Clues }
import ./field_order { has_period_in_field_order, open_slots }
import ./time_of_day { Span, find_time }

pub type Order =
  // Every numeral goes to the next open slot, as the field has them.
  | slot_by_slot
  // The time is read by itself, and the other numerals go to the date's slots in the field's order.
  | date_apart
  // The time is read by itself, and the other numerals are a year, a month and a day.
  | iso

// `slots` are for the numerals that aren't read as a time by themselves.
pub data Plan { time: Span?, order: Order, slots: List<Slot> }

pub fn plan_for(layout: Layout, clues: Clues) -> Plan {
  claim if result.time is some(time) { time.end <= clues.numerals.size }

  // A time is known wherever it is in the text, so that 3:15 is never taken for March 15.
  follows_field = has_period_in_field_order(layout, clues)
  time = if follows_field { none } else { find_time(layout, clues) }

  if starts_as_iso(clues, time) {
    slots = [Slot.year, :month, :day].filter(slot => clues.name_for(slot) is none)
    return Plan { time, order: :iso, slots }
  }

  // A text that marks its date or its time keeps the two apart, whatever the field's order.
  open = open_slots(layout, clues)
  is_marked = not follows_field and (time is not none or clues.has_date())
  date_fits = clues.numerals.size - (time?.size() else 0) <= open.count(slot => slot.is_date())
  if time?.has_colons == true or (is_marked and date_fits) {
    Plan { time, order: :date_apart, slots: open.filter(slot => slot.is_date()) }
  } else {
    Plan { time, order: :slot_by_slot, slots: open }
  }
}

// Whether the first numeral that isn't the time's has four digits and then a dash.
fn starts_as_iso(clues: Clues, time: Span?) -> Bool {
  index = if time is some(span) and span.start == 0 { span.end } else { 0 }
  clues.numerals.get(index) is some(first) and first.digits.size == 4 and first.after == '-'
}
