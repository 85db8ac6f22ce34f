// Reads a pasted text into parts. This module has the steps, and each of those beside it does one.

import ../contents { InputError }
import ../layout { Layout, Slot }
import ./clues { Clues, close_up, clues_in }
import ./date_order { reordered }
import ./duration { read_duration }
import ./fill { Parts }
import ./numerals { read_numerals }
import ./plan { plan_for }
import ./refusals { could_misread, is_time_range, lacks_hour }
import ./scan { plain_text, scan }
import ./time_of_day { complete_time, fit_hour, read_time }

// Works out which slots a text mentions. It can't see what they hold now.
pub fn read_parts(layout: Layout, active: Slot, text: Str) -> Parts fails InputError {
  plain = plain_text(text)
  scanned = scan(plain) else fail :unreadable
  if is_time_range(plain) { fail :unreadable }
  if layout.is_duration() { return read_duration(layout, active, plain, scanned) }
  clues = clues_in(scanned) else fail :unreadable
  read_in_any_order(layout, active, close_up(clues))
}

// Tries the field's own order, and then the text's, if its date has only one meaning.
fn read_in_any_order(layout: Layout, active: Slot, clues: Clues) -> Parts fails InputError {
  claim if read_date_and_time(layout, active, clues) returns parts {
    succeeds and identical(result, parts)
  }

  read_date_and_time(layout, active, clues) catch e {
    (as_written, marked) = reordered(layout, clues) else fail e
    read_date_and_time(as_written, active, marked)
  }
}

fn read_date_and_time(layout: Layout, active: Slot, clues: Clues) -> Parts fails InputError {
  plan = plan_for(layout, clues)
  if could_misread(layout, clues, plan) { fail :unreadable }

  var parts = named_parts(clues)
  if plan.order != :slot_by_slot and plan.time is some(time) {
    read_time(edit parts, layout, clues, time)
    others = clues.numerals[..time.start] + clues.numerals[time.end..]
    read_numerals(edit parts, layout, plan.slots, active, others)
  } else {
    read_numerals(edit parts, layout, plan.slots, active, clues.numerals)
  }

  if parts.is_empty() or lacks_hour(clues, parts) { fail :unreadable }
  complete_time(edit parts, layout)
  fit_hour(edit parts, layout, is_iso: plan.order == :iso)
  parts
}

// These are in the text's order, so if the field has a slot for neither, the error is the first's.
fn named_parts(clues: Clues) -> Parts {
  order: [Slot; 2] = if clues.has_month_after_period() {
    [:period, :month]
  } else {
    [:month, :period]
  }

  var parts = Parts()
  for slot in order {
    if clues.name_for(slot) is some(name) { parts[slot] = name.number }
  }

  parts
}
