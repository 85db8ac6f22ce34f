// Reads a pasted text into parts.

import ../contents { InputError }
import ../layout { Layout, Slot }
import ./clues { Clues, close_up, clues_in, is_in_clock }
import ./date_order { reordered }
import ./duration { read_duration }
import ./field_order { has_period_in_field_order, open_slots }
import ./fill { Parts }
import ./numerals { read_numerals }
import ./refusals {
  can_fill_in_order, has_joined_date, has_offset, has_second_time, is_time_range, swaps_hour,
}
import ./scan { plain_text, scan }
import ./time_of_day { Span, complete_time, find_time, fit_hour, read_clock }

// Works out which slots a text mentions. It can't see what they hold now.
pub fn read_parts(layout: Layout, active: Slot, text: Str) -> Parts fails InputError {
  plain = plain_text(text)
  scanned = scan(plain) else fail :unreadable
  if is_time_range(plain) { fail :unreadable }
  if layout.is_duration() { return read_duration(layout, active, plain, scanned) }
  clues = clues_in(scanned) else fail :unreadable
  read_in_any_order(layout, active, close_up(clues))
}

// Tries the field's own order, and then the text's, if its date has only one meaning.
fn read_in_any_order(layout: Layout, active: Slot, clues: Clues) -> Parts fails InputError {
  claim if read_date_and_time(layout, active, clues) returns parts {
    succeeds and identical(result, parts)
  }

  read_date_and_time(layout, active, clues) catch e {
    (as_written, marked) = reordered(layout, clues) else fail e
    read_date_and_time(as_written, active, marked)
  }
}

fn read_date_and_time(layout: Layout, active: Slot, clues: Clues) -> Parts fails InputError {
  // A time is known wherever it is in the text, so that 3:15 is never taken for March 15.
  is_own = has_period_in_field_order(layout, clues)
  span = (if is_own { none } else { find_time(layout, clues) }) else Span { start: 0, end: 0 }
  clock = clues.numerals[span.start..span.end]
  others = clues.numerals[..span.start] + clues.numerals[span.end..]
  has_colons = clock.any(numeral => is_in_clock(numeral))
  is_iso = others.first() is some(first) and first.digits.size == 4 and first.after == '-'

  var parts = named_parts(clues)
  if clues.t_position is some(at) and not (is_iso and at == span.start and at > 0) {
    fail :unreadable
  }

  // A zone's offset, a second time or a fraction of a second would be taken for part of the date.
  if has_offset(clues, span) or has_second_time(layout, clues, span) { fail :unreadable }
  if clock.last() is some(last) and last.after is '.' | ',' | '-' {
    if clues.numerals.get(span.end)?.before == last.after { fail :unreadable }
  }

  if has_joined_date(layout, clues, span) { fail :unreadable }

  // A text that marks its date or its time keeps the two apart, whatever the field's order.
  open = open_slots(layout, clues)
  iso_order = [Slot.year, :month, :day].filter(slot => not parts.has(slot))
  date = if is_iso { iso_order } else { open.filter(slot => slot.is_date()) }
  is_marked = not is_own and (not clock.is_empty() or clues.has_date())
  if has_colons or is_iso or (is_marked and others.size <= date.size) {
    if swaps_hour(layout, clues, span) { fail :unreadable }
    read_clock(edit parts, layout, clock, has_colons)
    read_numerals(edit parts, layout, date, active, others)
  } else if can_fill_in_order(layout, clues) {
    read_numerals(edit parts, layout, open, active, clues.numerals)
  } else {
    fail :unreadable
  }

  // Beside AM or PM, one of the numbers was meant as an hour.
  lacks_hour = parts.has(:period) and not clues.numerals.is_empty() and not parts.has(:hour)
  if parts.is_empty() or lacks_hour { fail :unreadable }
  complete_time(edit parts, layout)
  fit_hour(edit parts, layout, is_iso)
  parts
}

// These are in the text's order, so if the field has a slot for neither, the error is the first's.
fn named_parts(clues: Clues) -> Parts {
  order: [Slot; 2] = if clues.has_month_after_period() {
    [:period, :month]
  } else {
    [:month, :period]
  }

  var parts = Parts()
  for slot in order {
    if clues.name_for(slot) is some(name) { parts[slot] = name.number }
  }

  parts
}
