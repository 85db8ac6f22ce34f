// Reads a pasted text into parts.

import ../contents { InputError }
import ../hours { hour_of_day, on_twelve_hours }
import ../layout { Layout, Slot }
import ./clues {
  Clues, Span, close_up, clues_in, find_time, has_offset, has_second_time, is_in_clock, open_slots,
}
import ./date_order { reordered }
import ./duration { read_duration }
import ./fill { Parts }
import ./in_order { can_fill_in_order }
import ./joined_date { has_joined_date }
import ./numerals { add_digits, read_numerals }
import ./own_order { is_in_own_order, swaps_hour }
import ./scan { Numeral, plain_text, scan }
import ./time_range { is_time_range }

// Works out which slots a text mentions. It can't see what they hold now.
pub fn read_parts(layout: Layout, active: Slot, text: Str) -> Parts fails InputError {
  plain = plain_text(text)
  scanned = scan(plain) else fail :unreadable
  if is_time_range(plain) { fail :unreadable }
  if layout.is_duration() { return read_duration(layout, active, plain, scanned) }
  clues = clues_in(scanned) else fail :unreadable
  read_in_any_order(layout, active, close_up(clues))
}

// Tries the field's own order, and then the text's, if its date has only one meaning.
fn read_in_any_order(layout: Layout, active: Slot, clues: Clues) -> Parts fails InputError {
  claim if read_date_and_time(layout, active, clues) returns parts {
    succeeds and identical(result, parts)
  }

  read_date_and_time(layout, active, clues) catch e {
    (as_written, marked) = reordered(layout, clues) else fail e
    read_date_and_time(as_written, active, marked)
  }
}

fn read_date_and_time(layout: Layout, active: Slot, clues: Clues) -> Parts fails InputError {
  // A time is known wherever it is in the text, so that 3:15 is never taken for March 15.
  is_own = is_in_own_order(layout, clues)
  span = (if is_own { none } else { find_time(layout, clues) }) else Span { start: 0, end: 0 }
  clock = clues.numerals[span.start..span.end]
  others = clues.numerals[..span.start] + clues.numerals[span.end..]
  has_colons = clock.any(numeral => is_in_clock(numeral))
  is_iso = others.first() is some(first) and first.digits.size == 4 and first.after == '-'

  var parts = named_parts(clues)
  if clues.t_position is some(at) and not (is_iso and at == span.start and at > 0) {
    fail :unreadable
  }

  // A zone's offset, a second time or a fraction of a second would be taken for part of the date.
  if has_offset(clues, span) or has_second_time(layout, clues, span) { fail :unreadable }
  if clock.last() is some(last) and last.after is '.' | ',' | '-' {
    if clues.numerals.get(span.end)?.before == last.after { fail :unreadable }
  }

  if has_joined_date(layout, clues, span) { fail :unreadable }

  // A text that marks its date or its time keeps the two apart, whatever the field's order.
  open = open_slots(layout, clues)
  iso_order = [Slot.year, :month, :day].filter(slot => not parts.has(slot))
  date = if is_iso { iso_order } else { open.filter(slot => slot.is_date()) }
  is_marked = not is_own and (not clock.is_empty() or clues.has_date())
  if has_colons or is_iso or (is_marked and others.size <= date.size) {
    if swaps_hour(layout, clues, span) { fail :unreadable }
    read_clock(edit parts, layout, clock, has_colons)
    read_numerals(edit parts, layout, date, active, others)
  } else if can_fill_in_order(layout, clues) {
    read_numerals(edit parts, layout, open, active, clues.numerals)
  } else {
    fail :unreadable
  }

  // Beside AM or PM, one of the numbers was meant as an hour.
  lacks_hour = parts.has(:period) and not clues.numerals.is_empty() and not parts.has(:hour)
  if parts.is_empty() or lacks_hour { fail :unreadable }
  complete_time(edit parts, layout)
  fit_hour(edit parts, layout, is_iso)
  parts
}

// These are in the text's order, so if the field has a slot for neither, the error is the first's.
fn named_parts(clues: Clues) -> Parts {
  order: [Slot; 2] = if clues.has_month_after_period() {
    [:period, :month]
  } else {
    [:month, :period]
  }

  var parts = Parts()
  for slot in order {
    if clues.name_for(slot) is some(name) { parts[slot] = name.number }
  }

  parts
}

// Reads an hour, and perhaps minutes and seconds, or else both slots of a minute, second field. If
// colons join any of them, they have to join all.
fn read_clock(edit parts: Parts, layout: Layout, clock: [Numeral], has_colons: Bool)
    fails InputError {
  lacks_hour = layout.slots is [:minute, :second] and clock.size == 2 and parts.is_empty()
  slots: List<Slot> = if lacks_hour { [:minute, :second] } else { [:hour, :minute, :second] }
  if clock.size > slots.size { fail :unreadable }
  for index, numeral in clock {
    is_joined =
      (numeral.before == ':') == (index > 0) and (numeral.after == ':') == (index < clock.size - 1)
    if has_colons and not is_joined { fail :unreadable }
    add_digits(edit parts, layout, slots[index], numeral.digits)
  }
}

// A time such as 3 PM or 15:00 means 15:00:00. So the slots that it leaves out become 0, and it
// loses nothing if the field has no slot for one of its zeros.
fn complete_time(edit parts: Parts, layout: Layout) {
  if not parts.has(:hour) or not (parts.has(:minute) or parts.has(:period)) { return }

  for slot in [Slot.minute, :second] {
    if layout.has(slot) {
      if not parts.has(slot) { parts[slot] = 0 }
    } else if parts.get(slot) == 0 {
      _ = parts.swap_remove(slot)
    }
  }
}

// Puts the hour on the field's clock. If the text doesn't say which half of the day it means, the
// period stays as it was.
fn fit_hour(edit parts: Parts, layout: Layout, is_iso: Bool) fails InputError {
  written = parts.get(:hour) else return
  could_be_either = 1 <= written <= 12

  var hour = written
  if parts.swap_remove(:period) is some(period) {
    hour = hour_of_day(written, period)
    if not could_be_either and hour != written { fail :out_of_range(:hour) }
  } else if could_be_either and not is_iso {
    return
  }

  if layout.has(:period) {
    (parts[:hour], parts[:period]) = on_twelve_hours(hour)
  } else {
    parts[:hour] = hour
  }
}
