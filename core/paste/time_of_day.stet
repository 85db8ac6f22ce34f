// Finds the time in a pasted text, reads it, and fits it to the field.

import ../contents { InputError }
import ../hours { hour_of_day, on_twelve_hours }
import ../layout { Layout, Slot }
import ./clues { Clues, is_in_clock }
import ./field_order { words_are_in_place }
import ./fill { Parts }
import ./gaps { gap_between }
import ./numerals { add_digits }
import ./scan { Numeral }

// The numerals from `start` up to `end`, which are an hour and then perhaps minutes and seconds.
pub data Span { start: Size, end: Size } where start <= end

pub fn Span.has(self, index: Int) -> Bool { @start <= index < @end }

// Finds a text's time, if colons or AM or PM mark one.
pub fn find_time(layout: Layout, clues: Clues) -> Span? {
  claim if result is some(span) { span.end <= clues.numerals.size }

  start = clues.numerals.find_where(numeral => is_in_clock(numeral))
    else return before_period(layout, clues)
  last = try clues.numerals[start..].find_last_where(numeral => is_in_clock(numeral))
  Span { start, end: start + last + 1 }
}

// Finds a time that has no colons, such as 3pm or 3.45 pm.
fn before_period(layout: Layout, clues: Clues) -> Span? {
  claim if result is some(span) { span.end <= clues.numerals.size }

  numerals = clues.numerals
  period = try clues.period
  if numerals is [only] {
    // The number may be the month's, as in "6 Jan pm" or "Jan-6 pm".
    is_hour = only.digits.size <= 2
      and (period.is_after_number or period.is_before_number)
      and only.before is not ('/' | '-')
    return if is_hour { Span { start: 0, end: 1 } } else { none }
  }

  end = period.position
  if not period.is_after_number or not 0 < end <= numerals.size { return none }
  var start = end - 1
  while start > 0
      and not clues.has_word_before(start)
      and gap_between(numerals[start - 1], numerals[start]).is_edged_by('.') {
    start -= 1
  }

  if numerals[start].before is '/' | '-' { return none }
  if numerals[start..end].any(numeral => numeral.digits.size > 2) { return none }

  // A field may show its day, then PM and then its hour, as in "06 PM 03".
  stands_alone = end == start + 1 and numerals[start].after == ' '
  leads_to_hour = layout.precedes(:period, :hour) and words_are_in_place(layout, clues)
  if stands_alone and leads_to_hour { return none }

  // The 3 of "3 10 pm" isn't a month, but the 6 of "Jan 6 10 pm" isn't an hour.
  is_joined_date = numerals[..start].any(numeral => numeral.after is '.' | '-')
  if start > 0 and not is_joined_date and not clues.has_date() { return none }
  Span { start, end }
}

// Reads an hour, and perhaps minutes and seconds, or else both slots of a minute, second field. If
// colons join any of them, they have to join all.
pub fn read_clock(edit parts: Parts, layout: Layout, clock: [Numeral], has_colons: Bool)
    fails InputError {
  lacks_hour = layout.slots is [:minute, :second] and clock.size == 2 and parts.is_empty()
  slots: List<Slot> = if lacks_hour { [:minute, :second] } else { [:hour, :minute, :second] }
  if clock.size > slots.size { fail :unreadable }
  for index, numeral in clock {
    is_joined =
      (numeral.before == ':') == (index > 0) and (numeral.after == ':') == (index < clock.size - 1)
    if has_colons and not is_joined { fail :unreadable }
    add_digits(edit parts, layout, slots[index], numeral.digits)
  }
}

// A time such as 3 PM or 15:00 means 15:00:00. So the slots that it leaves out become 0, and it
// loses nothing if the field has no slot for one of its zeros.
pub fn complete_time(edit parts: Parts, layout: Layout) {
  if not parts.has(:hour) or not (parts.has(:minute) or parts.has(:period)) { return }

  for slot in [Slot.minute, :second] {
    if layout.has(slot) {
      if not parts.has(slot) { parts[slot] = 0 }
    } else if parts.get(slot) == 0 {
      _ = parts.swap_remove(slot)
    }
  }
}

// Puts the hour on the field's clock. If the text doesn't say which half of the day it means, the
// period stays as it was.
pub fn fit_hour(edit parts: Parts, layout: Layout, is_iso: Bool) fails InputError {
  written = parts.get(:hour) else return
  could_be_either = 1 <= written <= 12

  var hour = written
  if parts.swap_remove(:period) is some(period) {
    hour = hour_of_day(written, period)
    if not could_be_either and hour != written { fail :out_of_range(:hour) }
  } else if could_be_either and not is_iso {
    return
  }

  if layout.has(:period) {
    (parts[:hour], parts[:period]) = on_twelve_hours(hour)
  } else {
    parts[:hour] = hour
  }
}
