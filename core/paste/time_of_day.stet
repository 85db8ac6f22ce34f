// Finds the time in a pasted text, reads it, and fits it to the field.

import ../contents { InputError }
import ../hours { hour_of_day, on_twelve_hours }
import ../layout { Layout, Slot }
import ./clues { Clues, is_in_clock }
import ./field_order { words_are_in_place }
import ./fill { Parts }
import ./gaps { gap_between }
import ./numerals { add_digits }

// The numerals from `start` up to `end`, which are an hour and then perhaps minutes and seconds.
pub data Span { start: Size, end: Size, has_colons: Bool } where start < end

pub fn Span.size(self) -> Size { @end - @start }

pub fn is_in_time(index: Int, time: Span?) -> Bool {
  time is some(span) and span.start <= index < span.end
}

// Finds a text's time, if colons or AM or PM mark one.
pub fn find_time(layout: Layout, clues: Clues) -> Span? {
  claim if result is some(span) { span.end <= clues.numerals.size }

  start = clues.numerals.find_where(numeral => is_in_clock(numeral))
    else return find_time_by_period(layout, clues)
  last = try clues.numerals[start..].find_last_where(numeral => is_in_clock(numeral))
  Span { start, end: start + last + 1, has_colons: true }
}

// Finds a time that has no colons, such as 3pm or 3.45 pm.
fn find_time_by_period(layout: Layout, clues: Clues) -> Span? {
  claim if result is some(span) { span.end <= clues.numerals.size }

  numerals = clues.numerals
  period = try clues.period
  if numerals is [only] {
    // The number may be the month's, as in "6 Jan pm" or "Jan-6 pm".
    is_hour = only.digits.size <= 2
      and (period.is_after_number or period.is_before_number)
      and only.before is not ('/' | '-')
    return if is_hour { Span { start: 0, end: 1, has_colons: false } } else { none }
  }

  end = period.position
  if not period.is_after_number or not 0 < end <= numerals.size { return none }
  var start = end - 1
  while start > 0
      and not clues.has_word_before(start)
      and gap_between(numerals[start - 1], numerals[start]).is_edged_by('.') {
    start -= 1
  }

  if numerals[start].before is '/' | '-' { return none }
  if numerals[start..end].any(numeral => numeral.digits.size > 2) { return none }

  // A field may show its day, then PM and then its hour, as in "06 PM 03".
  stands_alone = end == start + 1 and numerals[start].after == ' '
  leads_to_hour = layout.precedes(:period, :hour) and words_are_in_place(layout, clues)
  if stands_alone and leads_to_hour { return none }

  // The 3 of "3 10 pm" isn't a month, but the 6 of "Jan 6 10 pm" isn't an hour.
  is_joined_date = numerals[..start].any(numeral => numeral.after is '.' | '-')
  if start > 0 and not is_joined_date and not clues.has_date() { return none }
  Span { start, end, has_colons: false }
}

// If colons join any of a time's numerals, they have to join all.
pub fn read_time(edit parts: Parts, layout: Layout, clues: Clues, time: Span) fails InputError {
  proved require time.end <= clues.numerals.size

  numerals = clues.numerals[time.start..time.end]
  slots = time_slots(layout, clues, time)
  if numerals.size > slots.size { fail :unreadable }
  for index, numeral in numerals {
    is_joined = (numeral.before == ':') == (index > 0)
      and (numeral.after == ':') == (index < numerals.size - 1)
    if time.has_colons and not is_joined { fail :unreadable }
    add_digits(edit parts, layout, slots[index], numeral.digits)
  }
}

// A time starts with its hour, unless it's just the two numbers of a minute, second field.
fn time_slots(layout: Layout, clues: Clues, time: Span) -> List<Slot> {
  has_name = clues.month is not none or clues.period is not none
  if layout.slots is [:minute, :second] and time.size() == 2 and not has_name {
    [:minute, :second]
  } else {
    [:hour, :minute, :second]
  }
}

// A time such as 3 PM or 15:00 means 15:00:00. So the slots that it leaves out become 0, and it
// loses nothing if the field has no slot for one of its zeros.
pub fn complete_time(edit parts: Parts, layout: Layout) {
  if not parts.has(:hour) or not (parts.has(:minute) or parts.has(:period)) { return }

  for slot in [Slot.minute, :second] {
    if layout.has(slot) {
      if not parts.has(slot) { parts[slot] = 0 }
    } else if parts.get(slot) == 0 {
      _ = parts.swap_remove(slot)
    }
  }
}

// Puts the hour on the field's clock. If the text doesn't say which half of the day it means, the
// period stays as it was.
pub fn fit_hour(edit parts: Parts, layout: Layout, is_iso: Bool) fails InputError {
  written = parts.get(:hour) else return
  could_be_either = 1 <= written <= 12

  var hour = written
  if parts.swap_remove(:period) is some(period) {
    hour = hour_of_day(written, period)
    if not could_be_either and hour != written { fail :out_of_range(:hour) }
  } else if could_be_either and not is_iso {
    return
  }

  if layout.has(:period) {
    (parts[:hour], parts[:period]) = on_twelve_hours(hour)
  } else {
    parts[:hour] = hour
  }
}
