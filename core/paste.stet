// Reads a pasted text into a field's slots.

import time
import ./clues {
  Span, close_up, find_time, has_date, has_offset, has_second_time, is_in_clock, open_slots,
  read_word,
}
import ./contents { Contents, InputError }
import ./date_order { reordered }
import ./digits { Digit, no_digits }
import ./hours { hour_of_day, on_twelve_hours }
import ./in_order { can_fill_in_order }
import ./joined_date { has_joined_date }
import ./layout { Layout, Range, Slot }
import ./own_order { is_in_own_order, swaps_hour }
import ./scan { Numeral, Scanned, plain_text, scan }
import ./time_range { is_time_range }
import ./value { Value, day_exists }

// The number that a text gives for each slot that it mentions.
pub type Parts = Map<Slot, Int>

// Returns the contents as they are after the paste. Slots that it doesn't mention stay as they
// were.
pub fn pasted(contents: Contents, parts: Parts) -> Contents fails InputError {
  claim if succeeds { has_taken(result, contents, parts) }
  claim succeeds == has_room(contents, parts)

  var filled = contents
  for slot, number in parts {
    invariant every each: Slot {
      filled.chosen(each)
        == if parts.has(each) and not _rest.has(each) {
          parts.get(each)
        } else {
          contents.chosen(each)
        }
    }

    filled.fill(slot, number)
  }

  // Cutting the day back would turn a date that doesn't exist into one that nobody gave.
  if parts.has(:day) and filled.shown(:day) != parts.get(:day) { fail :out_of_range(:day) }
  filled
}

// Whether every part is on show in its own slot, and every other slot has what was chosen for it.
pub spec fn has_taken(after: Contents, before: Contents, parts: Parts) -> Bool {
  identical(after.layout, before.layout) and every slot: Slot {
    if parts.get(slot) is some(number) {
      after.chosen(slot) == number and after.shown(slot) == number
    } else {
      after.chosen(slot) == before.chosen(slot)
    }
  }
}

// Whether every part has a slot that can hold it, and a day among them would exist.
pub spec fn has_room(contents: Contents, parts: Parts) -> Bool {
  year = parts.get(:year) else contents.chosen(:year)
  month = parts.get(:month) else contents.chosen(:month)
  (every slot, number in parts {
    contents.layout.has(slot) and contents.layout.range(slot).has(number)
  }) and if parts.get(:day) is some(day) { day_exists(year, month, day) } else { true }
}

// Works out which slots a text mentions. It can't see what they hold now.
pub fn read_parts(layout: Layout, active: Slot, text: Str) -> Parts fails InputError {
  plain = plain_text(text)
  scanned = scan(plain) else fail :unreadable
  if is_time_range(plain) { fail :unreadable }
  if not layout.is_duration() { return read_in_any_order(layout, active, close_up(scanned)) }
  if scanned.words.is_empty() { return read_duration(layout, active, scanned.numerals) }
  read_units(layout, plain, scanned)
}

// Reads a duration that names its units, such as 1h 30m or PT90M.
fn read_units(layout: Layout, text: Str, scanned: Scanned) -> Parts fails InputError {
  duration = time.parse_duration(text.trim()) else fail :unreadable
  filled = Contents.holding(layout, Value { duration })
  is_exact = not was_rounded(text, duration) and not has_tiny_fraction(scanned)
  if filled.value()?.duration != duration or not is_exact { fail :too_precise }

  var parts = Parts()
  for slot in layout.slots {
    if filled.chosen(slot) is some(number) { parts[slot] = number }
  }

  parts
}

// A duration is read to the microsecond and rounded down, so one that lost some nanoseconds comes
// out longer with a minus sign. A text that has a sign can't have spaces.
fn was_rounded(text: Str, duration: Duration) -> Bool {
  negated = time.parse_duration("-" + text.words().list().join("")) else return false
  negated.micros() != -duration.micros()
}

// Less than a nanosecond is lost with either sign, so it has to be found in the digits. No fraction
// of a unit below a second makes whole seconds, and none of a larger unit does if it needs more
// places than the 7 of 1/128 of a day.
fn has_tiny_fraction(scanned: Scanned) -> Bool {
  scanned.words.any(unit => {
    is_below_second = time.parse_duration("1{unit.letters}") is some(size) and size < 1s
    places = if is_below_second { 0 } else { 7 }
    scanned.numerals.get(unit.position - 1) is some(numeral)
      and numeral.before == '.'
      and numeral.digits.find_last_where(digit => digit != 0) is some(last)
      and last >= places
  })
}

// Reads a duration that's only numbers. It needs one for every slot, since 1:30 could be hours and
// minutes or minutes and seconds. It can't have a dot or a comma, since 1.5 doesn't mean 1:05.
fn read_duration(layout: Layout, active: Slot, numerals: [Numeral]) -> Parts fails InputError {
  is_plain = numerals.all(numeral => numeral.mark is ' ' | ':' and numeral.after is ' ' | ':')
  is_lone = numerals is [only] and only.mark == ' ' and only.after == ' '
  if not is_plain or not (is_lone or numerals.size == layout.slots.size) { fail :unreadable }

  // The first number may be padded to more than its slot's width, as in 01:30.
  var unpadded = copy numerals
  if numerals.size == layout.slots.size {
    digits = numerals[0].digits
    zeros = digits.find_where(digit => digit != 0) else digits.size
    unpadded[0].digits = copy digits.last_items(max(digits.size - zeros, 1))
  }

  var parts = Parts()
  read_numerals(edit parts, layout, layout.slots, active, unpadded)
  parts
}

// Tries the field's own order, and then the text's, if its date has only one meaning.
fn read_in_any_order(layout: Layout, active: Slot, scanned: Scanned) -> Parts fails InputError {
  claim if read_date_and_time(layout, active, scanned) returns parts {
    succeeds and identical(result, parts)
  }

  read_date_and_time(layout, active, scanned) catch e {
    (as_written, marked) = reordered(layout, scanned) else fail e
    read_date_and_time(as_written, active, marked)
  }
}

fn read_date_and_time(layout: Layout, active: Slot, scanned: Scanned) -> Parts fails InputError {
  // A time is known wherever it is in the text, so that 3:15 is never taken for March 15.
  is_own = is_in_own_order(layout, scanned)
  span = (if is_own { none } else { find_time(layout, scanned) }) else Span { start: 0, end: 0 }
  clock = scanned.numerals[span.start..span.end]
  others = scanned.numerals[..span.start] + scanned.numerals[span.end..]
  has_colons = clock.any(numeral => is_in_clock(numeral))
  is_iso = others.first() is some(first) and first.digits.size == 4 and first.after == '-'

  var parts = Parts()
  for word in scanned.words {
    starts_time = word.position == span.start and span.start > 0
    if is_iso and starts_time and word.letters.equals_no_case_ascii("T") { continue }
    (slot, number) = read_word(word) else fail :unreadable
    add(edit parts, slot, number)
  }

  // A zone's offset, a second time or a fraction of a second would be taken for part of the date.
  if has_offset(scanned, span) or has_second_time(layout, scanned, span) { fail :unreadable }
  if clock.last() is some(last) and last.after is '.' | ',' | '-' {
    if scanned.numerals.get(span.end)?.before == last.after { fail :unreadable }
  }

  if has_joined_date(layout, scanned, span) { fail :unreadable }

  // A text that marks its date or its time keeps the two apart, whatever the field's order.
  open = open_slots(layout, scanned)
  iso_order = [Slot.year, :month, :day].filter(slot => not parts.has(slot))
  date = if is_iso { iso_order } else { open.filter(slot => slot.is_date()) }
  is_marked = not is_own and (not clock.is_empty() or has_date(scanned))
  if has_colons or is_iso or (is_marked and others.size <= date.size) {
    if swaps_hour(layout, scanned, span) { fail :unreadable }
    read_clock(edit parts, layout, clock, has_colons)
    read_numerals(edit parts, layout, date, active, others)
  } else if can_fill_in_order(layout, scanned) {
    read_numerals(edit parts, layout, open, active, scanned.numerals)
  } else {
    fail :unreadable
  }

  // Beside AM or PM, one of the numbers was meant as an hour.
  lacks_hour = parts.has(:period) and not scanned.numerals.is_empty() and not parts.has(:hour)
  if parts.is_empty() or lacks_hour { fail :unreadable }
  complete_time(edit parts, layout)
  fit_hour(edit parts, layout, is_iso)
  parts
}

// Reads an hour, and perhaps minutes and seconds, or else both slots of a minute, second field. If
// colons join any of them, they have to join all.
fn read_clock(edit parts: Parts, layout: Layout, clock: [Numeral], has_colons: Bool)
    fails InputError {
  lacks_hour = layout.slots is [:minute, :second] and clock.size == 2 and parts.is_empty()
  slots: List<Slot> = if lacks_hour { [:minute, :second] } else { [:hour, :minute, :second] }
  if clock.size > slots.size { fail :unreadable }
  for index, numeral in clock {
    is_joined =
      (numeral.before == ':') == (index > 0) and (numeral.after == ':') == (index < clock.size - 1)
    if has_colons and not is_joined { fail :unreadable }
    add_digits(edit parts, layout, slots[index], numeral.digits)
  }
}

// Gives the numerals to the slots that are still open, in order.
fn read_numerals(edit parts: Parts, layout: Layout, open: [Slot], active: Slot, numerals: [Numeral])
    fails InputError {
  // A number by itself goes only to the active slot, unless it's as wide as all the open ones.
  claim if succeeds and (old parts).is_empty() and numerals is [only] {
    only.digits.size == open.sum(slot => layout.range(slot).width)
      or every slot: Slot { parts.has(slot) == (slot == active) }
  }

  if numerals is [only] {
    if read_unseparated(edit parts, layout, open, only.digits) { return }
    if parts.is_empty() {
      if not open.has(active) { fail :unreadable }
      return add_digits(edit parts, layout, active, only.digits)
    }
  }

  if numerals.size > open.size { fail :unreadable }
  for index, numeral in numerals { add_digits(edit parts, layout, open[index], numeral.digits) }
}

// Reads digits that fill all the open slots exactly, as 01062027 does. Returns false for any
// others.
fn read_unseparated(edit parts: Parts, layout: Layout, open: [Slot], digits: [Digit]) -> Bool
    fails InputError {
  if digits.size != open.sum(slot => layout.range(slot).width) { return false }

  var start = 0
  for slot in open {
    end = start + layout.range(slot).width
    add_digits(edit parts, layout, slot, digits[start..end])
    start = end
  }

  true
}

fn add_digits(edit parts: Parts, layout: Layout, slot: Slot, digits: [Digit]) fails InputError {
  if digits.size < layout.fewest_digits(slot) { fail :out_of_range(slot) }

  // Either clock's hours can be pasted into a field with the other.
  range = if slot == :hour { Range { low: 0, high: 23, width: 2 } } else { layout.range(slot) }
  var taken = no_digits
  for digit in digits {
    taken = taken.then(digit, range) else fail :out_of_range(slot)
  }

  add(edit parts, slot, taken.number)
}

fn add(edit parts: Parts, slot: Slot, number: Int) fails InputError {
  if parts.has(slot) { fail :unreadable }
  parts[slot] = number
}

// A time such as 3 PM or 15:00 means 15:00:00. So the slots that it leaves out become 0, and it
// loses nothing if the field has no slot for one of its zeros.
fn complete_time(edit parts: Parts, layout: Layout) {
  if not parts.has(:hour) or not (parts.has(:minute) or parts.has(:period)) { return }

  for slot in [Slot.minute, :second] {
    if layout.has(slot) {
      if not parts.has(slot) { parts[slot] = 0 }
    } else if parts.get(slot) == 0 {
      _ = parts.swap_remove(slot)
    }
  }
}

// Puts the hour on the field's clock. If the text doesn't say which half of the day it means, the
// period stays as it was.
fn fit_hour(edit parts: Parts, layout: Layout, is_iso: Bool) fails InputError {
  written = parts.get(:hour) else return
  could_be_either = 1 <= written <= 12

  var hour = written
  if parts.swap_remove(:period) is some(period) {
    hour = hour_of_day(written, period)
    if not could_be_either and hour != written { fail :out_of_range(:hour) }
  } else if could_be_either and not is_iso {
    return
  }

  if layout.has(:period) {
    (parts[:hour], parts[:period]) = on_twelve_hours(hour)
  } else {
    parts[:hour] = hour
  }
}
