// Reads a pasted duration.

import time
import ../contents { Contents, InputError }
import ../layout { Layout, Slot }
import ../value { Value }
import ./fill { Parts }
import ./numerals { read_numerals }
import ./scan { Numeral, Scanned }

// Takes a text from plain_text, and its scan.
pub fn read_duration(layout: Layout, active: Slot, text: Str, scanned: Scanned) -> Parts
    fails InputError {
  if scanned.words.is_empty() { return read_without_units(layout, active, scanned.numerals) }
  read_with_units(layout, text, scanned)
}

// Reads a duration that names its units, such as 1h 30m or PT90M.
fn read_with_units(layout: Layout, text: Str, scanned: Scanned) -> Parts fails InputError {
  duration = time.parse_duration(text.trim()) else fail :unreadable
  filled = Contents.holding(layout, Value { duration })
  is_exact = not was_rounded(text, duration) and not has_tiny_fraction(scanned)
  if filled.value()?.duration != duration or not is_exact { fail :too_precise }

  var parts = Parts()
  for slot in layout.slots {
    if filled.chosen(slot) is some(number) { parts[slot] = number }
  }

  parts
}

// A duration is read to the microsecond and rounded down, so one that lost some nanoseconds comes
// out longer with a minus sign. A text that has a sign can't have spaces.
fn was_rounded(text: Str, duration: Duration) -> Bool {
  negated = time.parse_duration("-" + text.words().list().join("")) else return false
  negated.micros() != -duration.micros()
}

// Less than a nanosecond is lost with either sign, so it has to be found in the digits. No fraction
// of a unit below a second makes whole seconds, and none of a larger unit does if it needs more
// places than the 7 of 1/128 of a day.
fn has_tiny_fraction(scanned: Scanned) -> Bool {
  scanned.words.any(unit => {
    is_below_second = time.parse_duration("1{unit.letters}") is some(size) and size < 1s
    places = if is_below_second { 0 } else { 7 }
    scanned.numerals.get(unit.position - 1) is some(numeral)
      and numeral.before == '.'
      and numeral.digits.find_last_where(digit => digit != 0) is some(last)
      and last >= places
  })
}

// Reads a duration that's only numbers. It needs one for every slot, since 1:30 could be hours and
// minutes or minutes and seconds. It can't have a dot or a comma, since 1.5 doesn't mean 1:05.
fn read_without_units(layout: Layout, active: Slot, numerals: [Numeral]) -> Parts fails InputError {
  is_plain = numerals.all(numeral => numeral.mark is ' ' | ':' and numeral.after is ' ' | ':')
  is_lone = numerals is [only] and only.mark == ' ' and only.after == ' '
  if not is_plain or not (is_lone or numerals.size == layout.slots.size) { fail :unreadable }

  // The first number may be padded to more than its slot's width, as in 01:30.
  var unpadded = copy numerals
  if numerals.size == layout.slots.size {
    digits = numerals[0].digits
    zeros = digits.find_where(digit => digit != 0) else digits.size
    unpadded[0].digits = copy digits.last_items(max(digits.size - zeros, 1))
  }

  var parts = Parts()
  read_numerals(edit parts, layout, layout.slots, active, unpadded)
  parts
}
