// Gives a paste's numerals to slots, once it's known which slots they're for.

import ../contents { InputError }
import ../digits { Digit, digits_within }
import ../layout { Layout, Range, Slot }
import ./fill { Parts }
import ./scan { Numeral }

// Gives the numerals to the slots that are still open, in order.
pub fn read_numerals(
  edit parts: Parts,
  layout: Layout,
  open: [Slot],
  active: Slot,
  numerals: [Numeral],
) fails InputError {
  // A number by itself goes only to the active slot, unless it's as wide as all the open ones.
  claim if succeeds and (old parts).is_empty() and numerals is [only] {
    only.digits.size == open.sum(slot => layout.range(slot).width)
      or every slot: Slot { parts.has(slot) == (slot == active) }
  }

  if numerals is [only] {
    if read_unseparated(edit parts, layout, open, only.digits) { return }
    if parts.is_empty() {
      if not open.has(active) { fail :unreadable }
      return add_digits(edit parts, layout, active, only.digits)
    }
  }

  if numerals.size > open.size { fail :unreadable }
  for index, numeral in numerals { add_digits(edit parts, layout, open[index], numeral.digits) }
}

// Reads digits that fill all the open slots exactly, as 01062027 does. Returns false for any
// others.
fn read_unseparated(edit parts: Parts, layout: Layout, open: [Slot], digits: [Digit]) -> Bool
    fails InputError {
  if digits.size != open.sum(slot => layout.range(slot).width) { return false }

  var start = 0
  for slot in open {
    end = start + layout.range(slot).width
    add_digits(edit parts, layout, slot, digits[start..end])
    start = end
  }

  true
}

pub fn add_digits(edit parts: Parts, layout: Layout, slot: Slot, digits: [Digit]) fails InputError {
  if digits.size < layout.fewest_digits(slot) { fail :out_of_range(slot) }

  // Either clock's hours can be pasted into a field with the other.
  range = if slot == :hour { Range { low: 0, high: 23, width: 2 } } else { layout.range(slot) }
  taken = digits_within(digits, range) else fail :out_of_range(slot)
  if parts.has(slot) { fail :unreadable }
  parts[slot] = taken.number
}
