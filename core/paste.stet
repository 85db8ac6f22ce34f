// Reads a pasted text into a field's slots.

import ./contents { Contents, InputError }
import ./digits { Digit, no_digits }
import ./layout { Layout, Slot }
import ./names { Spelling }
import ./scan { Numeral, scan }

// The number that a text gives for each slot that it mentions.
type Parts = Map<Slot, Int>

// Returns the contents as they are after the paste. Slots that it doesn't mention stay as they
// were.
pub fn pasted(contents: Contents, active: Slot, text: Str) -> Contents fails InputError {
  parts = read_parts(contents.layout, active, text)
  var filled = contents
  for slot, number in parts { filled.fill(slot, number) }

  // Cutting the day back would turn a date that doesn't exist into one that nobody gave.
  if parts.has(:day) and filled.shown(:day) != parts.get(:day) { fail :out_of_range(:day) }
  filled
}

fn read_parts(layout: Layout, active: Slot, text: Str) -> Parts fails InputError {
  scanned = scan(text) else fail :unreadable
  is_iso = scanned.numerals.first() is some(first) and first.digits.size == 4 and first.after == '-'

  var parts = Parts()
  for word in scanned.words {
    (slot, number) = read_word(word) else fail :unreadable
    add(edit parts, slot, number)
  }

  order: List<Slot> = if is_iso { [:year, :month, :day] } else { layout.slots }
  open = order.filter(slot => slot != :period and not parts.has(slot))
  read_numerals(edit parts, layout, open, active, scanned.numerals)
  if parts.is_empty() { fail :unreadable }
  parts
}

// A month needs three letters, since a shorter word is as likely to be something else.
fn read_word(word: Str) -> (Slot, Int)? {
  if word.size < 3 { return none }
  (:month, try Spelling { slot: :month, letters: word }.matches().first())
}

// Gives the numerals to the slots that are still open, in order.
fn read_numerals(edit parts: Parts, layout: Layout, open: [Slot], active: Slot, numerals: [Numeral])
    fails InputError {
  if numerals is [only] {
    if read_unseparated(edit parts, layout, open, only.digits) { return }
    if parts.is_empty() and open.has(active) {
      return add_digits(edit parts, layout, active, only.digits)
    }
  }

  if numerals.size > open.size { fail :unreadable }
  for index, numeral in numerals { add_digits(edit parts, layout, open[index], numeral.digits) }
}

// Reads digits that fill all the open slots exactly, as 01062027 does. Returns false for any
// others.
fn read_unseparated(edit parts: Parts, layout: Layout, open: [Slot], digits: [Digit]) -> Bool
    fails InputError {
  if digits.size != open.sum(slot => layout.range(slot).width) { return false }

  var start = 0
  for index, slot in open {
    invariant start == open[..index].sum(done => layout.range(done).width)

    end = start + layout.range(slot).width
    add_digits(edit parts, layout, slot, digits[start..end])
    start = end
  }

  true
}

fn add_digits(edit parts: Parts, layout: Layout, slot: Slot, digits: [Digit]) fails InputError {
  if digits.size < layout.fewest_digits(slot) { fail :out_of_range(slot) }

  range = layout.range(slot)
  var taken = no_digits
  for digit in digits {
    if not taken.accepts(digit, range) { fail :out_of_range(slot) }
    taken = taken.then(digit, range)
  }

  add(edit parts, slot, taken.number)
}

fn add(edit parts: Parts, slot: Slot, number: Int) fails InputError {
  if parts.has(slot) { fail :unreadable }
  parts[slot] = number
}
