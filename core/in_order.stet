// Checks that nothing in a pasted text contradicts reading its numbers in the field's order.

import ./clues {
  has_date, has_slash, has_word, is_after_number, is_before_number, names, open_slots,
  words_are_in_place,
}
import ./layout { Layout, Slot }
import ./scan { Numeral, Scanned, Word }

// Whether a text's numbers can fill the open slots from the first, without a slash or a word that
// says otherwise.
pub fn can_fill_in_order(layout: Layout, scanned: Scanned) -> Bool {
  open = open_slots(layout, scanned)
  filled = open.first_items(scanned.numerals.size)
  for index, numeral in scanned.numerals {
    is_date = filled.get(index)?.is_date()
    if has_slash(numeral) and is_date != true { return false }

    // Even with spaces around it, a colon can't be inside a date, nor a slash inside a time.
    is_inside = filled.get(index - 1)?.is_date() == is_date
    if is_inside and numeral.mark == (if is_date == true { ':' } else { '/' }) { return false }
  }

  if loses_date_part(scanned, filled) or splits_range(scanned, filled) { return false }
  scanned.numerals.size <= 1
    or words_are_in_place(layout, scanned)
    or scanned.words.all(word => is_with_its_numbers(word, filled))
}

// Whether filling these slots would put what may be a date's day or year into the time, as with
// the 6 of "Jan 6" or the 21 of "6-Jan-21".
fn loses_date_part(scanned: Scanned, filled: [Slot]) -> Bool {
  if has_later_iso_date(scanned.numerals) or strands_month(scanned, filled) { return true }
  if not has_date(scanned) or filled.has(:year) { return false }

  for index, slot in filled {
    if index == 0 or slot.is_date() or not filled[index - 1].is_date() { continue }
    if could_be_year(scanned, index) { return true }
  }

  false
}

// Finds an ISO date that unmarked numbers have hidden by coming first, as in "15.10 2027-11-07".
fn has_later_iso_date(numerals: [Numeral]) -> Bool {
  for index, numeral in numerals {
    is_year = numeral.digits.size == 4 and numeral.before == ' ' and numeral.after == '-'
    if is_year and numerals.get(index + 1)?.after == '-' { return true }
  }

  false
}

// Whether the time would get every number beside a month's name, or the lone one that leads up to
// it, as in "6 Jan 21".
fn strands_month(scanned: Scanned, filled: [Slot]) -> Bool {
  index = scanned.words.find_where(word => names(word, :month)) else return false
  position = scanned.words[index].position

  var beside = List<Slot>()
  if is_after_number(scanned, index) and filled.get(position - 1) is some(slot) {
    if index == 0 and position == 1 { return not slot.is_date() }
    beside.push(slot)
  }

  if is_before_number(scanned, index) and filled.get(position) is some(slot) { beside.push(slot) }

  not beside.is_empty() and beside.all(slot => not slot.is_date())
}

// Whether the numeral that follows a date is written as its year would be. The 15 of "Jan 6 15.30"
// isn't.
fn could_be_year(scanned: Scanned, index: Size) -> Bool {
  numeral = scanned.numerals.get(index) else return false
  has_minutes = scanned.numerals.get(index + 1)?.mark is some('.' | ':')
  numeral.before != ' '
    or (has_word(scanned, :month) and numeral.digits.size > 1 and not has_minutes)
}

// A month's name belongs next to a part of the date, and AM or PM at one end of the time.
fn is_with_its_numbers(word: Word, filled: [Slot]) -> Bool {
  is_after_date = filled.get(word.position - 1)?.is_date()
  is_before_date = filled.get(word.position)?.is_date()
  if names(word, :month) { return is_after_date == true or is_before_date == true }
  if word.position == 0 {
    is_before_date == false
  } else {
    is_after_date == false and is_before_date != false
  }
}

// Whether filling these slots would read a range, such as "3-4pm", as one time or as a day and a
// time.
fn splits_range(scanned: Scanned, filled: [Slot]) -> Bool {
  if not has_word(scanned, :period) { return false }

  for index, slot in filled {
    if index == 0 or slot.is_date() or scanned.numerals.get(index)?.mark != '-' { continue }
    if not filled[index - 1].is_date() or (index == 1 and not has_date(scanned)) { return true }
  }

  false
}
