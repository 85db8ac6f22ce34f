// Checks that nothing in a pasted text contradicts reading its numbers in the field's order.

import ./clues {
  has_date, has_slash, has_word, is_after_number, is_before_number, is_dotted_time,
  is_on_twelve_hours, is_plainly_hour, names, open_slots, words_are_in_place,
}
import ../layout { Layout, Slot }
import ./gaps { gap_between, joins_among }
import ./own_order { is_as_shown }
import ./scan { Numeral, Scanned, Word }

// Whether a text's numbers can fill the open slots from the first, without a slash or a word that
// says otherwise.
pub fn can_fill_in_order(layout: Layout, scanned: Scanned) -> Bool {
  open = open_slots(layout, scanned)
  filled = open.first_items(scanned.numerals.size)
  for index, numeral in scanned.numerals {
    is_date = filled.get(index)?.is_date()
    if has_slash(numeral) and is_date != true { return false }

    // Even with spaces around it, a colon can't be inside a date, nor a slash inside a time.
    is_inside = filled.get(index - 1)?.is_date() == is_date
    if is_inside and numeral.mark == (if is_date == true { ':' } else { '/' }) { return false }
  }

  if loses_date_part(layout, scanned, filled) or splits_range(scanned, filled) { return false }
  scanned.numerals.size <= 1
    or words_are_in_place(layout, scanned)
    or scanned.words.all(word => is_with_its_numbers(word, filled))
}

// Whether filling these slots would put what may be a date's day or year into the time, as with
// the 6 of "Jan 6" or the 21 of "6-Jan-21".
fn loses_date_part(layout: Layout, scanned: Scanned, filled: [Slot]) -> Bool {
  if has_later_iso_date(scanned.numerals) or strands_month(scanned, filled) { return true }
  if filled.has(:year) { return false }

  // The 21 of "06.01.21" is the hour of a field that shows just that.
  is_padded = scanned.numerals.all(numeral => numeral.digits.size > 1)
  if is_padded and is_as_shown(layout, scanned) { return false }

  for index, slot in filled {
    if index == 0 or slot.is_date() or not filled[index - 1].is_date() { continue }
    if has_date(scanned) and could_be_year(scanned, index) { return true }
    follows_two = filled.get(index - 2)?.is_date() == true
    if precedes_hour(scanned, index) or (follows_two and ends_date(scanned, index)) { return true }
  }

  false
}

// Finds an ISO date that unmarked numbers have hidden by coming first, as in "15.10 2027-11-07".
fn has_later_iso_date(numerals: [Numeral]) -> Bool {
  for index, numeral in numerals {
    is_year = numeral.digits.size == 4 and numeral.before == ' ' and numeral.after == '-'
    if is_year and numerals.get(index + 1)?.after == '-' { return true }
  }

  false
}

// Whether the time would get every number beside a month's name, or the lone one that leads up to
// it, as in "6 Jan 21".
fn strands_month(scanned: Scanned, filled: [Slot]) -> Bool {
  index = scanned.words.find_where(word => names(word, :month)) else return false
  position = scanned.words[index].position

  var beside = List<Slot>()
  if is_after_number(scanned, index) and filled.get(position - 1) is some(slot) {
    if index == 0 and position == 1 { return not slot.is_date() }
    beside.push(slot)
  }

  if is_before_number(scanned, index) and filled.get(position) is some(slot) { beside.push(slot) }

  not beside.is_empty() and beside.all(slot => not slot.is_date())
}

// Whether the numeral that follows a date is written as its year would be. The 15 of "Jan 6 15.30"
// isn't.
fn could_be_year(scanned: Scanned, index: Size) -> Bool {
  numeral = scanned.numerals.get(index) else return false
  has_minutes = scanned.numerals.get(index + 1)?.mark is some('.' | ':')
  numeral.before != ' '
    or (has_word(scanned, :month) and numeral.digits.size > 1 and not has_minutes)
}

// Whether two digits are followed by what can only be an hour, as the 21 is in "6 1 21 3pm".
fn precedes_hour(scanned: Scanned, index: Size) -> Bool {
  [numeral, next] = scanned.numerals.slice(index, index + 2) else return false
  numeral.digits.size == 2
    and not is_dotted_time(numeral, next)
    and has_later_period(scanned, index + 1)
    and is_plainly_hour(next, numeral)
}

// Whether two digits are joined to a day and a month as those are to each other, and don't run on
// into their minutes or their AM or PM. That holds for the 21 of "6.1.21 15", but not for that of
// "7.3. 21" or "7.3.21.03".
fn ends_date(scanned: Scanned, index: Size) -> Bool {
  [first, second, third] = scanned.numerals.slice(index - 2, index + 1) else return false
  joins = joins_among(first, second, third) else return false
  is_joined = joins.mark is '/' | '-' or (joins.mark == '.' and joins.are_identical())
  if third.digits.size != 2 or not is_joined { return false }

  has_period = has_later_period(scanned, index)
  next = scanned.numerals.get(index + 1) else return not has_period
  is_minute = not (if has_period { is_on_twelve_hours(next) } else { next.is_up_to(23) })
    or is_dotted_time(third, next)
    or next.mark == ':'
    or gap_between(third, next) == joins.second
  if is_minute { return false }

  // A mark with spaces around it may part the date from its time, as in "7/3 / 21 03".
  joins.are_identical() or not joins.second.is_spaced() or has_period or next.after == '.'
}

fn has_later_period(scanned: Scanned, index: Int) -> Bool {
  scanned.words.any(word => word.position > index and names(word, :period))
}

// A month's name belongs next to a part of the date, and AM or PM at one end of the time.
fn is_with_its_numbers(word: Word, filled: [Slot]) -> Bool {
  is_after_date = filled.get(word.position - 1)?.is_date()
  is_before_date = filled.get(word.position)?.is_date()
  if names(word, :month) { return is_after_date == true or is_before_date == true }
  if word.position == 0 {
    is_before_date == false
  } else {
    is_after_date == false and is_before_date != false
  }
}

// Whether filling these slots would read a range, such as "3-4pm", as one time or as a day and a
// time.
fn splits_range(scanned: Scanned, filled: [Slot]) -> Bool {
  if not has_word(scanned, :period) { return false }

  for index, slot in filled {
    if index == 0 or slot.is_date() or scanned.numerals.get(index)?.mark != '-' { continue }
    if not filled[index - 1].is_date() or (index == 1 and not has_date(scanned)) { return true }
  }

  false
}
