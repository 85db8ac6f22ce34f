// Checks that nothing in a pasted text contradicts reading its numbers in the field's order.

import ../layout { Layout, Slot }
import ./clues {
  Clues, has_slash, is_dotted_time, is_on_twelve_hours, is_plainly_hour, open_slots,
  words_are_in_place,
}
import ./gaps { gap_between, joins_among }
import ./own_order { is_as_shown }
import ./scan { Numeral }

// Whether a text's numbers can fill the open slots from the first, without a slash or a word that
// says otherwise.
pub fn can_fill_in_order(layout: Layout, clues: Clues) -> Bool {
  open = open_slots(layout, clues)
  filled = open.first_items(clues.numerals.size)
  for index, numeral in clues.numerals {
    is_date = filled.get(index)?.is_date()
    if has_slash(numeral) and is_date != true { return false }

    // Even with spaces around it, a colon can't be inside a date, nor a slash inside a time.
    is_inside = filled.get(index - 1)?.is_date() == is_date
    if is_inside and numeral.mark == (if is_date == true { ':' } else { '/' }) { return false }
  }

  if loses_date_part(layout, clues, filled) or splits_range(clues, filled) { return false }
  clues.numerals.size <= 1
    or words_are_in_place(layout, clues)
    or words_are_with_their_numbers(clues, filled)
}

// Whether filling these slots would put what may be a date's day or year into the time, as with
// the 6 of "Jan 6" or the 21 of "6-Jan-21".
fn loses_date_part(layout: Layout, clues: Clues, filled: [Slot]) -> Bool {
  if has_later_iso_date(clues.numerals) or strands_month(clues, filled) { return true }
  if filled.has(:year) { return false }

  // The 21 of "06.01.21" is the hour of a field that shows just that.
  is_padded = clues.numerals.all(numeral => numeral.digits.size > 1)
  if is_padded and is_as_shown(layout, clues) { return false }

  for index, slot in filled {
    if index == 0 or slot.is_date() or not filled[index - 1].is_date() { continue }
    if clues.has_date() and could_be_year(clues, index) { return true }
    follows_two = filled.get(index - 2)?.is_date() == true
    if precedes_hour(clues, index) or (follows_two and ends_date(clues, index)) { return true }
  }

  false
}

// Finds an ISO date that unmarked numbers have hidden by coming first, as in "15.10 2027-11-07".
fn has_later_iso_date(numerals: [Numeral]) -> Bool {
  for index, numeral in numerals {
    is_year = numeral.digits.size == 4 and numeral.before == ' ' and numeral.after == '-'
    if is_year and numerals.get(index + 1)?.after == '-' { return true }
  }

  false
}

// Whether the time would get every number beside a month's name, or the lone one that leads up to
// it, as in "6 Jan 21".
fn strands_month(clues: Clues, filled: [Slot]) -> Bool {
  month = clues.month else return false
  position = month.position

  var beside = List<Slot>()
  if month.is_after_number and filled.get(position - 1) is some(slot) {
    if month.earlier_words == 0 and position == 1 { return not slot.is_date() }
    beside.push(slot)
  }

  if month.is_before_number and filled.get(position) is some(slot) { beside.push(slot) }

  not beside.is_empty() and beside.all(slot => not slot.is_date())
}

// Whether the numeral that follows a date is written as its year would be. The 15 of "Jan 6 15.30"
// isn't.
fn could_be_year(clues: Clues, index: Size) -> Bool {
  numeral = clues.numerals.get(index) else return false
  has_minutes = clues.numerals.get(index + 1)?.mark is some('.' | ':')
  numeral.before != ' ' or (clues.month is not none and numeral.digits.size > 1 and not has_minutes)
}

// Whether two digits are followed by what can only be an hour, as the 21 is in "6 1 21 3pm".
fn precedes_hour(clues: Clues, index: Size) -> Bool {
  [numeral, next] = clues.numerals.slice(index, index + 2) else return false
  numeral.digits.size == 2
    and not is_dotted_time(numeral, next)
    and clues.has_period_anywhere_after(index + 1)
    and is_plainly_hour(next, numeral)
}

// Whether two digits are joined to a day and a month as those are to each other, and don't run on
// into their minutes or their AM or PM. That holds for the 21 of "6.1.21 15", but not for that of
// "7.3. 21" or "7.3.21.03".
fn ends_date(clues: Clues, index: Size) -> Bool {
  [first, second, third] = clues.numerals.slice(index - 2, index + 1) else return false
  joins = joins_among(first, second, third) else return false
  is_joined = joins.mark is '/' | '-' or (joins.mark == '.' and joins.are_identical())
  if third.digits.size != 2 or not is_joined { return false }

  has_period = clues.has_period_anywhere_after(index)
  next = clues.numerals.get(index + 1) else return not has_period
  is_minute = not (if has_period { is_on_twelve_hours(next) } else { next.is_up_to(23) })
    or is_dotted_time(third, next)
    or next.mark == ':'
    or gap_between(third, next) == joins.second
  if is_minute { return false }

  // A mark with spaces around it may part the date from its time, as in "7/3 / 21 03".
  joins.are_identical() or not joins.second.is_spaced() or has_period or next.after == '.'
}

// A month's name belongs next to a part of the date, and AM or PM at one end of the time.
fn words_are_with_their_numbers(clues: Clues, filled: [Slot]) -> Bool {
  [Slot.month, :period].all(slot => {
    name = clues.name_for(slot) else return true
    is_after_date = filled.get(name.position - 1)?.is_date()
    is_before_date = filled.get(name.position)?.is_date()
    if slot == :month { return is_after_date == true or is_before_date == true }
    if name.position == 0 { return is_before_date == false }
    is_after_date == false and is_before_date != false
  })
}

// Whether filling these slots would read a range, such as "3-4pm", as one time or as a day and a
// time.
fn splits_range(clues: Clues, filled: [Slot]) -> Bool {
  if clues.period is none { return false }

  for index, slot in filled {
    if index == 0 or slot.is_date() or clues.numerals.get(index)?.mark != '-' { continue }
    if not filled[index - 1].is_date() or (index == 1 and not clues.has_date()) { return true }
  }

  false
}
