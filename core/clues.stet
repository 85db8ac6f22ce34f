// What a pasted text says about which of its numbers are a date's, and which are a time's.

import ./layout { Layout, Slot }
import ./names { Spelling }
import ./scan { Numeral, Scanned, Word }

// A month needs three letters, which tells it from every other month and from AM and PM.
pub fn read_word(word: Word) -> (Slot, Int)? {
  slot: Slot = if word.letters.size < 3 { :period } else { :month }
  (slot, try Spelling { slot, letters: word.letters }.matches().first())
}

fn names(word: Word, slot: Slot) -> Bool { read_word(word)?.0 == slot }

pub fn is_in_clock(numeral: Numeral) -> Bool { numeral.before == ':' or numeral.after == ':' }

fn has_slash(numeral: Numeral) -> Bool { numeral.before == '/' or numeral.after == '/' }

fn has_word(scanned: Scanned, slot: Slot) -> Bool { scanned.words.any(word => names(word, slot)) }

// Whether a numeral comes just before the word at this index, with no other word between.
fn is_after_number(scanned: Scanned, index: Size) -> Bool {
  scanned.words.get(index)?.position != (scanned.words.get(index - 1)?.position else 0)
}

fn is_before_number(scanned: Scanned, index: Size) -> Bool {
  next = scanned.words.get(index + 1)?.position else scanned.numerals.size
  scanned.words.get(index)?.position != next
}

// Whether a month's name or a slash shows that the text has a date.
pub fn has_date(scanned: Scanned) -> Bool {
  has_word(scanned, :month) or scanned.numerals.any(numeral => has_slash(numeral))
}

// Makes a text that's only "3 : 15" or "1 / 6" read as it does without its spaces. In any other
// text, such a mark may part a date from its time, as in "1/6 : 9:30", so it's left as it is.
pub fn close_up(take scanned: Scanned) -> Scanned {
  mark = spaced_mark(scanned.numerals) else return scanned
  is_time = mark == ':' and scanned.words.all(word => {
    names(word, :period) and (word.position == 0 or word.position == scanned.numerals.size)
  })

  is_date = mark == '/' and scanned.words.is_empty()
  if not is_time and not is_date { return scanned }

  for index in 1..scanned.numerals.size {
    scanned.numerals[index - 1].after = mark
    scanned.numerals[index].before = mark
  }

  scanned
}

// Returns the mark that stands between each two numerals, if it always has spaces around it.
fn spaced_mark(numerals: [Numeral]) -> Char? {
  mark = try numerals.get(1)?.mark
  for index in 1..numerals.size {
    is_spaced = numerals[index - 1].after == ' ' and numerals[index].before == ' '
    if not is_spaced or numerals[index].mark != mark { return none }
  }

  mark
}

// The numerals from `start` up to `end`, which are an hour and then perhaps minutes and seconds.
pub data Span { start: Size, end: Size } where start <= end

// Finds a text's time, if colons or AM or PM mark one.
pub fn find_time(layout: Layout, scanned: Scanned) -> Span? {
  claim if result is some(span) { span.end <= scanned.numerals.size }

  start = scanned.numerals.find_where(numeral => is_in_clock(numeral))
    else return before_period(layout, scanned)
  last = try scanned.numerals[start..].find_last_where(numeral => is_in_clock(numeral))
  Span { start, end: start + last + 1 }
}

// Finds a time that has no colons, such as 3pm or 3.45 pm.
fn before_period(layout: Layout, scanned: Scanned) -> Span? {
  claim if result is some(span) { span.end <= scanned.numerals.size }

  numerals = scanned.numerals
  index = try scanned.words.find_where(word => names(word, :period))
  if numerals is [only] {
    // The number may be the month's, as in "6 Jan pm" or "Jan-6 pm".
    is_hour = only.digits.size <= 2
      and (is_after_number(scanned, index) or is_before_number(scanned, index))
      and only.before is not ('/' | '-')
    return if is_hour { Span { start: 0, end: 1 } } else { none }
  }

  end = scanned.words[index].position
  first = if scanned.words[..index].last() is some(earlier) { earlier.position } else { 0 }
  if not first < end <= numerals.size { return none }
  var start = end - 1
  while start > first and numerals[start - 1].after == '.' and numerals[start].before == '.' {
    start -= 1
  }

  if numerals[start].before is '/' | '-' { return none }
  if numerals[start..end].any(numeral => numeral.digits.size > 2) { return none }

  // A field may show its day, then PM and then its hour, as in "06 PM 03".
  stands_alone = end == start + 1 and numerals[start].after == ' '
  is_as_shown = layout.precedes(:period, :hour) and words_are_in_place(layout, scanned)
  if stands_alone and is_as_shown { return none }

  // The 3 of "3 10 pm" isn't a month, but the 6 of "Jan 6 10 pm" isn't an hour.
  is_joined_date = numerals[..start].any(numeral => numeral.after is '.' | '-')
  if start > 0 and not is_joined_date and not has_date(scanned) { return none }
  Span { start, end }
}

// Whether the numeral after a time has a minus sign, as the zone in 9:30pm-05 does. The dash in
// "9:30 Jan-06" belongs to the date.
pub fn has_offset(scanned: Scanned, time: Span) -> Bool {
  time.start < time.end
    and scanned.numerals.get(time.end)?.before == '-'
    and not scanned.words.any(word => word.position == time.end and names(word, :month))
}

// Whether a lone number beside a time is a second time or a zone, as in "9-10:30", "9:30 11am" or
// "09:30 - 0500", and so can't be a date.
pub fn has_second_time(layout: Layout, scanned: Scanned, time: Span) -> Bool {
  if time.start == time.end { return false }
  numerals = scanned.numerals
  month = scanned.words.first_where(word => names(word, :month))?.position

  if time.start == 1 and not (month is some(at) and at <= time.start) {
    if is_time_like(layout, scanned, 0, numerals.get(1)?.mark) { return true }
  }

  time.end == numerals.size - 1
    and not (month is some(at) and at >= time.end)
    and is_time_like(layout, scanned, time.end, numerals.last()?.mark)
}

// Whether a numeral has its own AM or PM, or the link between it and a time is that of a range.
fn is_time_like(layout: Layout, scanned: Scanned, index: Size, link: Char?) -> Bool {
  numeral = scanned.numerals.get(index) else return false
  has_period = scanned.words.any(word => word.position == index + 1 and names(word, :period))
  is_as_shown = numeral.after == ' ' and words_are_in_place(layout, scanned)
  (numeral.digits.size <= 4 and link is some('-' | '/'))
    or (numeral.digits.size <= 2 and has_period and not is_as_shown)
}

// Whether filling these slots would read a range, such as "3-4pm", as one time or as a day and a
// time.
fn splits_range(scanned: Scanned, filled: [Slot]) -> Bool {
  if not has_word(scanned, :period) { return false }

  for index, slot in filled {
    if index == 0 or slot.is_date() or scanned.numerals.get(index)?.mark != '-' { continue }
    if not filled[index - 1].is_date() or (index == 1 and not has_date(scanned)) { return true }
  }

  false
}

// The slots that are left for a text's numbers, in the field's order.
pub fn open_slots(layout: Layout, scanned: Scanned) -> List<Slot> {
  layout.slots.filter(slot => slot != :period and not scanned.words.any(word => names(word, slot)))
}

// Whether a text's numbers can fill the open slots from the first, without a slash or a word that
// says otherwise.
pub fn can_fill_in_order(layout: Layout, scanned: Scanned) -> Bool {
  open = open_slots(layout, scanned)
  filled = open.first_items(scanned.numerals.size)
  for index, numeral in scanned.numerals {
    is_date = filled.get(index)?.is_date()
    if has_slash(numeral) and is_date != true { return false }

    // Even with spaces around it, a colon can't be inside a date, nor a slash inside a time.
    is_inside = filled.get(index - 1)?.is_date() == is_date
    if is_inside and numeral.mark == (if is_date == true { ':' } else { '/' }) { return false }
  }

  if loses_date_part(scanned, filled) or splits_range(scanned, filled) { return false }
  scanned.numerals.size <= 1
    or words_are_in_place(layout, scanned)
    or scanned.words.all(word => is_with_its_numbers(word, filled))
}

// Whether filling these slots would put what may be a date's day or year into the time, as with
// the 6 of "Jan 6" or the 21 of "6-Jan-21".
fn loses_date_part(scanned: Scanned, filled: [Slot]) -> Bool {
  if has_later_iso_date(scanned.numerals) or strands_month(scanned, filled) { return true }
  if not has_date(scanned) or filled.has(:year) { return false }

  for index, slot in filled {
    if index == 0 or slot.is_date() or not filled[index - 1].is_date() { continue }
    if could_be_year(scanned, index) { return true }
  }

  false
}

// Finds an ISO date that unmarked numbers have hidden by coming first, as in "15.10 2027-11-07".
fn has_later_iso_date(numerals: [Numeral]) -> Bool {
  for index, numeral in numerals {
    is_year = numeral.digits.size == 4 and numeral.before == ' ' and numeral.after == '-'
    if is_year and numerals.get(index + 1)?.after == '-' { return true }
  }

  false
}

// Whether the time would get every number beside a month's name, or the lone one that leads up to
// it, as in "6 Jan 21".
fn strands_month(scanned: Scanned, filled: [Slot]) -> Bool {
  index = scanned.words.find_where(word => names(word, :month)) else return false
  position = scanned.words[index].position

  var beside = List<Slot>()
  if is_after_number(scanned, index) and filled.get(position - 1) is some(slot) {
    if index == 0 and position == 1 { return not slot.is_date() }
    beside.push(slot)
  }

  if is_before_number(scanned, index) and filled.get(position) is some(slot) { beside.push(slot) }
  not beside.is_empty() and beside.all(slot => not slot.is_date())
}

// Whether the numeral that follows a date is written as its year would be. The 15 of "Jan 6 15.30"
// isn't.
fn could_be_year(scanned: Scanned, index: Size) -> Bool {
  numeral = scanned.numerals.get(index) else return false
  has_minutes = scanned.numerals.get(index + 1)?.mark is some('.' | ':')
  numeral.before != ' '
    or (has_word(scanned, :month) and numeral.digits.size > 1 and not has_minutes)
}

// Whether each word stands just where the field has its slot.
fn words_are_in_place(layout: Layout, scanned: Scanned) -> Bool {
  has_period = scanned.words.any(word => names(word, :period))
  written = layout.slots.filter(slot => slot != :period or has_period)
  for index, word in scanned.words {
    if not (written.get(word.position + index) is some(slot) and names(word, slot)) { return false }
  }

  true
}

// A month's name belongs next to a part of the date, and AM or PM at one end of the time.
fn is_with_its_numbers(word: Word, filled: [Slot]) -> Bool {
  is_after_date = filled.get(word.position - 1)?.is_date()
  is_before_date = filled.get(word.position)?.is_date()
  if names(word, :month) { return is_after_date == true or is_before_date == true }
  if word.position == 0 {
    is_before_date == false
  } else {
    is_after_date == false and is_before_date != false
  }
}
