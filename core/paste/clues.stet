// What a pasted text says about which of its numbers are a date's, and which are a time's.

import ../layout { Layout, Slot }
import ../names { Spelling }
import ./gaps { gap_between, join_tightly }
import ./scan { Numeral, Scanned, Word }
import ../separators { is_separator }

// A month needs three letters, which tells it from every other month and from AM and PM.
pub fn read_word(word: Word) -> (Slot, Int)? {
  slot: Slot = if word.letters.size < 3 { :period } else { :month }
  (slot, try Spelling { slot, letters: word.letters }.matches().first())
}

pub fn names(word: Word, slot: Slot) -> Bool { read_word(word)?.0 == slot }

pub fn is_in_clock(numeral: Numeral) -> Bool { numeral.before == ':' or numeral.after == ':' }

pub fn has_slash(numeral: Numeral) -> Bool { numeral.before == '/' or numeral.after == '/' }

// Whether two numerals are written as an hour and its minutes could be, as in "9.30".
pub fn is_dotted_time(hour: Numeral, minute: Numeral) -> Bool {
  hour.is_up_to(23)
    and gap_between(hour, minute).is_edged_by('.')
    and minute.digits.size == 2
    and minute.is_up_to(59)
}

pub fn is_on_twelve_hours(numeral: Numeral) -> Bool {
  numeral.is_up_to(12) and not numeral.is_up_to(0)
}

// Whether a numeral on the twelve-hour clock is an hour, and not the minutes of the one before it.
// That's so for the 3 of "09 3pm" and the 10 of "21 10 pm".
pub fn is_plainly_hour(numeral: Numeral, earlier: Numeral) -> Bool {
  is_short = numeral.digits.size == 1 and not is_separator(numeral.after)
  is_on_twelve_hours(numeral) and (is_short or not earlier.is_up_to(12))
}

pub fn has_word(scanned: Scanned, slot: Slot) -> Bool {
  scanned.words.any(word => names(word, slot))
}

// Whether a numeral comes just before the word at this index, with no other word between.
pub fn is_after_number(scanned: Scanned, index: Size) -> Bool {
  scanned.words.get(index)?.position != (scanned.words.get(index - 1)?.position else 0)
}

pub fn is_before_number(scanned: Scanned, index: Size) -> Bool {
  next = scanned.words.get(index + 1)?.position else scanned.numerals.size
  scanned.words.get(index)?.position != next
}

// Whether a month's name or a slash shows that the text has a date.
pub fn has_date(scanned: Scanned) -> Bool {
  has_word(scanned, :month) or scanned.numerals.any(numeral => has_slash(numeral))
}

// Makes a text that's only "3 : 15" or "1 / 6" read as it does without its spaces. In any other
// text, such a mark may part a date from its time, as in "1/6 : 9:30", so it's left as it is.
pub fn close_up(take scanned: Scanned) -> Scanned {
  mark = spaced_mark(scanned.numerals) else return scanned
  is_time = mark == ':' and scanned.words.all(word => {
    names(word, :period) and (word.position == 0 or word.position == scanned.numerals.size)
  })

  is_date = mark == '/' and scanned.words.is_empty()
  if is_time or is_date { join_tightly(edit scanned.numerals, mark) }
  scanned
}

// Returns the mark that stands between each two numerals, if it always has spaces around it.
fn spaced_mark(numerals: [Numeral]) -> Char? {
  mark = try numerals.get(1)?.mark
  for index in 1..numerals.size {
    gap = gap_between(numerals[index - 1], numerals[index])
    if not gap.is_spaced() or gap.mark != mark { return none }
  }

  mark
}

// The numerals from `start` up to `end`, which are an hour and then perhaps minutes and seconds.
pub data Span { start: Size, end: Size } where start <= end

pub fn Span.has(self, index: Int) -> Bool { @start <= index < @end }

// Finds a text's time, if colons or AM or PM mark one.
pub fn find_time(layout: Layout, scanned: Scanned) -> Span? {
  claim if result is some(span) { span.end <= scanned.numerals.size }

  start = scanned.numerals.find_where(numeral => is_in_clock(numeral))
    else return before_period(layout, scanned)
  last = try scanned.numerals[start..].find_last_where(numeral => is_in_clock(numeral))
  Span { start, end: start + last + 1 }
}

// Finds a time that has no colons, such as 3pm or 3.45 pm.
fn before_period(layout: Layout, scanned: Scanned) -> Span? {
  claim if result is some(span) { span.end <= scanned.numerals.size }

  numerals = scanned.numerals
  index = try scanned.words.find_where(word => names(word, :period))
  if numerals is [only] {
    // The number may be the month's, as in "6 Jan pm" or "Jan-6 pm".
    is_hour = only.digits.size <= 2
      and (is_after_number(scanned, index) or is_before_number(scanned, index))
      and only.before is not ('/' | '-')
    return if is_hour { Span { start: 0, end: 1 } } else { none }
  }

  end = scanned.words[index].position
  first = if scanned.words[..index].last() is some(earlier) { earlier.position } else { 0 }
  if not first < end <= numerals.size { return none }
  var start = end - 1
  while start > first and gap_between(numerals[start - 1], numerals[start]).is_edged_by('.') {
    start -= 1
  }

  if numerals[start].before is '/' | '-' { return none }
  if numerals[start..end].any(numeral => numeral.digits.size > 2) { return none }

  // A field may show its day, then PM and then its hour, as in "06 PM 03".
  stands_alone = end == start + 1 and numerals[start].after == ' '
  leads_to_hour = layout.precedes(:period, :hour) and words_are_in_place(layout, scanned)
  if stands_alone and leads_to_hour { return none }

  // The 3 of "3 10 pm" isn't a month, but the 6 of "Jan 6 10 pm" isn't an hour.
  is_joined_date = numerals[..start].any(numeral => numeral.after is '.' | '-')
  if start > 0 and not is_joined_date and not has_date(scanned) { return none }
  Span { start, end }
}

// Whether the numeral after a time has a minus sign, as the zone in 9:30pm-05 does. The dash in
// "9:30 Jan-06" belongs to the date.
pub fn has_offset(scanned: Scanned, time: Span) -> Bool {
  time.start < time.end
    and scanned.numerals.get(time.end)?.before == '-'
    and not scanned.words.any(word => word.position == time.end and names(word, :month))
}

// Whether a lone number beside a time is a second time or a zone, as in "9-10:30", "9:30 11am" or
// "09:30 - 0500", and so can't be a date.
pub fn has_second_time(layout: Layout, scanned: Scanned, time: Span) -> Bool {
  if time.start == time.end { return false }
  numerals = scanned.numerals
  month = scanned.words.first_where(word => names(word, :month))?.position

  if time.start == 1 and not (month is some(at) and at <= time.start) {
    if is_time_like(layout, scanned, 0, numerals.get(1)?.mark) { return true }
  }

  time.end == numerals.size - 1
    and not (month is some(at) and at >= time.end)
    and is_time_like(layout, scanned, time.end, numerals.last()?.mark)
}

// Whether a numeral has its own AM or PM, or the mark between it and a time is that of a range.
fn is_time_like(layout: Layout, scanned: Scanned, index: Size, mark: Char?) -> Bool {
  numeral = scanned.numerals.get(index) else return false
  has_period = scanned.words.any(word => word.position == index + 1 and names(word, :period))
  is_in_its_slot = numeral.after == ' ' and words_are_in_place(layout, scanned)
  (numeral.digits.size <= 4 and mark is some('-' | '/'))
    or (numeral.digits.size <= 2 and has_period and not is_in_its_slot)
}

// The slots that are left for a text's numbers, in the field's order.
pub fn open_slots(layout: Layout, scanned: Scanned) -> List<Slot> {
  layout.slots.filter(slot => slot != :period and not scanned.words.any(word => names(word, slot)))
}

// Whether each word stands just where the field has its slot.
pub fn words_are_in_place(layout: Layout, scanned: Scanned) -> Bool {
  has_period = scanned.words.any(word => names(word, :period))
  written = layout.slots.filter(slot => slot != :period or has_period)
  for index, word in scanned.words {
    if not (written.get(word.position + index) is some(slot) and names(word, slot)) { return false }
  }

  true
}
