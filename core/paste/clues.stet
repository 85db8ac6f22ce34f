// What a pasted text says about which of its numbers are a date's, and which are a time's.

import ../layout { Layout, Slot }
import ../names { Spelling }
import ./gaps { gap_between, join_tightly }
import ./scan { Numeral, Scanned }
import ../separators { is_separator }

// A text's numerals, and its words once they've been read.
pub data Clues {
  numerals: List<Numeral>,
  month: Name? = none,
  period: Name? = none,
  // The count of the numerals before a T, such as that of "2027-01-06T09:30".
  t_position: Size? = none,
}

// A word that names a month, or AM or PM.
pub data Name {
  number: Int,
  // The count of the numerals that come before it, and of the words.
  position: Size,
  earlier_words: Size,
  // Whether a numeral is next to it on that side, with no other word between.
  is_after_number: Bool,
  is_before_number: Bool,
  // A field shows "AM" or "PM", but never "pm" or a month's name.
  is_spelled_as_shown: Bool,
}

// Returns none if a word means nothing here, or names what another already has.
pub fn clues_in(take scanned: Scanned) -> Clues? {
  Scanned { numerals, words } = take scanned
  var clues = Clues { numerals }
  for index, word in words {
    if word.letters.equals_no_case_ascii("T") {
      if clues.t_position is some(earlier) and earlier != word.position { return none }
      clues.t_position = word.position
      continue
    }

    // A month needs three letters, which tells it from every other month and from AM and PM.
    slot: Slot = if word.letters.size < 3 { :period } else { :month }
    edit name = if slot == :month { clues.month } else { clues.period }
    if name is not none { return none }
    name = Name {
      number: try Spelling { slot, letters: word.letters }.matches().first(),
      position: word.position,
      earlier_words: index,
      is_after_number: word.position != (words.get(index - 1)?.position else 0),
      is_before_number: word.position != (words.get(index + 1)?.position else clues.numerals.size),
      is_spelled_as_shown: word.letters == "AM" or word.letters == "PM",
    }
  }

  clues
}

// Returns the word that fills a slot, if there is one.
pub fn Clues.name_for(self, slot: Slot) -> Name? {
  match slot {
    :month => @month
    :period => @period
    else => none
  }
}

pub fn Clues.has_words(self) -> Bool {
  @month is not none or @period is not none or @t_position is not none
}

// Whether any word stands between this numeral and the one before it.
pub fn Clues.has_word_before(self, index: Int) -> Bool {
  @month?.position == index or @period?.position == index or @t_position == index
}

pub fn Clues.has_month_after_period(self) -> Bool {
  @month is some(month) and @period is some(period) and month.earlier_words > period.earlier_words
}

pub fn Clues.has_period_just_after(self, index: Int) -> Bool {
  @period is some(period) and period.position - 1 == index and period.is_after_number
}

pub fn Clues.has_period_anywhere_after(self, index: Int) -> Bool {
  @period is some(period) and period.position > index
}

// Whether a month's name or a slash shows that the text has a date.
pub fn Clues.has_date(self) -> Bool {
  @month is not none or @numerals.any(numeral => has_slash(numeral))
}

pub fn is_in_clock(numeral: Numeral) -> Bool { numeral.before == ':' or numeral.after == ':' }

pub fn has_slash(numeral: Numeral) -> Bool { numeral.before == '/' or numeral.after == '/' }

// Whether two numerals are written as an hour and its minutes could be, as in "9.30".
pub fn is_dotted_time(hour: Numeral, minute: Numeral) -> Bool {
  hour.is_up_to(23)
    and gap_between(hour, minute).is_edged_by('.')
    and minute.digits.size == 2
    and minute.is_up_to(59)
}

pub fn is_on_twelve_hours(numeral: Numeral) -> Bool {
  numeral.is_up_to(12) and not numeral.is_up_to(0)
}

// Whether a numeral on the twelve-hour clock is an hour, and not the minutes of the one before it.
// That's so for the 3 of "09 3pm" and the 10 of "21 10 pm".
pub fn is_plainly_hour(numeral: Numeral, earlier: Numeral) -> Bool {
  is_short = numeral.digits.size == 1 and not is_separator(numeral.after)
  is_on_twelve_hours(numeral) and (is_short or not earlier.is_up_to(12))
}

// Makes a text that's only "3 : 15" or "1 / 6" read as it does without its spaces. In any other
// text, such a mark may part a date from its time, as in "1/6 : 9:30", so it's left as it is.
pub fn close_up(take clues: Clues) -> Clues {
  mark = spaced_mark(clues.numerals) else return clues
  has_word_inside = clues.period is some(period) and 0 < period.position < clues.numerals.size
  is_time = mark == ':' and clues.month is none and clues.t_position is none and not has_word_inside
  is_date = mark == '/' and not clues.has_words()
  if is_time or is_date { join_tightly(edit clues.numerals, mark) }
  clues
}

// Returns the mark that stands between each two numerals, if it always has spaces around it.
fn spaced_mark(numerals: [Numeral]) -> Char? {
  mark = try numerals.get(1)?.mark
  for index in 1..numerals.size {
    gap = gap_between(numerals[index - 1], numerals[index])
    if not gap.is_spaced() or gap.mark != mark { return none }
  }

  mark
}

// The numerals from `start` up to `end`, which are an hour and then perhaps minutes and seconds.
pub data Span { start: Size, end: Size } where start <= end

pub fn Span.has(self, index: Int) -> Bool { @start <= index < @end }

// Finds a text's time, if colons or AM or PM mark one.
pub fn find_time(layout: Layout, clues: Clues) -> Span? {
  claim if result is some(span) { span.end <= clues.numerals.size }

  start = clues.numerals.find_where(numeral => is_in_clock(numeral))
    else return before_period(layout, clues)
  last = try clues.numerals[start..].find_last_where(numeral => is_in_clock(numeral))
  Span { start, end: start + last + 1 }
}

// Finds a time that has no colons, such as 3pm or 3.45 pm.
fn before_period(layout: Layout, clues: Clues) -> Span? {
  claim if result is some(span) { span.end <= clues.numerals.size }

  numerals = clues.numerals
  period = try clues.period
  if numerals is [only] {
    // The number may be the month's, as in "6 Jan pm" or "Jan-6 pm".
    is_hour = only.digits.size <= 2
      and (period.is_after_number or period.is_before_number)
      and only.before is not ('/' | '-')
    return if is_hour { Span { start: 0, end: 1 } } else { none }
  }

  end = period.position
  if not period.is_after_number or not 0 < end <= numerals.size { return none }
  var start = end - 1
  while start > 0
      and not clues.has_word_before(start)
      and gap_between(numerals[start - 1], numerals[start]).is_edged_by('.') {
    start -= 1
  }

  if numerals[start].before is '/' | '-' { return none }
  if numerals[start..end].any(numeral => numeral.digits.size > 2) { return none }

  // A field may show its day, then PM and then its hour, as in "06 PM 03".
  stands_alone = end == start + 1 and numerals[start].after == ' '
  leads_to_hour = layout.precedes(:period, :hour) and words_are_in_place(layout, clues)
  if stands_alone and leads_to_hour { return none }

  // The 3 of "3 10 pm" isn't a month, but the 6 of "Jan 6 10 pm" isn't an hour.
  is_joined_date = numerals[..start].any(numeral => numeral.after is '.' | '-')
  if start > 0 and not is_joined_date and not clues.has_date() { return none }
  Span { start, end }
}

// Whether the numeral after a time has a minus sign, as the zone in 9:30pm-05 does. The dash in
// "9:30 Jan-06" belongs to the date.
pub fn has_offset(clues: Clues, time: Span) -> Bool {
  time.start < time.end
    and clues.numerals.get(time.end)?.before == '-'
    and clues.month?.position != time.end
}

// Whether a lone number beside a time is a second time or a zone, as in "9-10:30", "9:30 11am" or
// "09:30 - 0500", and so can't be a date.
pub fn has_second_time(layout: Layout, clues: Clues, time: Span) -> Bool {
  if time.start == time.end { return false }
  numerals = clues.numerals
  month = clues.month?.position

  if time.start == 1 and not (month is some(at) and at <= time.start) {
    if is_time_like(layout, clues, 0, numerals.get(1)?.mark) { return true }
  }

  time.end == numerals.size - 1
    and not (month is some(at) and at >= time.end)
    and is_time_like(layout, clues, time.end, numerals.last()?.mark)
}

// Whether a numeral has its own AM or PM, or the mark between it and a time is that of a range.
fn is_time_like(layout: Layout, clues: Clues, index: Size, mark: Char?) -> Bool {
  numeral = clues.numerals.get(index) else return false
  has_period = clues.has_period_just_after(index)
  is_in_its_slot = numeral.after == ' ' and words_are_in_place(layout, clues)
  (numeral.digits.size <= 4 and mark is some('-' | '/'))
    or (numeral.digits.size <= 2 and has_period and not is_in_its_slot)
}

// The slots that are left for a text's numbers, in the field's order.
pub fn open_slots(layout: Layout, clues: Clues) -> List<Slot> {
  layout.slots.filter(slot => slot != :period and clues.name_for(slot) is none)
}

// Whether each word stands just where the field has its slot.
pub fn words_are_in_place(layout: Layout, clues: Clues) -> Bool {
  if clues.t_position is not none { return false }

  written = layout.slots.filter(slot => slot != :period or clues.period is not none)
  [Slot.month, :period].all(slot => {
    name = clues.name_for(slot) else return true
    written.get(name.position + name.earlier_words) == slot
  })
}
