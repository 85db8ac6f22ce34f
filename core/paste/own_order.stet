// Finds the texts that follow the field's order so closely that the numbers just before AM or PM
// needn't be a time, as in "11.07 PM 03.10".

import ../contents { Contents }
import ../digits { digits_within }
import ../layout { Layout }
import ./clues {
  Clues, Name, Span, find_time, has_slash, is_dotted_time, is_in_clock, open_slots,
  words_are_in_place,
}

pub fn is_in_own_order(layout: Layout, clues: Clues) -> Bool {
  period = loose_period(clues) else return false
  if layout.precedes(:period, :hour) {
    is_as_shown(layout, clues)
      or (fits_slots(layout, clues) and leads_to_time(layout, clues, period))
  } else {
    is_as_shown(layout, clues) and not has_short_hour(layout, clues)
  }
}

// Whether the filled field could show just this text, apart from what's between its slots.
pub fn is_as_shown(layout: Layout, clues: Clues) -> Bool {
  if clues.month is not none or clues.period?.is_spelled_as_shown == false { return false }
  word_count = if clues.period is none { 0 } else { 1 }
  if clues.numerals.size + word_count != layout.slots.size { return false }
  if not fits_slots(layout, clues) { return false }

  // One slot may have a digit that's waiting for another.
  short = clues.numerals.find_where(numeral => numeral.digits.size == 1) else return true
  range = layout.range(open_slots(layout, clues).get(short) else return false)
  clues.numerals.count(numeral => numeral.digits.size == 1) == 1
    and digits_within(clues.numerals[short].digits, range) is some(digits)
    and digits.can_grow(range)
}

// Whether the words are in their slots' places, and the numbers fill the others from the first,
// with no mark that says otherwise.
fn fits_slots(layout: Layout, clues: Clues) -> Bool {
  if not words_are_in_place(layout, clues) { return false }

  open = open_slots(layout, clues)
  var contents = Contents.blank(layout)
  for index, numeral in clues.numerals {
    if is_in_clock(numeral) or numeral.mark is '/' | '-' { return false }
    slot = open.get(index) else return false
    digits = digits_within(numeral.digits, layout.range(slot)) else return false
    contents.fill(slot, contents.number_for(slot, digits) else return false) catch _ {
      return false
    }
  }

  contents.shown(:day) == contents.chosen(:day)
}

// Whether the numbers after AM or PM are a time. If those before it could be one too, they have to
// be written as one, which those of "3.10 PM 11.7" and "3.10 PM, 11.07" aren't.
fn leads_to_time(layout: Layout, clues: Clues, period: Name) -> Bool {
  if not open_slots(layout, clues).first_items(clues.numerals.size).has(:hour) { return false }
  [.., left, right] = clues.numerals.first_items(period.position) else return true
  if not is_dotted_time(left, right) { return true }

  hour = clues.numerals.get(period.position) else return false
  minute = clues.numerals.get(period.position + 1) else return true
  hour.mark != ',' and (is_dotted_time(hour, minute) or minute.mark == ':')
}

// Whether the text has a time such as "3.10 PM", whose 3 is far likelier to be an hour than a digit
// that's waiting in another slot.
fn has_short_hour(layout: Layout, clues: Clues) -> Bool {
  span = find_time(layout, clues) else return false
  clock = clues.numerals[span.start..span.end]
  is_hour_slot = open_slots(layout, clues).get(span.start) == :hour
  not is_hour_slot and clock.first()?.digits.size == 1 and clock.last()?.after == ' '
}

// Whether a field that has AM or PM before its hour would take a date's number for the time, and
// the hour for the rest of the date, as with "Nov 7, PM 3".
pub fn swaps_hour(layout: Layout, clues: Clues, time: Span) -> Bool {
  if not layout.precedes(:period, :hour) or time.end != time.start + 1 { return false }
  period = loose_period(clues) else return false
  next = clues.numerals.get(time.end) else return false
  follows_date = time.start > 0 or clues.month is not none or words_are_in_place(layout, clues)

  period.position == time.end and follows_date and next.digits.size <= 2 and not has_slash(next)
}

// Returns AM or PM if the numbers before it needn't be its time. They are if it touches them, as in
// "3pm 11.07", or if a later month's name marks its own date, as in "3.10 PM 7 Nov".
fn loose_period(clues: Clues) -> Name? {
  period = try clues.period
  if clues.has_month_after_period() { return none }
  if clues.numerals.get(period.position - 1)?.after is some(' ' | ',' | '.') {
    period
  } else {
    none
  }
}
