// Finds the texts that follow the field's order so closely that the numbers just before AM or PM
// needn't be a time, as in "11.07 PM 03.10".

import ./clues {
  Span, find_time, has_slash, is_dotted_time, is_in_clock, names, open_slots, words_are_in_place,
}
import ../contents { Contents }
import ../digits { digits_within }
import ../layout { Layout }
import ./scan { Scanned, Word }

pub fn is_in_own_order(layout: Layout, scanned: Scanned) -> Bool {
  // A month's name that comes later marks its own date, as in "3.10 PM 7 Nov".
  period = scanned.words.last() else return false
  if not names(period, :period) or not is_set_apart(scanned, period) { return false }

  if layout.precedes(:period, :hour) {
    is_as_shown(layout, scanned)
      or (fits_slots(layout, scanned) and leads_to_time(layout, scanned, period))
  } else {
    is_as_shown(layout, scanned) and not has_short_hour(layout, scanned)
  }
}

// Whether the filled field could show just this text, apart from what's between its slots.
pub fn is_as_shown(layout: Layout, scanned: Scanned) -> Bool {
  if scanned.numerals.size + scanned.words.size != layout.slots.size { return false }
  if not scanned.words.all(word => word.letters == "AM" or word.letters == "PM") { return false }
  if not fits_slots(layout, scanned) { return false }

  // One slot may have a digit that's waiting for another.
  short = scanned.numerals.find_where(numeral => numeral.digits.size == 1) else return true
  range = layout.range(open_slots(layout, scanned).get(short) else return false)
  scanned.numerals.count(numeral => numeral.digits.size == 1) == 1
    and digits_within(scanned.numerals[short].digits, range) is some(digits)
    and digits.can_grow(range)
}

// Whether the words are in their slots' places, and the numbers fill the others from the first,
// with no mark that says otherwise.
fn fits_slots(layout: Layout, scanned: Scanned) -> Bool {
  if not words_are_in_place(layout, scanned) { return false }

  open = open_slots(layout, scanned)
  var contents = Contents.blank(layout)
  for index, numeral in scanned.numerals {
    if is_in_clock(numeral) or numeral.mark is '/' | '-' { return false }
    slot = open.get(index) else return false
    digits = digits_within(numeral.digits, layout.range(slot)) else return false
    contents.fill(slot, contents.number_for(slot, digits) else return false) catch _ {
      return false
    }
  }

  contents.shown(:day) == contents.chosen(:day)
}

// Whether the numbers after AM or PM are a time. If those before it could be one too, they have to
// be written as one, which those of "3.10 PM 11.7" and "3.10 PM, 11.07" aren't.
fn leads_to_time(layout: Layout, scanned: Scanned, period: Word) -> Bool {
  if not open_slots(layout, scanned).first_items(scanned.numerals.size).has(:hour) { return false }
  [.., left, right] = scanned.numerals.first_items(period.position) else return true
  if not is_dotted_time(left, right) { return true }

  hour = scanned.numerals.get(period.position) else return false
  minute = scanned.numerals.get(period.position + 1) else return true
  hour.mark != ',' and (is_dotted_time(hour, minute) or minute.mark == ':')
}

// Whether the text has a time such as "3.10 PM", whose 3 is far likelier to be an hour than a digit
// that's waiting in another slot.
fn has_short_hour(layout: Layout, scanned: Scanned) -> Bool {
  span = find_time(layout, scanned) else return false
  clock = scanned.numerals[span.start..span.end]
  is_hour_slot = open_slots(layout, scanned).get(span.start) == :hour
  not is_hour_slot and clock.first()?.digits.size == 1 and clock.last()?.after == ' '
}

// Whether a field that has AM or PM before its hour would take a date's number for the time, and
// the hour for the rest of the date, as with "Nov 7, PM 3".
pub fn swaps_hour(layout: Layout, scanned: Scanned, time: Span) -> Bool {
  if not layout.precedes(:period, :hour) or time.end != time.start + 1 { return false }
  period = scanned.words.last() else return false
  next = scanned.numerals.get(time.end) else return false
  follows_date = time.start > 0 or scanned.words.size > 1 or words_are_in_place(layout, scanned)

  names(period, :period)
    and period.position == time.end
    and is_set_apart(scanned, period)
    and follows_date
    and next.digits.size <= 2
    and not has_slash(next)
}

// The "3pm" of "3pm 11.07" is a time in any field, so AM or PM mustn't touch the number before it.
fn is_set_apart(scanned: Scanned, period: Word) -> Bool {
  scanned.numerals.get(period.position - 1)?.after is some(' ' | ',' | '.')
}
