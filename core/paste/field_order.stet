// How closely a pasted text follows the field's own order.

import ../contents { Contents }
import ../digits { digits_within }
import ../layout { Layout, Slot }
import ./clues { Clues, Name, is_dotted_time, is_in_clock }
import ./time_of_day { find_time }

// The slots that are left for a text's numbers, in the field's order.
pub fn open_slots(layout: Layout, clues: Clues) -> List<Slot> {
  layout.slots.filter(slot => slot != :period and clues.name_for(slot) is none)
}

// Whether each word stands just where the field has its slot.
pub fn words_are_in_place(layout: Layout, clues: Clues) -> Bool {
  if clues.t_position is not none { return false }

  written = layout.slots.filter(slot => slot != :period or clues.period is not none)
  [Slot.month, :period].all(slot => {
    name = clues.name_for(slot) else return true
    written.get(name.position + name.earlier_words) == slot
  })
}

// Whether a text follows the field's order so closely that the numbers just before its AM or PM
// aren't a time, as in "11.07 PM 03.10".
pub fn has_period_in_field_order(layout: Layout, clues: Clues) -> Bool {
  period = loose_period(clues) else return false
  if layout.precedes(:period, :hour) {
    is_as_shown(layout, clues)
      or (fits_slots(layout, clues) and leads_to_time(layout, clues, period))
  } else {
    is_as_shown(layout, clues) and not has_short_hour(layout, clues)
  }
}

// Whether the filled field could show just this text, apart from what's between its slots.
pub fn is_as_shown(layout: Layout, clues: Clues) -> Bool {
  if clues.has_word_besides_period() or clues.period?.is_spelled_as_shown == false { return false }
  word_count = if clues.period is none { 0 } else { 1 }
  if clues.numerals.size + word_count != layout.slots.size { return false }
  if not fits_slots(layout, clues) { return false }

  // One slot may have a digit that's waiting for another.
  short = clues.numerals.find_where(numeral => numeral.digits.size == 1) else return true
  range = layout.range(open_slots(layout, clues).get(short) else return false)
  clues.numerals.count(numeral => numeral.digits.size == 1) == 1
    and digits_within(clues.numerals[short].digits, range) is some(digits)
    and digits.can_grow(range)
}

// Whether the words are in their slots' places, and the numbers fill the others from the first,
// with no mark that says otherwise.
fn fits_slots(layout: Layout, clues: Clues) -> Bool {
  if not words_are_in_place(layout, clues) { return false }

  open = open_slots(layout, clues)
  var contents = Contents.blank(layout)
  for index, numeral in clues.numerals {
    if is_in_clock(numeral) or numeral.mark is '/' | '-' { return false }
    slot = open.get(index) else return false
    digits = digits_within(numeral.digits, layout.range(slot)) else return false
    contents.fill(slot, contents.number_for(slot, digits) else return false) catch _ {
      return false
    }
  }

  contents.shown(:day) == contents.chosen(:day)
}

// Whether the numbers after AM or PM are a time. If those before it could be one too, they have to
// be written as one, which those of "3.10 PM 11.7" and "3.10 PM, 11.07" aren't.
fn leads_to_time(layout: Layout, clues: Clues, period: Name) -> Bool {
  if not open_slots(layout, clues).first_items(clues.numerals.size).has(:hour) { return false }
  [.., left, right] = clues.numerals.first_items(period.position) else return true
  if not is_dotted_time(left, right) { return true }

  hour = clues.numerals.get(period.position) else return false
  minute = clues.numerals.get(period.position + 1) else return true
  hour.mark != ',' and (is_dotted_time(hour, minute) or minute.mark == ':')
}

// Whether the text has a time such as "3.10 PM", whose 3 is far likelier to be an hour than a digit
// that's waiting in another slot.
fn has_short_hour(layout: Layout, clues: Clues) -> Bool {
  span = find_time(layout, clues) else return false
  clock = clues.numerals[span.start..span.end]
  is_hour_slot = open_slots(layout, clues).get(span.start) == :hour
  not is_hour_slot and clock.first()?.digits.size == 1 and clock.last()?.after == ' '
}

// Returns AM or PM if the numbers before it needn't be its time. They are if it touches them, as in
// "3pm 11.07", or if a later month's name marks its own date, as in "3.10 PM 7 Nov".
pub fn loose_period(clues: Clues) -> Name? {
  period = try clues.period
  if clues.has_month_after_period() { return none }
  if clues.numerals.get(period.position - 1)?.after is some(' ' | ',' | '.') {
    period
  } else {
    none
  }
}
