// Finds the pastes that are refused because they could be misread. Each fails as unreadable.
//
// The reader asks three times: before it reads a text's words, once it has a plan, and after it has
// read the numbers.

import ../layout { Layout, Slot }
import ./clues { Clues, clues_in, has_slash, is_dotted_time, is_on_twelve_hours, is_plainly_hour }
import ./field_order { is_as_shown, loose_period, words_are_in_place }
import ./fill { Parts }
import ./gaps { gap_between, joins_among }
import ./plan { Plan }
import ./scan { Numeral, scan }
import ./time_of_day { Span }

// Whether a text from plain_text is only two possible times with a dash between. Such a range has
// no colons, so either end could pass for a date.
pub fn is_time_range(text: Str) -> Bool {
  (start, rest) = text.cut('-')
  rest is some(end) and is_possible_time(start) and is_possible_time(end)
}

// Whether anything in a text speaks against reading it by this plan.
pub fn could_misread(layout: Layout, clues: Clues, plan: Plan) -> Bool {
  if has_stray_t(clues, plan) { return true }
  if plan.time is some(time) and runs_into_date(layout, clues, time) { return true }

  match plan.order {
    :slot_by_slot => contradicts_slots(layout, clues, plan.slots)
    :date_apart | :iso => plan.time is some(time) and swaps_hour(layout, clues, time)
  }
}

// Whether a text was read without an hour, though AM or PM says that one of its numbers is one.
pub fn lacks_hour(clues: Clues, parts: Parts) -> Bool {
  clues.period is not none and not clues.numerals.is_empty() and not parts.has(:hour)
}

fn is_possible_time(text: Str) -> Bool {
  clues = clues_in(scan(text) else return false) else return false
  if clues.has_word_besides_period() { return false }

  has_period = clues.period is not none
  match clues.numerals {
    [hour] => has_period and hour.is_up_to(23)
    // A second full stop makes a date, as in "2.10.".
    [hour, minute] => is_dotted_time(hour, minute) and (has_period or minute.after != '.')
    else => false
  }
}

// A T belongs only between an ISO date and its time.
fn has_stray_t(clues: Clues, plan: Plan) -> Bool {
  position = clues.t_position else return false
  not (plan.order == :iso and position > 0 and plan.time?.start == position)
}

// Whether what's beside a time would be taken for part of the date, or a part of the date for the
// time.
fn runs_into_date(layout: Layout, clues: Clues, time: Span) -> Bool {
  has_offset(clues, time)
    or has_attached_number(clues, time)
    or has_second_time(layout, clues, time)
    or has_joined_date(layout, clues, time)
}

// Whether the numeral after a time has a minus sign, as the zone in 9:30pm-05 does. The dash in
// "9:30 Jan-06" belongs to the date.
fn has_offset(clues: Clues, time: Span) -> Bool {
  clues.numerals.get(time.end)?.before == '-' and clues.month?.position != time.end
}

// Whether a mark ties the next numeral to the end of a time, as in "09:30:00.5" or "09:30-Jan-06".
fn has_attached_number(clues: Clues, time: Span) -> Bool {
  [last, next] = clues.numerals.slice(time.end - 1, time.end + 1) else return false
  last.after is '.' | ',' | '-' and gap_between(last, next).is_edged_by(last.after)
}

// Whether a lone number beside a time is a second time or a zone, as in "9-10:30", "9:30 11am" or
// "09:30 - 0500", and so can't be a date.
fn has_second_time(layout: Layout, clues: Clues, time: Span) -> Bool {
  numerals = clues.numerals
  month = clues.month?.position

  if time.start == 1 and not (month is some(at) and at <= time.start) {
    if is_time_like(layout, clues, 0, numerals.get(1)?.mark) { return true }
  }

  time.end == numerals.size - 1
    and not (month is some(at) and at >= time.end)
    and is_time_like(layout, clues, time.end, numerals.last()?.mark)
}

// Whether a numeral has its own AM or PM, or the mark between it and a time is that of a range.
fn is_time_like(layout: Layout, clues: Clues, index: Size, mark: Char?) -> Bool {
  numeral = clues.numerals.get(index) else return false
  has_period = clues.has_period_just_after(index)
  is_in_its_slot = numeral.after == ' ' and words_are_in_place(layout, clues)
  (numeral.digits.size <= 4 and mark is some('-' | '/'))
    or (numeral.digits.size <= 2 and has_period and not is_in_its_slot)
}

// Whether a colon joins a date directly to the time, so that one of its numbers looks like the
// time's, as the 07 of "2027-03-07:09:30" does.
fn has_joined_date(layout: Layout, clues: Clues, time: Span) -> Bool {
  time_starts_in_date(layout, clues, time) or time_ends_in_date(clues, time)
}

fn time_starts_in_date(layout: Layout, clues: Clues, time: Span) -> Bool {
  [last, next, ..] = clues.numerals.slice(time.start, time.end) else return false
  if last.after != ':' or not is_date_up_to(clues, time.start) { return false }

  has_year = clues.numerals.first_items(time.start).any(numeral => numeral.digits.size == 4)
  if has_year and layout.has(:day) { return true }

  // Otherwise a shorter date may stand before its time, as in "7. 3. 21:09:30" or "7.3.21:09".
  if last.before == ' ' or not next.is_up_to(23) { return false }
  is_time_without = time.size() > 2 or (clues.period is not none and is_plainly_hour(next, last))
  is_time_without and (has_year or last.digits.size == 2)
}

// Whether the text, up to and including this numeral, is three parts that are all joined alike.
fn is_date_up_to(clues: Clues, index: Size) -> Bool {
  date = clues.numerals.slice(0, index + 1) else return false
  match date {
    [first, second, third] => not (clues.month is some(month) and month.position <= index)
      and joins_among(first, second, third) is some(joins)
      and joins.mark is '-' | '/' | '.'
      and joins.are_identical()
    [first, third] =>
      clues.month?.position == 1 and first.after is '-' | '/' | '.' and first.after == third.before
    else => false
  }
}

// Finds the date of "09:30:7/3/21". One with dashes or full stops is an attached number.
fn time_ends_in_date(clues: Clues, time: Span) -> Bool {
  [_, _, first, second, third] =
    clues.numerals.slice(time.start, clues.numerals.size) else return false
  joins = joins_among(first, second, third) else return false
  joins.mark == '/'
    and joins.are_tight()
    and first.before == ':'
    and time.size() == 3
    and first.is_up_to(31)
    and not first.is_up_to(0)
}

// Whether a field that has AM or PM before its hour would take a date's number for the time, and
// the hour for the rest of the date, as with "Nov 7, PM 3".
fn swaps_hour(layout: Layout, clues: Clues, time: Span) -> Bool {
  if not layout.precedes(:period, :hour) or time.size() != 1 { return false }
  period = loose_period(clues) else return false
  next = clues.numerals.get(time.end) else return false
  follows_date = time.start > 0 or clues.month is not none or words_are_in_place(layout, clues)

  period.position == time.end and follows_date and next.digits.size <= 2 and not has_slash(next)
}

// Whether a mark or a word says that a text's numbers can't fill the open slots from the first.
fn contradicts_slots(layout: Layout, clues: Clues, open: [Slot]) -> Bool {
  filled = open.first_items(clues.numerals.size)
  for index, numeral in clues.numerals {
    is_date = filled.get(index)?.is_date()
    if has_slash(numeral) and is_date != true { return true }

    // Even with spaces around it, a colon can't be inside a date, nor a slash inside a time.
    is_inside = filled.get(index - 1)?.is_date() == is_date
    if is_inside and numeral.mark == (if is_date == true { ':' } else { '/' }) { return true }
  }

  if loses_date_part(layout, clues, filled) or splits_range(clues, filled) { return true }
  clues.numerals.size > 1
    and not words_are_in_place(layout, clues)
    and not words_are_with_their_numbers(clues, filled)
}

// Whether filling these slots would put what may be a date's day or year into the time, as with
// the 6 of "Jan 6" or the 21 of "6-Jan-21".
fn loses_date_part(layout: Layout, clues: Clues, filled: [Slot]) -> Bool {
  if has_later_iso_date(clues.numerals) or strands_month(clues, filled) { return true }
  if filled.has(:year) { return false }

  // The 21 of "06.01.21" is the hour of a field that shows just that.
  is_padded = clues.numerals.all(numeral => numeral.digits.size > 1)
  if is_padded and is_as_shown(layout, clues) { return false }

  for index, slot in filled {
    if index == 0 or slot.is_date() or not filled[index - 1].is_date() { continue }
    if clues.has_date() and could_be_year(clues, index) { return true }
    follows_two = filled.get(index - 2)?.is_date() == true
    if precedes_hour(clues, index) or (follows_two and is_joined_as_year(clues, index)) {
      return true
    }
  }

  false
}

// Finds an ISO date that unmarked numbers have hidden by coming first, as in "15.10 2027-11-07".
fn has_later_iso_date(numerals: [Numeral]) -> Bool {
  for index, numeral in numerals {
    is_year = numeral.digits.size == 4 and numeral.before == ' ' and numeral.after == '-'
    if is_year and numerals.get(index + 1)?.after == '-' { return true }
  }

  false
}

// Whether the time would get every number beside a month's name, or the lone one that leads up to
// it, as in "6 Jan 21".
fn strands_month(clues: Clues, filled: [Slot]) -> Bool {
  month = clues.month else return false
  position = month.position

  var beside = List<Slot>()
  if month.is_after_number and filled.get(position - 1) is some(slot) {
    if month.earlier_words == 0 and position == 1 { return not slot.is_date() }
    beside.push(slot)
  }

  if month.is_before_number and filled.get(position) is some(slot) { beside.push(slot) }

  not beside.is_empty() and beside.all(slot => not slot.is_date())
}

// Whether the numeral that follows a date is written as its year would be. The 15 of "Jan 6 15.30"
// isn't.
fn could_be_year(clues: Clues, index: Size) -> Bool {
  numeral = clues.numerals.get(index) else return false
  has_minutes = clues.numerals.get(index + 1)?.mark is some('.' | ':')
  numeral.before != ' ' or (clues.month is not none and numeral.digits.size > 1 and not has_minutes)
}

// Whether two digits are followed by what can only be an hour, as the 21 is in "6 1 21 3pm".
fn precedes_hour(clues: Clues, index: Size) -> Bool {
  [numeral, next] = clues.numerals.slice(index, index + 2) else return false
  numeral.digits.size == 2
    and not is_dotted_time(numeral, next)
    and clues.has_period_anywhere_after(index + 1)
    and is_plainly_hour(next, numeral)
}

// Whether two digits are joined to a day and a month as those are to each other, and don't run on
// into their minutes or their AM or PM. That holds for the 21 of "6.1.21 15", but not for that of
// "7.3. 21" or "7.3.21.03".
fn is_joined_as_year(clues: Clues, index: Size) -> Bool {
  [first, second, third] = clues.numerals.slice(index - 2, index + 1) else return false
  joins = joins_among(first, second, third) else return false
  is_joined = joins.mark is '/' | '-' or (joins.mark == '.' and joins.are_identical())
  if third.digits.size != 2 or not is_joined { return false }

  has_period = clues.has_period_anywhere_after(index)
  next = clues.numerals.get(index + 1) else return not has_period
  is_minute = not (if has_period { is_on_twelve_hours(next) } else { next.is_up_to(23) })
    or is_dotted_time(third, next)
    or next.mark == ':'
    or gap_between(third, next) == joins.second
  if is_minute { return false }

  // A mark with spaces around it may part the date from its time, as in "7/3 / 21 03".
  joins.are_identical() or not joins.second.is_spaced() or has_period or next.after == '.'
}

// A month's name belongs next to a part of the date, and AM or PM at one end of the time.
fn words_are_with_their_numbers(clues: Clues, filled: [Slot]) -> Bool {
  [Slot.month, :period].all(slot => {
    name = clues.name_for(slot) else return true
    is_after_date = filled.get(name.position - 1)?.is_date()
    is_before_date = filled.get(name.position)?.is_date()
    if slot == :month { return is_after_date == true or is_before_date == true }
    if name.position == 0 { return is_before_date == false }
    is_after_date == false and is_before_date != false
  })
}

// Whether filling these slots would read a range, such as "3-4pm", as one time or as a day and a
// time.
fn splits_range(clues: Clues, filled: [Slot]) -> Bool {
  if clues.period is none { return false }

  for index, slot in filled {
    if index == 0 or slot.is_date() or clues.numerals.get(index)?.mark != '-' { continue }
    if not filled[index - 1].is_date() or (index == 1 and not clues.has_date()) { return true }
  }

  false
}
