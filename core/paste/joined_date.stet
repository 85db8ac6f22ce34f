// Finds a date that a colon joins directly to a time, so that one of its numbers looks like the
// time's, as the 07 of "2027-03-07:09:30" does.

import ../layout { Layout }
import ./clues { Clues, Span, is_plainly_hour }
import ./gaps { joins_among }

pub fn has_joined_date(layout: Layout, clues: Clues, time: Span) -> Bool {
  starts_in_date(layout, clues, time) or ends_in_date(clues, time)
}

fn starts_in_date(layout: Layout, clues: Clues, time: Span) -> Bool {
  [last, next, ..] = clues.numerals.slice(time.start, time.end) else return false
  if last.after != ':' or not is_date_up_to(clues, time.start) { return false }

  has_year = clues.numerals.first_items(time.start).any(numeral => numeral.digits.size == 4)
  if has_year and layout.has(:day) { return true }

  // Otherwise a shorter date may stand before its time, as in "7. 3. 21:09:30" or "7.3.21:09".
  if last.before == ' ' or not next.is_up_to(23) { return false }
  is_time_without =
    time.end > time.start + 2 or (clues.period is not none and is_plainly_hour(next, last))
  is_time_without and (has_year or last.digits.size == 2)
}

// Whether the text, up to and including this numeral, is three parts that are all joined alike.
fn is_date_up_to(clues: Clues, index: Size) -> Bool {
  date = clues.numerals.slice(0, index + 1) else return false
  match date {
    [first, second, third] => not (clues.month is some(month) and month.position <= index)
      and joins_among(first, second, third) is some(joins)
      and joins.mark is '-' | '/' | '.'
      and joins.are_identical()
    [first, third] =>
      clues.month?.position == 1 and first.after is '-' | '/' | '.' and first.after == third.before
    else => false
  }
}

// Finds the date of "09:30:7/3/21". One with dashes or full stops is refused as a zone or a
// fraction.
fn ends_in_date(clues: Clues, time: Span) -> Bool {
  [_, _, first, second, third] =
    clues.numerals.slice(time.start, clues.numerals.size) else return false
  joins = joins_among(first, second, third) else return false
  joins.mark == '/'
    and joins.are_tight()
    and first.before == ':'
    and time.end == time.start + 3
    and first.is_up_to(31)
    and not first.is_up_to(0)
}
