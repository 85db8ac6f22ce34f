// Finds the order of a pasted date that has only one meaning, so that a field with another order
// can read it.

import ../layout { Layout, Slot }
import ./clues { Clues }
import ./gaps { join_tightly, joins_among }
import ./time_of_day { Span, find_time, is_in_time }

// Returns the field as it would be with its date in the text's order. The text, and any time in it,
// can then be read as one in the field's own order is.
pub fn reordered(layout: Layout, clues: Clues) -> (Layout, Clues)? {
  time = find_time(layout, clues)
  date = try find_date(layout, clues, time)
  if clues.month is some(month) {
    order = try named_order(clues, date, month.position, time)
    return (try layout.with_date_order(order), clues)
  }

  [year, _, day] = date else return none
  if day != year + 2 or not starts_with_year(clues, year, time) { return none }
  is_day_first = layout.precedes(:year, :day) and layout.precedes(:day, :month)
  order: [Slot; 3] = if is_day_first { [:year, :day, :month] } else { [:year, :month, :day] }

  // Full stops don't mark a date by themselves, so its numbers could go to a time that comes first.
  var marked = copy clues
  join_tightly(edit marked.numerals[year..=day], '/')
  (try layout.with_date_order(order), marked)
}

// Returns the indexes of the date's numerals. Those of a time that isn't marked can only be told
// from them by the field's order, so the date then has to be whole, and in one piece.
fn find_date(layout: Layout, clues: Clues, time: Span?) -> List<Size>? {
  is_named = clues.month is not none
  size = layout.slots.count(slot => slot.is_date() and not (is_named and slot == :month))
  var indexes = List<Size>()
  if clues.numerals.size - (time?.size() else 0) <= size {
    for index in 0..clues.numerals.size {
      if not is_in_time(index, time) { indexes.push(index) }
    }

    return indexes
  }

  slots = layout.slots.filter(slot => slot != :period)
  start = try slots.find_where(slot => slot.is_date())
  if slots[start..].first_items(slots.count(slot => slot.is_date()))
      .any(slot => not slot.is_date()) {
    return none
  }

  if clues.numerals.size < start + size { return none }
  if clues.month is some(month) and not start <= month.position <= start + size { return none }

  for index in start..start + size { indexes.push(index) }
  indexes
}

// Whether three numerals are joined by slashes or by full stops, and the first has four digits.
fn starts_with_year(clues: Clues, start: Size, time: Span?) -> Bool {
  [year, second, third, ..] = clues.numerals.slice(start, clues.numerals.size) else return false
  joins = joins_among(year, second, third) else return false
  mark = joins.mark
  is_joined = mark is '/' | '.'
    and joins.are_only_marks_and_spaces()
    and not clues.has_word_before(start + 1)
    and not clues.has_word_before(start + 2)

  // The year may end another date, as in "1.6.2027. 3.10".
  could_end_date =
    start > 0 and not is_in_time(start - 1, time) and (year.before != ' ' or year.mark == mark)

  // A dash may lead to the end of a range, as in "2027/01/06-07" or "2027.1.6 - 1.7".
  next = start + 3
  could_be_range = clues.numerals.get(next)?.mark == '-'
    and not (is_in_time(next, time) or clues.has_period_just_after(next))
    and not (mark == '/' and is_whole_time(clues, next, start + 2, time))

  year.digits.size == 4 and is_joined and not could_end_date and not could_be_range
}

// Beside a month's name, four digits are the year, and one or two are the day.
fn named_order(clues: Clues, date: [Size], month: Size, time: Span?) -> List<Slot>? {
  var order = List<Slot>()
  for index in date {
    if index >= month { order.push_unique(:month) }
    slot: Slot = match (try clues.numerals.get(index)).digits.size {
      4 => :year
      1 | 2 => :day
      else => return none
    }

    if order.has(slot) { return none }
    if slot == :day and could_be_time(clues, index, date, month, time) { return none }
    order.push(slot)
  }

  order.push_unique(:month)
  order
}

// Whether what would be the day could be part of a time or of a range instead, as the 3 could in
// "Jan 2027 3.10", "Jan 2027 3-4pm" and "Jan 3pm - 4:30".
fn could_be_time(clues: Clues, day: Size, date: [Size], month: Size, time: Span?) -> Bool {
  // AM or PM can lead up to its time, as in "Jan 6 PM 3:30".
  if clues.has_period_just_after(day) {
    leads_up = clues.numerals.get(day)?.after is some(' ' | ',')
      and clues.numerals.get(day + 1)?.mark == ' '
      and not date.has(day + 1)
    if not leads_up { return true }
  }

  is_beside_month = month == day or month == day + 1
  [day - 1, day + 1].any(other => {
    left = clues.numerals.get(min(day, other)) else return false
    right = clues.numerals.get(max(day, other)) else return false
    if date.any(index => index == other) or month == max(day, other) { return false }

    is_tight = left.after != ' ' and right.before != ' '
    match right.mark {
      '-' => is_tight or not is_beside_month or not is_whole_time(clues, other, day, time)
      '.' => is_tight and not is_in_time(other, time)
      ':' => not is_whole_time(clues, other, day, time)
      else => false
    }
  })
}

// Whether the numeral beside the day belongs to a time that's complete without the day, as the 15
// of "15:30" or "15.30" does.
fn is_whole_time(clues: Clues, index: Int, day: Size, time: Span?) -> Bool {
  is_in_time(index, time)
    or clues.numerals.get(if index > day { day + 2 } else { index })?.mark == '.'
}
