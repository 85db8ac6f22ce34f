// What a pasted text's words and marks say about its numbers, whatever the field.

import ../layout { Slot }
import ../names { Spelling }
import ../separators { is_separator }
import ./gaps { gap_between, join_tightly }
import ./scan { Numeral, Scanned }

// A text's numerals, and its words once they've been read.
pub data Clues {
  numerals: List<Numeral>,
  month: Name? = none,
  period: Name? = none,
  // The count of the numerals before a T, such as that of "2027-01-06T09:30".
  t_position: Size? = none,
}

// A word that names a month, or AM or PM.
pub data Name {
  number: Int,
  // The count of the numerals that come before it, and of the words.
  position: Size,
  earlier_words: Size,
  // Whether a numeral is next to it on that side, with no other word between.
  is_after_number: Bool,
  is_before_number: Bool,
  // A field shows "AM" or "PM", but never "pm" or a month's name.
  is_spelled_as_shown: Bool,
}

// Returns none if a word means nothing here, or names what another already has.
pub fn clues_in(take scanned: Scanned) -> Clues? {
  Scanned { numerals, words } = take scanned
  var clues = Clues { numerals }
  for index, word in words {
    if word.letters.equals_no_case_ascii("T") {
      if clues.t_position is some(earlier) and earlier != word.position { return none }
      clues.t_position = word.position
      continue
    }

    // A month needs three letters, which tells it from every other month and from AM and PM.
    slot: Slot = if word.letters.size < 3 { :period } else { :month }
    edit name = if slot == :month { clues.month } else { clues.period }
    if name is not none { return none }
    name = Name {
      number: try Spelling { slot, letters: word.letters }.matches().first(),
      position: word.position,
      earlier_words: index,
      is_after_number: word.position != (words.get(index - 1)?.position else 0),
      is_before_number: word.position != (words.get(index + 1)?.position else clues.numerals.size),
      is_spelled_as_shown: word.letters == "AM" or word.letters == "PM",
    }
  }

  clues
}

// Returns the word that fills a slot, if there is one.
pub fn Clues.name_for(self, slot: Slot) -> Name? {
  match slot {
    :month => @month
    :period => @period
    else => none
  }
}

pub fn Clues.has_word_besides_period(self) -> Bool { @month is not none or @t_position is not none }

// Whether any word stands between this numeral and the one before it.
pub fn Clues.has_word_before(self, index: Int) -> Bool {
  @month?.position == index or @period?.position == index or @t_position == index
}

pub fn Clues.has_month_after_period(self) -> Bool {
  @month is some(month) and @period is some(period) and month.earlier_words > period.earlier_words
}

pub fn Clues.has_period_just_after(self, index: Int) -> Bool {
  @period is some(period) and period.position - 1 == index and period.is_after_number
}

pub fn Clues.has_period_anywhere_after(self, index: Int) -> Bool {
  @period is some(period) and period.position > index
}

// Whether a month's name or a slash shows that the text has a date.
pub fn Clues.has_date(self) -> Bool {
  @month is not none or @numerals.any(numeral => has_slash(numeral))
}

pub fn is_in_clock(numeral: Numeral) -> Bool { numeral.before == ':' or numeral.after == ':' }

pub fn has_slash(numeral: Numeral) -> Bool { numeral.before == '/' or numeral.after == '/' }

// Whether two numerals are written as an hour and its minutes could be, as in "9.30".
pub fn is_dotted_time(hour: Numeral, minute: Numeral) -> Bool {
  hour.is_up_to(23)
    and gap_between(hour, minute).is_edged_by('.')
    and minute.digits.size == 2
    and minute.is_up_to(59)
}

pub fn is_on_twelve_hours(numeral: Numeral) -> Bool {
  numeral.is_up_to(12) and not numeral.is_up_to(0)
}

// Whether a numeral on the twelve-hour clock is an hour, and not the minutes of the one before it.
// That's so for the 3 of "09 3pm" and the 10 of "21 10 pm".
pub fn is_plainly_hour(numeral: Numeral, earlier: Numeral) -> Bool {
  is_short = numeral.digits.size == 1 and not is_separator(numeral.after)
  is_on_twelve_hours(numeral) and (is_short or not earlier.is_up_to(12))
}

// Makes a text that's only "3 : 15" or "1 / 6" read as it does without its spaces. In any other
// text, such a mark may part a date from its time, as in "1/6 : 9:30", so it's left as it is.
pub fn close_up(take clues: Clues) -> Clues {
  mark = spaced_mark(clues.numerals) else return clues
  if clues.has_word_besides_period() { return clues }

  has_period_inside = clues.period is some(period) and 0 < period.position < clues.numerals.size
  is_time = mark == ':' and not has_period_inside
  is_date = mark == '/' and clues.period is none
  if is_time or is_date { join_tightly(edit clues.numerals, mark) }
  clues
}

// Returns the mark that stands between each two numerals, if it always has spaces around it.
fn spaced_mark(numerals: [Numeral]) -> Char? {
  mark = try numerals.get(1)?.mark
  for index in 1..numerals.size {
    gap = gap_between(numerals[index - 1], numerals[index])
    if not gap.is_spaced() or gap.mark != mark { return none }
  }

  mark
}
