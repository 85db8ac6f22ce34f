// How a paste's numerals are joined to each other.

import ./scan { Numeral }

// What stands between two numerals: a mark, and the character that touches each of them.
pub data Gap { after_left: Char, mark: Char, before_right: Char }

pub fn gap_between(left: Numeral, right: Numeral) -> Gap {
  Gap { after_left: left.after, mark: right.mark, before_right: right.before }
}

// Whether this character touches both numerals.
pub fn Gap.is_edged_by(self, char: Char) -> Bool { @after_left == char and @before_right == char }

pub fn Gap.is_spaced(self) -> Bool { @is_edged_by(' ') }

// The two gaps among three numerals, which have the same mark. Its methods say how much more alike
// they are.
pub data Joins { mark: Char, first: Gap, second: Gap }

// Returns none if the two gaps have different marks.
pub fn joins_among(left: Numeral, middle: Numeral, right: Numeral) -> Joins? {
  if middle.mark != right.mark { return none }
  Joins { mark: middle.mark, first: gap_between(left, middle), second: gap_between(middle, right) }
}

// This holds for "7/3/21" and "7. 3. 21", but not for "7.3. 21".
pub fn Joins.are_identical(self) -> Bool { @first == @second }

// This holds for "7/3/21", but not for "7 / 3 / 21".
pub fn Joins.are_tight(self) -> Bool { @first.is_edged_by(@mark) and @second.is_edged_by(@mark) }

// This holds for "7.3. 21", but not for "7.3,.21".
pub fn Joins.are_only_marks_and_spaces(self) -> Bool {
  [@first.after_left, @first.before_right, @second.after_left, @second.before_right].all(
    char => char == @mark or char == ' '
  )
}

// Makes some numerals read as if only this mark stood between them.
pub fn join_tightly(edit numerals: [Numeral], mark: Char) {
  for index in 1..numerals.size {
    numerals[index - 1].after = mark
    numerals[index].before = mark
  }
}
