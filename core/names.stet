// The English names of the months and the periods, and what a few letters of one could mean.

import time
import ./layout { Slot, am, pm }

pub fn period_name(period: Int) -> Str {
  if period == am { "AM" } else { "PM" }
}

// Letters that have been typed for a slot.
pub data Spelling { slot: Slot, letters: Text }

// Returns the numbers whose names start with these letters, in either case.
pub fn Spelling.matches(self) -> List<Int> {
  claim every number in result {
    (@slot == :month and 1 <= number <= 12) or (@slot == :period and am <= number <= pm)
  }

  var found = List<Int>()
  if @slot == :month {
    for month in 1..=12 {
      if @starts(time.month_names[month - 1]) { found.push(month) }
    }
  } else if @slot == :period {
    for period in am..=pm {
      if @starts(period_name(period)) { found.push(period) }
    }
  }

  found
}

// Adds a letter, or returns none if no name goes on that way.
pub fn Spelling.then(self, letter: Char) -> Spelling? {
  longer = Spelling { slot: @slot, letters: "{@letters}{letter}" }
  if longer.matches().is_empty() { none } else { longer }
}

// Whether one of a slot's names starts with this letter.
pub fn starts_name(slot: Slot, letter: Char) -> Bool {
  Spelling { slot, letters: "" }.then(letter) is not none
}

fn Spelling.starts(self, name: Str) -> Bool {
  name.first_bytes(@letters.size).equals_no_case_ascii(@letters)
}
