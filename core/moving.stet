// Moves a date along the calendar. Unlike a spin, a move carries into the larger slots.

import time { Date }
import ./contents { Contents }
import ./layout { Slot }

// A negative number is earlier.
pub type Move = days(Int) | months(Int)

pub type MoveError = no_slot(Slot) | blank(Slot) | out_of_range

MoveError is Shown {
  fn text(self) -> Text {
    match self {
      :no_slot(slot) => "the field has no {slot.name} slot"
      :blank(slot) => "the {slot.name} slot is blank"
      :out_of_range => "the date would leave the years 0001 to 9999"
    }
  }
}

pub fn Move.is_zero(self) -> Bool { self is :days(0) | :months(0) }

pub fn Move.needs(self, slot: Slot) -> Bool {
  slot is :year | :month or (slot == :day and self is :days(_))
}

// Returns the contents after a move. One by days chooses a new day. One by months leaves the chosen
// day alone, so a short month cuts it back only until there's room again.
pub fn moved(take contents: Contents, move: Move) -> Contents fails MoveError {
  claim succeeds == (has_start(old contents, move) and stays_in_range(old contents, move))
  claim if succeeds { has_moved(result, old contents, move) }

  for slot in [Slot.year, :month, :day] {
    if move.needs(slot) and not contents.layout.has(slot) { fail :no_slot(slot) }
  }

  for slot in contents.layout.slots {
    if move.needs(slot) and contents.shown(slot) is none { fail :blank(slot) }
  }

  from = starting_date(contents) else panic("the year and the month are filled")
  reached = match move {
    :days(count) => from.plus_days(count)
    :months(count) => from.plus_months(count)
  }

  to = reached else fail :out_of_range
  if to.year == 0 { fail :out_of_range }  // A Date can have that year, but a slot can't.
  contents.choose(:year, to.year)
  contents.choose(:month, to.month)
  if move is :days(_) { contents.choose(:day, to.day) }
  contents
}

// A move by months may have no day to start from, and any day would reach the same month.
fn starting_date(contents: Contents) -> Date? {
  Date.of(try contents.shown(:year), try contents.shown(:month), contents.shown(:day) else 1)
}

// Whether the slots that a move starts from are filled.
pub spec fn has_start(contents: Contents, move: Move) -> Bool {
  contents.shown(:year) is not none
    and contents.shown(:month) is not none
    and (move is :months(_) or contents.shown(:day) is not none)
}

pub spec fn stays_in_range(contents: Contents, move: Move) -> Bool {
  match move {
    :days(count) => time.epoch_day(Date { year: 1, month: 1, day: 1 })
      <= day_count(contents) + count
      <= time.epoch_day(Date { year: 9999, month: 12, day: 31 })
    :months(count) => 1 * 12 + 1 <= month_count(contents) + count <= 9999 * 12 + 12
  }
}

// Whether the date has gone exactly this far, and nothing else has changed.
pub spec fn has_moved(after: Contents, before: Contents, move: Move) -> Bool {
  identical(after.layout, before.layout)
    and has_start(after, move)
    and (every slot: Slot {
      slot is :year | :month | :day or after.chosen(slot) == before.chosen(slot)
    })
    and match move {
      :days(count) =>
        day_count(after) == day_count(before) + count and after.chosen(:day) == after.shown(:day)
      :months(count) => month_count(after) == month_count(before) + count
        and after.chosen(:day) == before.chosen(:day)
    }
}

// The days from 1970 to the date on show. This only means something once the date is filled.
spec fn day_count(contents: Contents) -> Int {
  (year, month, day) = (contents.shown(:year), contents.shown(:month), contents.shown(:day))
  if Date.of(year else 0, month else 0, day else 0) is some(date) {
    time.epoch_day(date)
  } else {
    0
  }
}

spec fn month_count(contents: Contents) -> Int {
  (contents.shown(:year) else 1) * 12 + (contents.shown(:month) else 1)
}
