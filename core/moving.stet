// Moves a date along the calendar. Unlike a spin, a move carries into the larger slots.

import time { Date }
import ./contents { Contents }
import ./layout { Slot }

// A negative number is earlier.
pub type Move = days(Int) | months(Int)

pub type MoveError = no_slot(Slot) | blank(Slot) | out_of_range

MoveError is Shown {
  fn text(self) -> Text {
    match self {
      :no_slot(slot) => "the field has no {slot.name} slot"
      :blank(slot) => "the {slot.name} slot is blank"
      :out_of_range => "the date would leave the years 0001 to 9999"
    }
  }
}

pub fn Move.is_zero(self) -> Bool { self is :days(0) | :months(0) }

fn Move.needs(self, slot: Slot) -> Bool {
  slot is :year | :month or (slot == :day and self is :days(_))
}

// Returns the contents after a move. One by days chooses a new day. One by months leaves the chosen
// day alone, so a short month cuts it back only until there's room again.
pub fn moved(take contents: Contents, move: Move) -> Contents fails MoveError {
  for slot in [Slot.year, :month, :day] {
    if move.needs(slot) and not contents.layout.has(slot) { fail :no_slot(slot) }
  }

  for slot in contents.layout.slots {
    if move.needs(slot) and contents.shown(slot) is none { fail :blank(slot) }
  }

  from = starting_date(contents) else panic("the year and the month are filled")
  reached = match move {
    :days(count) => from.plus_days(count)
    :months(count) => from.plus_months(count)
  }

  to = reached else fail :out_of_range
  if to.year == 0 { fail :out_of_range }  // A Date can have that year, but a slot can't.
  contents.choose(:year, to.year)
  contents.choose(:month, to.month)
  if move is :days(_) { contents.choose(:day, to.day) }
  contents
}

// A move by months may have no day to start from, and any day would reach the same month.
fn starting_date(contents: Contents) -> Date? {
  Date.of(try contents.shown(:year), try contents.shown(:month), contents.shown(:day) else 1)
}
