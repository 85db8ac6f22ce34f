// Moves a date along the calendar. Unlike a spin, a move carries into the larger slots.

import time { Date }
import ./contents { Contents }
import ./layout { Slot }

// A negative number is earlier.
pub type Move = days(Int)

pub type MoveError = no_slot(Slot) | blank(Slot) | out_of_range

MoveError is Shown {
  fn text(self) -> Text {
    match self {
      :no_slot(slot) => "the field has no {slot.name} slot"
      :blank(slot) => "the {slot.name} slot is blank"
      :out_of_range => "the date would leave the years 0001 to 9999"
    }
  }
}

pub fn Move.is_zero(self) -> Bool { self is :days(0) }

// Returns the contents after a move. A move by days chooses a new day.
pub fn moved(take contents: Contents, move: Move) -> Contents fails MoveError {
  for slot in [Slot.year, :month, :day] {
    if not contents.layout.has(slot) { fail :no_slot(slot) }
  }

  for slot in contents.layout.slots {
    if slot.is_date() and contents.shown(slot) is none { fail :blank(slot) }
  }

  from = date_on_show(contents) else panic("the date's slots are filled")
  :days(count) = move
  to = from.plus_days(count) else fail :out_of_range
  if to.year == 0 { fail :out_of_range }  // A Date can have that year, but a slot can't.
  contents.choose(:year, to.year)
  contents.choose(:month, to.month)
  contents.choose(:day, to.day)
  contents
}

fn date_on_show(contents: Contents) -> Date? {
  Date.of(try contents.shown(:year), try contents.shown(:month), try contents.shown(:day))
}
