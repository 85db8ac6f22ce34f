// Laws about several calls. This file has no "pub module" line, so users can't import it.

import unicode
import ./core/grid { spans_contents }
import ./core/layout { Slot }
import ./core/separators { is_separator }
import ./core/spinning { stops_at_allowed, stops_for, stops_stay }
import ./core/stops { away_and_back }
import ./segmented { Field }

// There's a value exactly when every segment has a number and the limits allow them, and it's made
// of those numbers. Otherwise there's a reason.
pub proof fn value_is_the_segments(field: Field) {
  claim (field.value() is none)
    == (field.segments().any(segment => segment.number is none) or not field.is_allowed())
  claim (field.value() is none) == (field.why_no_value() is not none)
  claim if field.value() is some(value) {
    every segment in field.segments() {
      match segment.slot {
        :year => value.year == segment.number
        :month => value.month == segment.number
        :day => value.day == segment.number
        :minute => value.minute == segment.number
        :second => value.second == segment.number
        else => true  // Field.value's own claim says how these make an hour or a duration.
      }
    }
  }
}

// Spinning the month or the year away and back, however far, restores the whole value, whatever the
// limits are.
pub fn spin_away_and_back(edit field: Field, steps: i32) {
  require field.active() is :month | :year and field.value() is not none
  claim field.value() == (old field).value()

  field.spin(steps)
  spec away = field
  field.spin(-Int(steps))
  proof spins_back(old field, away, field, steps)
}

// So does one arrow and then the other.
pub fn press_away_and_back(edit field: Field, is_up_first: Bool) {
  require field.active() is :month | :year and field.value() is not none
  claim field.value() == (old field).value()

  _ = field.press(if is_up_first { :up } else { :down })
  spec away = field
  _ = field.press(if is_up_first { :down } else { :up })
  proof spins_back(old field, away, field, if is_up_first { 1 } else { -1 })
}

// The reason for both of those.
proof fn spins_back(start: Field, away: Field, back: Field, steps: i32) {
  require start.active() is :month | :year and start.value() is not none
  require is_spun_from(away, start, steps) and is_spun_from(back, away, -Int(steps))
  claim back.value() == start.value()

  slot = start.active()
  if start.allowed is some(allowed) { spans_contents(allowed.grid, start.contents) }
  if start.contents.shown(slot) is some(number) {
    stops_at_allowed(start.contents, slot, start.allowed, number)
    stops_stay(start.contents, away.contents, slot, start.allowed)
    away_and_back(stops_for(start.contents, slot, start.allowed), number, steps)
  }

  prove every each: Slot { back.keeps(each, start) }
  prove identical(back.contents, start.contents)
}

// Whether a field differs from an earlier one just by a spin.
spec fn is_spun_from(after: Field, before: Field, steps: Int) -> Bool {
  after.has_spun(steps, before)
    and after.position == before.position
    and identical(after.contents.layout, before.contents.layout)
    and identical(after.allowed, before.allowed)
    and every other: Slot { other == before.active() or after.keeps(other, before) }
}

// After any move by days, the move back is accepted, and shows the date that it started from.
pub fn move_days_and_back(edit field: Field, days: Int) {
  claim succeeds and field.shows_same(old field)

  field.move_date(:days(days)) catch _ { return }
  field.move_date(:days(-days))
}

// So does a move by months, even through a month that's too short for the day.
pub fn move_months_and_back(edit field: Field, months: Int) {
  claim succeeds and field.shows_same(old field)

  field.move_date(:months(months)) catch _ { return }
  field.move_date(:months(-months))
}

// A letter that ends a number leaves the field exactly as any separator and then that letter would.
pub fn letter_stands_for_separator(field: Field, letter: Char, separator: Char) -> ProofOnly<Bool> {
  claim if field.is_ended_by(letter) and is_separator(separator) { result }

  prove if is_separator(separator) { unicode.digit_value(separator) is none }
  var short = copy field, long = copy field
  took_letter = short.press(:char(letter))
  took_both = long.press(:char(separator)) and long.press(:char(letter))
  proof_only(took_letter and took_both and identical(short, long))
}
