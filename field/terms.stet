// The terms that Field's claims are written in, grouped by what they're about. The rules' numbers
// are those of NOTES.md. Many restate what the code does, on purpose, so that one slip can't change
// both.

part of segmented

// --- What the slots show, and the value (rules 2 and 4)

spec fn Field.is_filled(self) -> Bool { @contents.is_filled() }

spec fn Field.is_leftmost_blank(self, slot: Slot) -> Bool {
  slots = @contents.layout.slots
  @contents.shown(slot) is none and any index, each in slots {
    each == slot and every left in 0..index { @contents.shown(slots[left]) is not none }
  }
}

// Whether these digits could be waiting in a slot, given the number that it shows.
spec fn stands_for(digits: Digits, contents: Contents, slot: Slot) -> Bool {
  range = contents.layout.range(slot)
  is_number = slot != :year and digits.count > 0 and range.has(digits.number)
  slot != :period
    and digits.count < range.width
    and if is_number { contents.shown(slot) == digits.number } else { contents.shown(slot) is none }
}

// Whether a text reads as the number that a slot shows. A blank slot has its filler, or else digits
// that aren't a number yet.
spec fn Field.is_text_for(self, slot: Slot, text: Str) -> Bool {
  match @contents.shown(slot) {
    some(period) if slot == :period => text == if period == am { "AM" } else { "PM" }
    some(number) => text.to_int() == number
    none if slot == @active() and @digits().count > 0 => text.to_int() == @digits().number
    none => text == slot.filler.repeat(@contents.layout.range(slot).width)
  }
}

// Whether a value says the same as the numbers in the slots.
spec fn Field.shows(self, value: Value) -> Bool {
  slots = @contents
  hour = match (slots.shown(:hour), slots.shown(:period)) {
    (some(12), some(period)) => some(if period == am { 0 } else { 12 })
    (some(hour), some(period)) => some(if period == am { hour } else { hour + 12 })
    (hour, _) => hour
  }

  seconds = 86_400 * (slots.shown(:days) else 0)
    + 3600 * (slots.shown(:hours) else 0)
    + 60 * (slots.shown(:minutes) else 0)
    + (slots.shown(:seconds) else 0)

  value.year == slots.shown(:year)
    and value.month == slots.shown(:month)
    and value.day == slots.shown(:day)
    and value.hour == hour
    and value.minute == slots.shown(:minute)
    and value.second == slots.shown(:second)
    and if slots.layout.is_duration() {
      value.duration is some(duration) and duration.micros() == 1_000_000 * seconds
    } else {
      value.duration is none
    }
}

// --- What the limits allow (rules 4 and 11)

internal spec fn Field.is_allowed(self) -> Bool {
  not @is_too_early() and not @is_too_late() and not @is_off_step()
}

spec fn Field.is_too_early(self) -> Bool {
  @allowed is some(allowed) and is_before(point_of(@contents), allowed.earliest)
}

spec fn Field.is_too_late(self) -> Bool {
  @allowed is some(allowed) and is_before(allowed.latest, point_of(@contents))
}

spec fn Field.is_off_step(self) -> Bool {
  minutes = @contents.shown(:minute) else @contents.shown(:minutes) else 0
  @allowed is some(allowed) and minutes % allowed.grid.step != 0
}

// --- Which slots a call changes (rules 3, 5 and 15)

// Whether a slot still has the number that was chosen for it, even one that its month cuts back.
internal spec fn Field.keeps(self, slot: Slot, before: Field) -> Bool {
  @contents.chosen(slot) == before.contents.chosen(slot)
}

// Whether every slot shows the number that it did before.
internal spec fn Field.shows_same(self, before: Field) -> Bool {
  every slot: Slot { @contents.shown(slot) == before.contents.shown(slot) }
}

spec fn Field.is_between(self, slot: Slot, first: Int, last: Int) -> Bool {
  any index, each in @contents.layout.slots { each == slot and first <= index <= last }
}

// --- Typing, and where it leaves focus (rules 1, 8 and 9)

// The active slot's digits with one more, or none if it doesn't fit.
spec fn Field.joined_by(self, digit: Digit) -> Digits? {
  if @active() == :period { return none }
  @digits().then(digit, @contents.typing_range(@active()))
}

// Whether a digit leaves the active slot with no room for another, and there's a slot to go on to.
spec fn Field.is_finished_by(self, digit: Digit) -> Bool {
  @joined_by(digit) is some(typed)
    and @position + 1 < @contents.layout.slots.size
    and not typed.could_go_on(@contents.typing_range(@active()))
}

spec fn Field.has_typed(self, typed: Digits, before: Field) -> Bool {
  slot = before.active()
  range = before.contents.typing_range(slot)
  is_number = range.has(typed.number) and (slot != :year or typed.count == 4)
  @contents.chosen(slot) == (if is_number { some(typed.number) } else { none })
    and @digits() == if typed.could_go_on(range) { typed } else { no_digits }
}

// Whether a slot has this number, or the digits that are waiting in it make that number.
spec fn Field.holds_digits(self, slot: Slot, number: Int) -> Bool {
  @contents.chosen(slot) == number
    or (@active() == slot and @digits().count > 0 and @digits().number == number)
}

// Whether a character is a letter that ends the waiting number. The digits have to make a number
// already, and the letter has to be no use to their slot, but start a name in the very next.
internal spec fn Field.is_ended_by(self, char: Char) -> Bool {
  slots = @contents.layout.slots
  unicode.digit_value(char) is none
    and not is_separator(char)
    and @digits().count > 0
    and @contents.number_for(@active(), @digits()) is not none
    and not starts_name(@active(), char)
    and @position + 1 < slots.size
    and slots[@position + 1] is :month | :period
    and starts_name(slots[@position + 1], char)
}

// --- Erasing

// The digits that are waiting in the active slot, or else its number at its full width.
spec fn Field.digits_on_show(self) -> Digits {
  number = @contents.shown(@active()) else return @digits()
  if @digits().count > 0 { return @digits() }
  Digits { number, count: @contents.layout.range(@active()).width }
}

// Whether the active slot has neither a number nor digits on show.
spec fn Field.is_empty_slot(self) -> Bool {
  @contents.shown(@active()) is none and @digits().count == 0
}

// --- Spinning (rule 12)

// Whether the active slot has gone this many steps along its stops, if it had a number to start
// from.
internal spec fn Field.has_spun(self, steps: Int, before: Field) -> Bool {
  slot = before.active()
  from = before.contents.shown(slot) else return true
  if steps == 0 { return @keeps(slot, before) }
  @contents.chosen(slot) == stops_for(before.contents, slot, before.allowed).after(from, steps)
}

// Whether the active slot shows a stop, and skipped no other to get there.
spec fn Field.has_reached_stop(self, step: Int, before: Field) -> Bool {
  slot = before.active()
  now = @contents.shown(slot) else return false
  is_stop(before.contents, slot, before.allowed, now) and every number: Int {
    if is_stop(before.contents, slot, before.allowed, number) {
      not before.contents.skips(slot, number, now, step)
    }
  }
}

// Whether the active slot shows the next number up or down, or has wrapped around at an end. One
// that was blank only has to have a number.
spec fn Field.has_stepped(self, step: Int, before: Field) -> Bool {
  slot = before.active()
  range = before.contents.range(slot)
  now = @contents.shown(slot) else return false
  was = before.contents.shown(slot) else return true
  now == if range.has(was + step) { was + step } else if step > 0 { range.low } else { range.high }
}

// --- Setting a value

spec fn can_fill(value: Value, slot: Slot) -> Bool {
  match slot {
    :year => value.year is some(year) and year != 0
    :month => value.month is not none
    :day => value.day is not none
    :hour | :period => value.hour is not none
    :minute => value.minute is not none
    :second => value.second is not none
    :days | :hours | :minutes | :seconds => value.duration is not none
  }
}

// Whether the field's value is the one that was given, less what there's no slot for.
spec fn Field.is_part_of(self, held: Value, given: Value) -> Bool {
  layout = @contents.layout
  unit = if layout.has(:seconds) {
    1s
  } else if layout.has(:minutes) {
    1m
  } else if layout.has(:hours) {
    1h
  } else {
    24h
  }

  (not layout.has(:year) or held.year == given.year)
    and (not layout.has(:month) or held.month == given.month)
    and (not layout.has(:day) or held.day == given.day)
    and (not layout.has(:hour) or held.hour == given.hour)
    and (not layout.has(:minute) or held.minute == given.minute)
    and (not layout.has(:second) or held.second == given.second)
    and if held.duration is some(kept) {
      given.duration is some(whole) and 0 <= whole.micros() - kept.micros() < unit.micros()
    } else {
      true
    }
}
