// Edits a date, a time or a duration as a row of small slots, which are typed into or spun.
//
// A Field draws nothing and reads no keyboard. Send it keys, draw its `segments`, and read its
// `value`. This file has the calls and their claims, whose rules are numbered as in NOTES.md.

pub module

must not panic

part field/keys, field/terms

import unicode
import ./core/contents { Contents }
import ./core/digits { Digit, Digits, no_digits }
import ./core/grid { spans_contents }
import ./core/layout { Layout, am }
import ./core/limits { Allowed }
import ./core/moving { has_moved, has_start, moved, stays_in_range }
import ./core/names { Spelling, period_name, starts_name }
import ./core/paste/fill { has_room, has_taken, pasted }
import ./core/paste/reader { read_parts }
import ./core/point { is_before, point_of, show_point }
import ./core/separators { is_separator }
import ./core/spinning { is_stop, stops_for }
import ./core/value { day_exists }

pub type Slot = layout.Slot
pub type HourCycle = layout.HourCycle
pub type Year = layout.Year
pub type Width = layout.Width
pub type Options = layout.Options
pub type LayoutError = layout.LayoutError
pub type InputError = contents.InputError
pub type Value = value.Value
pub type Limits = limits.Limits
pub type LimitsError = limits.LimitsError
pub type Reason = limits.Reason
pub type Move = moving.Move
pub type MoveError = moving.MoveError

pub type Key = char(Char) | left | right | up | down | backspace | delete

// One slot, as it should be drawn.
pub data Segment {
  slot: Slot,
  text: Text,
  // The number that the text stands for, or none if the slot is blank. AM is 0 and PM is 1.
  number: Int?,
  is_active: Bool,
}

// Digits and letters are the active slot's so far. `rest_of` holds a name that has just been
// chosen, which someone may still be spelling out.
type Typing = nothing | digits(Digits) | letters(Text) | rest_of(Spelling)

// What's typed counts as the active slot's number at once, so the value never waits for focus to
// leave. The keys are only kept to be shown, and to be added to.
pub type Field {
  // The laws in proved.stet read these, but a caller can't.
  internal readonly contents: Contents,
  internal readonly position: Size,
  typing: Typing = :nothing,
  // This is none while there are no limits.
  internal readonly allowed: Allowed? = none,
}
  claim @position < @contents.layout.slots.size
  claim if @allowed is some(allowed) { allowed.grid.is_for(@contents.layout) }
  // Digits that are on show leave room for another, and are the ones that gave the slot its number.
  claim if @typing is :digits(digits) {
    stands_for(digits, @contents, @contents.layout.slots[@position])
  }

  // These cover any call that's added later. The calls that are left out say for themselves where
  // focus goes and which slots change.
  claim every pub method { identical(@contents.layout, (old @contents).layout) }
  claim every pub method except [set_limits] { identical(@allowed, old @allowed) }
  claim every pub method except [press, type_text, focus, clear] { @position == old @position }
  claim every pub method except [press, type_text, set, paste, correct, move_date, clear] {
    every other: Slot { other == (old self).active() or @keeps(other, old self) }
  }

// Makes a blank field, whose first slot is active.
pub fn Field.new(slots: [Slot], options: Options = Options {}) -> Field fails LayoutError {
  Field { contents: Contents.blank(Layout.new(slots, options)), position: 0 }
}

// --- Reading a field

pub fn Field.active(self) -> Slot { @contents.layout.slots[@position] }

pub fn Field.segments(self) -> List<Segment> {
  claim result.size == @contents.layout.slots.size
  claim every index, segment in result {
    segment.slot == @contents.layout.slots[index]
      and segment.number == @contents.shown(segment.slot)
      and segment.is_active == (segment.slot == @active())
      and @is_text_for(segment.slot, segment.text)
  }

  @contents.layout.slots.map(slot => Segment {
    slot,
    text: @text_of(slot),
    number: @contents.shown(slot),
    is_active: slot == @active(),
  })
}

fn Field.text_of(self, slot: Slot) -> Text {
  claim @is_text_for(slot, result)

  if slot == @active() and @digits().count > 0 { return @digits().text() }
  width = @contents.layout.range(slot).width
  number = @contents.shown(slot) else return slot.filler.repeat(width)
  if slot == :period { period_name(number) } else { number.zero_pad(width) }
}

// Returns none while any slot is blank, or what the slots show isn't allowed.
pub fn Field.value(self) -> Value? {
  claim (result is not none) == (@is_filled() and @is_allowed())
  claim if result is some(value) { @shows(value) and @contents.value() == value }

  // An impossible date is never reported. Value's own `where` sees to this, and the claim checks
  // that against the calendar.
  claim if result is some(value) and value.day is some(day) {
    day_exists(value.year, value.month, day)
  }

  if @objection() is none { @contents.value() } else { none }
}

// Returns the first reason that applies, or none if the field has a value.
pub fn Field.why_no_value(self) -> Reason? {
  claim match result {
    none => @is_filled() and @is_allowed()
    some(:blank(slot)) => @is_leftmost_blank(slot)
    some(:too_early) => @is_filled() and @is_too_early()
    some(:too_late) => @is_filled() and not @is_too_early() and @is_too_late()
    some(:off_step) =>
      @is_filled() and not @is_too_early() and not @is_too_late() and @is_off_step()
  }

  blank = @contents.layout.slots.first_where(slot => @contents.shown(slot) is none)
  if blank is some(slot) { :blank(slot) } else { @objection() }
}

// This only means something once every slot is filled.
fn Field.objection(self) -> Reason? { (try @allowed).objection(point_of(@contents)) }

// --- Keys, wheels and clicks

// Returns false if the field has no use for the key, so that the caller can pass it on. That
// includes an arrow that points out of either end.
pub fn Field.press(edit self, key: Key) -> Bool {
  // --- What a key changes (rules 3 and 5)

  // A key that's no use changes nothing. Nor can passing through the day lose the one that's
  // remembered, whether by an arrow, a separator or the rest of a month's name.
  claim if not result { identical(self, old self) }
  claim if key is :left | :right { identical(@contents, old @contents) }
  claim if key is :char(char) and unicode.digit_value(char) is none { @keeps(:day, old self) }

  // A key changes only the active slot. A letter that ends a number changes only the next one.
  claim every other: Slot {
    @keeps(other, old self)
      or if key is :char(char) and (old self).is_ended_by(char) {
        other == @contents.layout.slots[old @position + 1]
      } else {
        other == (old self).active()
      }
  }

  // --- Focus (rule 1)

  // Where each key leaves focus. The next claim settles it for a digit.
  claim match key {
    :char(char) if (old self).is_ended_by(char) => old @position < @position <= old @position + 2
    :char(_) => old @position <= @position <= old @position + 1
    :left => @position == max(old @position - 1, 0)
    :right => @position == min(old @position + 1, @contents.layout.slots.size - 1)
    :up | :down | :delete => @position == old @position
    :backspace => @position
      == if (old self).is_empty_slot() { max(old @position - 1, 0) } else { old @position }
  }

  // A digit moves focus on by one slot exactly when no further digit could be valid.
  claim if key is :char(char) and unicode.digit_value(char) is some(digit) {
    @position == old @position + if (old self).is_finished_by(digit) { 1 } else { 0 }
  }

  // Typing never moves focus on from a slot that's still blank.
  claim if key is :char(_) and @position != old @position {
    @contents.shown((old self).active()) is not none
      and @contents.shown(@contents.layout.slots[@position - 1]) is not none
  }

  // --- Erasing

  // Backspace works from what's on show, which for a day may not be what's remembered.
  claim if key is :backspace and (old self).active() != :period and not (old self).is_empty_slot() {
    @digits().number == (old self).digits_on_show().number / 10
      and @digits().count == (old self).digits_on_show().count - 1
  }

  // Delete blanks the slot, and so does backspace in the period.
  claim if key is :delete or (key is :backspace and (old self).active() == :period) {
    @contents.shown((old self).active()) is none and @digits().count == 0
  }

  // --- Digits (rule 8)

  // The slot takes the number that its digits make, and they wait for as long as another could
  // follow. A digit that doesn't fit is refused.
  claim if key is :char(char) and unicode.digit_value(char) is some(digit) {
    if (old self).joined_by(digit) is some(typed) {
      result and @has_typed(typed, old self)
    } else {
      not result
    }
  }

  // A digit never throws away those that are waiting, and always starts a slot that has none.
  claim if key is :char(char) and unicode.digit_value(char) is some(digit) {
    if result {
      @holds_digits((old self).active(), (old self).digits().number * 10 + digit)
    } else {
      (old self).digits().count > 0 or (old self).active() == :period
    }
  }

  // --- Spinning (rule 12)

  // An arrow goes to the next stop, which without limits is the next number.
  claim if key is :up { @has_spun(1, old self) and @has_reached_stop(1, old self) }
  claim if key is :down { @has_spun(-1, old self) and @has_reached_stop(-1, old self) }
  claim if key is :up and @allowed is none { @has_stepped(1, old self) }
  claim if key is :down and @allowed is none { @has_stepped(-1, old self) }

  match key {
    :char(char) => return @type_char(char)
    :left => return @move_to(@position - 1)
    :right => return @move_to(@position + 1)
    :up => @spin(1)
    :down => @spin(-1)
    :backspace => return @backspace()
    :delete => @choose(none)
  }

  true
}

// Presses a key for each character of a text. Returns false if the field had no use for one of
// them.
pub fn Field.type_text(edit self, text: Str) -> Bool {
  // Only the slots that focus passes through can change.
  claim @position >= old @position
  claim every slot: Slot {
    @is_between(slot, old @position, @position) or @keeps(slot, old self)
  }

  var used_all = true
  for char in text.chars {
    if not @press(:char(char)) { used_all = false }
  }

  used_all
}

// Spins the active slot by several steps at once, as a wheel or Page Up does. Up is positive.
pub fn Field.spin(edit self, steps: Int) {
  claim if steps == 0 { identical(@contents, old @contents) }
  claim @has_spun(steps, old self)
  claim if steps == 1 or steps == -1 { @has_reached_stop(steps, old self) }
  claim if (steps == 1 or steps == -1) and @allowed is none { @has_stepped(steps, old self) }

  @finish_typing()
  @contents.spin(@active(), stops_for(@contents, @active(), @allowed), steps)
}

// Makes a slot the active one, as a click does. Returns false if the field has no such slot.
pub fn Field.focus(edit self, slot: Slot) -> Bool {
  claim result == @contents.layout.has(slot)
  claim if result { @active() == slot and @typing is :nothing } else { identical(self, old self) }
  claim identical(@contents, old @contents)

  @move_to(@contents.layout.slots.find(slot) else return false)
}

// Call this when the field loses focus. A slot's number is then shown in full, and one that was
// only partly typed, such as a month of 0, is shown as blank.
pub fn Field.finish_typing(edit self) {
  claim @typing is :nothing and identical(@contents, old @contents)

  @typing = :nothing
}

// --- Changing the whole value

// Shows a value, leaving out the parts that the field has no slot for. Giving a field the value
// that it already shows changes nothing, so a caller can echo each value back while someone is
// typing.
pub fn Field.set(edit self, value: Value) fails InputError {
  claim if fails or @contents.value() == (old @contents).value() { identical(self, old self) }
  claim if succeeds and @contents.value() != (old @contents).value() { @typing is :nothing }
  claim if succeeds { @contents.value() is some(held) and @is_part_of(held, value) }

  // A date or a time is only refused if it lacks a part, or if its year is 0.
  claim if not @contents.layout.is_duration() {
    succeeds == every slot in @contents.layout.slots { can_fill(value, slot) }
  }

  filled = Contents.holding(@contents.layout, value)
  if filled.value() == @contents.value() { return }
  @finish_typing()
  @contents = filled
}

// Fills the slots that a text mentions, and leaves focus where it is.
pub fn Field.paste(edit self, text: Str) fails InputError {
  claim if fails { identical(self, old self) }
  claim if succeeds { @typing is :nothing }

  // Whatever parts are read from the text, they all go in if there's room for them all.
  claim if read_parts(@contents.layout, @active(), text) returns parts {
    if has_room(old @contents, parts) {
      succeeds and has_taken(@contents, old @contents, parts)
    } else {
      fails
    }
  } else {
    fails
  }

  filled = pasted(@contents, read_parts(@contents.layout, @active(), text))
  @finish_typing()
  @contents = filled
}

// Moves the date on show, carrying into the month and the year. As with `set`, the limits may not
// allow the result. A move of 0 changes nothing, not even a waiting digit.
pub fn Field.move_date(edit self, move: Move) fails MoveError {
  claim succeeds == (has_start(old @contents, move) and stays_in_range(old @contents, move))
  claim if fails or move is :days(0) | :months(0) {
    identical(self, old self)
  } else {
    has_moved(@contents, old @contents, move) and @typing is :nothing
  }

  // A refusal gives a true reason.
  claim if fails :no_slot(slot) { move.needs(slot) and not @contents.layout.has(slot) }
  claim if fails :blank(slot) {
    move.needs(slot) and @contents.layout.has(slot) and @contents.shown(slot) is none
  }

  claim if fails :out_of_range { has_start(@contents, move) }

  // A move never changes the time, fills or blanks a slot, or loses the day by changing the month.
  claim every slot: Slot {
    slot.is_date() or @contents.shown(slot) == (old @contents).shown(slot)
  }

  claim every slot: Slot {
    (@contents.shown(slot) is none) == ((old @contents).shown(slot) is none)
  }

  claim if move is :months(_) { @keeps(:day, old self) }

  after = moved(@contents, move)
  if move.is_zero() { return }
  @finish_typing()
  @contents = after
}

// Blanks every slot, and makes the first one active. The limits stay.
pub fn Field.clear(edit self) {
  claim @position == 0 and @typing is :nothing
  claim every slot: Slot { @contents.chosen(slot) is none }

  self = Field { contents: Contents.blank(@contents.layout), position: 0, allowed: @allowed }
}

// --- Limits

// Replaces all of the limits, so `Limits {}` removes them.
pub fn Field.set_limits(edit self, limits: Limits) fails LimitsError {
  claim if fails { identical(self, old self) }
  claim identical(@contents, old @contents) and identical(@typing, old @typing)

  // Allowed.new says which limits are refused, and how the others are read.
  claim if limits == Limits {} {
    succeeds and @allowed is none
  } else if Allowed.new(@contents.layout, limits) returns allowed {
    succeeds and identical(@allowed, some(allowed))
  } else {
    fails
  }

  @allowed = if limits == Limits {} { none } else { Allowed.new(@contents.layout, limits) }
}

// Moves a filled field that isn't allowed to the first allowed value after it, or to the last
// allowed value if none is later. Otherwise it changes nothing, not even a waiting digit.
pub fn Field.correct(edit self) {
  claim if (old self).is_filled() { @value() is not none }
  claim if (old self).is_filled() and not (old self).is_allowed() {
    @typing is :nothing
      and @allowed is some(allowed)
      and allowed.is_correction(point_of(@contents), point_of(old @contents))
      and @contents.follows_date(old @contents)
  } else {
    identical(self, old self)
  }

  if @why_no_value() is none | some(:blank(_)) { return }
  allowed = @allowed else return
  proof spans_contents(allowed.grid, @contents)
  point = allowed.corrected(point_of(@contents))
  @finish_typing()
  show_point(edit @contents, point)
}
